// Copying a link, opening the one that's in the page's address, and leaving it.
import browser
import icons { Icon }
import router
import widgets/dialog { Dialog }
import widgets/toasts
import ./design { Design }
import ./game
import ./link { design_in, fragment_for }
import ./saving

var is_refused = false

// The address can change without a reload, as when a link is pasted over it or Back is pressed.
task follow_the_address {
  restart on router.fragment()

  if design_in(router.fragment()) is some(design) {
    @is_refused = false
    game.open(:shared(design))
    return
  }

  if not router.fragment().is_empty() {
    @is_refused = true
    forget_link()
  }

  if game.place is :shared(_) { game.open(saving.last_place()) }
}

// A link may be opened in a background tab, so this stays until it's dismissed or no longer true.
task tell_of_a_refusal {
  run while @is_refused

  message = "That link doesn't hold a nest."
  _ = await toasts.show_with_button(message, "OK", kind: :warning, duration: 0s)
  @is_refused = false
}

fn bare_address() -> Text { router.url.cut('#').0 }

// After this, a reload doesn't reopen the link. A path such as "//" is no Href, and keeps a bare #.
pub fn forget_link() {
  if router.fragment().is_empty() { return }
  router.replace(Href.on_this_site(bare_address()) else "#")
}

pub view Sharing() {
  <div class="sharing">
    <CopyLink/>
    if game.place is :shared(_) {
      <button
        on.click={
          game.keep_as_own()
          Window.focus("board")
        }
      >
        "Keep as my own"
      </button>
      <button
        on.click={
          game.open(:own)
          Window.focus("board")
        }
      >
        "Back to my own"
      </button>
    }
  </div>
}

// The clipboard is behind a port of our own, so that a test can have it refuse.
pub port Copier {
  write(text: Str) within 5s -> copied | refused
}

pub data BrowserCopier {}

pub BrowserCopier is Copier {
  fn write(self, text: Str) -> Copier.write {
    if await Clipboard.write(text) { :copied } else { :refused }
  }
}

view CopyLink() {
  var uncopied: Text? = none

  action copy_link() {
    restart if running

    link =
      "{window.origin}{bare_address()}#{fragment_for(Design { nest: game.nest, ring: game.ring })}"
    if await Copier.write(link) is :copied {
      toasts.show("Link copied.", kind: :success)
    } else {
      @uncopied = link
    }
  }

  <button class="copy" on.click={copy_link()}><Icon name={icons.link}/>"Copy link"</button>
  if @uncopied is some(link) {
    <Dialog aria-label="Copy this link" on.close={@uncopied = none}>
      <h2>"Copy this link"</h2>
      <label>
        "This browser wouldn't copy it, so copy all of it by hand."
        <textarea readonly autofocus value={link} on.mount={element.select()}></textarea>
      </label>
      <footer><button class="primary" on.click={@uncopied = none}>"Done"</button></footer>
    </Dialog>
  }
}
