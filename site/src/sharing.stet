// Opening the link that's in the page's address, and leaving it.
import router
import widgets/toasts
import ./game
import ./link { design_in }
import ./progress

// The address can change without a reload, as when a link is pasted over it or Back is pressed.
task follow_the_address {
  restart on router.fragment()

  if design_in(router.fragment()) is some(design) {
    game.open(:shared(design))
    return
  }

  if not router.fragment().is_empty() {
    toasts.show("That link doesn't hold a nest.", kind: :warning, duration: 0s)
    forget_link()
  }

  if game.place is :shared(_) { game.open(progress.last_place()) }
}

fn bare_address() -> Text { router.url.cut('#').0 }

// After this, a reload doesn't reopen the link. A path such as "//" is no Href, and keeps a bare #.
pub fn forget_link() {
  if router.fragment().is_empty() { return }
  router.replace(Href.on_this_site(bare_address()) else "#")
}

pub view Sharing() {
  <div class="sharing">
    if game.place is :shared(_) {
      <button
        on.click={
          game.keep_as_own()
          Window.focus("board")
        }
      >
        "Keep as my own"
      </button>
      <button
        on.click={
          game.open(:own)
          Window.focus("board")
        }
      >
        "Back to my own"
      </button>
    }
  </div>
}
