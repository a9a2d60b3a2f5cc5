import icons { Icon }
import widgets/dialog { Dialog }
import widgets/shortcuts
import ./keys

const listed_keys = keys.twig_keys + keys.nest_keys + keys.tool_keys

pub view Help() {
  var is_open = false

  <button class="ghost" on.click={@is_open = true}>
    <Icon name={icons.book_open}/>"How to play"
  </button>
  if @is_open {
    <Dialog class="help" aria-label="How to play" on.close={@is_open = false}>
      <h2 tabindex="-1" autofocus>"How to play"</h2>
      <p>
        <strong>"Weave. "</strong>
        "Drag a twig by its middle to slide it, or by an end to turn it. It lands on top of whatever it meets. Click a crossing to swap over for under."
      </p>
      <p>
        <strong>"Reach across. "</strong>
        "Twigs only cross where their center lines do. A small red arrowhead marks an end that falls just short of a crossing, so slide it a little further."
      </p>
      <p>
        <strong>"Lift. "</strong>
        "A twig is held if any three crossings along it go over, under, over, or the reverse. Only crossings with held twigs count, so one loose twig can free the rest."
      </p>
      <p>
        <strong>"Keep it whole. "</strong>
        "The twigs that are left have to be one piece, joined by a chain of crossings. A twig that falls joins nothing, and separate pieces drift apart and get no egg."
      </p>
      <p>
        <strong>"Mind the egg. "</strong>
        "The twigs that are left have to enclose the dotted ring, and leave no hole anywhere that an egg could slip through. A long, thin hole is fine."
      </p>
      <p>
        <strong>"Spare twigs. "</strong>
        "A lilac twig is spare: it lies on the door and crosses nothing. It stays behind in a lift, and doesn't count as used."
      </p>
      <h3>"Your own nest"</h3>
      <p>
        <strong>"Build. "</strong>
        "The last tab has no puzzle, hint or award. Add a twig, up to 20, and it copies the chosen one's shape. Remove takes the chosen twig out, Length and Bend reshape it, and Ring sets how much the mat has to cover."
      </p>
      <p>
        <strong>"A neat row. "</strong>
        "Whenever you add or remove a twig, the spare ones line up on the door in number order, with a new twig last. One that would cross another there, or land on one, stays where it is. If the new twig's place is taken, it goes to the nearest free one."
      </p>
      <p>
        <strong>"Share. "</strong>
        "Copy link puts the whole nest in a link. Whoever opens it can lift it, change it and send their version back, but none of that is saved, and Start over or a reload gives the link's nest again."
      </p>
      <p>
        <strong>"Keep. "</strong>
        "Keep as my own puts a shared nest in place of yours, and Undo brings yours back. Back to my own, or going to a puzzle, leaves it."
      </p>
      <h3>"Keys"</h3>
      <p>
        "Tab chooses a twig, and Enter goes to its crossings. Hold Shift for smaller steps. T goes to the tools with that twig still chosen, and there the arrows work a slider."
      </p>
      <shortcuts.Sheet commands={listed_keys}/>
      <footer>
        <button class="primary" on.click={@is_open = false}>"Back to the nest"</button>
      </footer>
    </Dialog>
  }
}
