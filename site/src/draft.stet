// A place's design as it stands. This is what's saved of a place, and what Undo steps between.
import extra/undo { History }
import ./design { Design }

// If the design came from Start over or was kept from a link, this also has the one that it
// replaced.
pub data Draft { design: Design, replaced: Design? = none }

// Only a step that replaced the whole nest outlasts a change of place or a reload.
pub fn Draft.history_behind(self) -> History<Draft> {
  var steps = History<Draft>.new()
  if @replaced is some(earlier) { steps.record(Draft { design: earlier }) }
  steps
}
