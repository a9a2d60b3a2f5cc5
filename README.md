# A Nest Without Glue

A wren is building in the mailbox again. In each of nine puzzles, you weave her twigs into a mat that can be lifted whole and won't drop an egg.

Drag a twig by its middle to slide it, or by an end to turn it. Click a crossing to swap over for under. Then press **Lift the nest**. Each puzzle has a hint, and a feather for solving it with few flips, moves or twigs. It also works by touch or by keyboard alone, and **How to play** lists the keys. Your nests are kept in the browser.

The tenth tab, **Your own nest**, lets you add, remove, cut and bend twigs, and set the ring. Whenever you add or remove one, the spare twigs line up in a row on the door. **Copy link** sends that nest to a friend, who can lift it, mend it and keep it. By keyboard, T goes from a chosen twig to the tools.

It's written in Stet, whose pages are experimental, and has only been tried in Chromium. It needs Node 22.15 or later to run or test.

    stet run --watch    # serves the page
    stet prove          # proves the claims
    stet test           # runs the tests, and with --scripts checks the pixels too
    stet release        # writes the site to site/dist

## The rules

From the spec:

- Every crossing has exactly one twig on top.
- A twig is held if three of its crossings alternate, counting only those with twigs that are held too.
- The survivors never depend on the order of checking.
- The egg test uses only the survivors.

These must always hold too:

- A nest earns an award only if its survivors are all one piece.
- Damage to one saved nest or award never costs the player any other.
- Adding, removing or reshaping a twig never changes how the others cross one another: which cross, in what order, or which is on top.
- An Add or a Remove never lays or moves a twig so that its middle ends up less than 10 units from another's.
- Lining up never moves a twig that isn't spare.
- One Undo of an Add or a Remove puts every twig back exactly where it lay.
- Hint never rings a crossing in a nest that would earn its feather.
- A link opens exactly the nest that was copied, so it lifts the same way.
- A shared nest changes no saved nest or award until the player keeps it.

Beyond the spec:

- Any three crossings will do, neighbors or not, so over, under, under, over holds.
- Twigs are arcs, so two can cross twice, and both crossings count. They cross where their center lines do.
- A twig's shadow, and the gap that it leaves in a twig beneath it, line up with its bark at every bend. Where crossings crowd, shadows give way to bark. A twig that's on top of all the others at a point shows there, and if none is, any of them may.
- The part at each end that turns a twig is 40 units or a fifth of its length, whichever is less, by finger or mouse. The rest slides it, and the chosen twig's handles turn it too.
- A twig that's moved keeps the crossings that it still has, and lies on top at new ones.
- The mat has to lift whole. Two survivors are in one piece when a chain of crossings between survivors joins them, whichever twig is on top, so a twig that falls joins nothing. Several pieces drift apart, and get no egg and no award, and that verdict comes before wide holes and the ring.
- A hole is a space that the survivors enclose. It drops an egg if a circle as wide as the egg fits in it, and every hole counts, wherever it is.
- The mat also has to enclose the dotted ring. Otherwise a tiny knot would solve every puzzle. It reaches half a twig's thickness past its center lines, even in a notch, where the bark reaches further.
- A lift changes nothing, so fallen twigs go back where they were.
- Undo takes back one flip, drag or fresh start, or all the keys that moved a twig until it was let go.
- Each puzzle keeps the nest that Start over replaced, until its nest is next changed. Undo brings that back, even after a change of puzzle or a reload, or in another tab. Redoing a Start over counts as one, and so does undoing all that came after it. No other step outlasts a change of puzzle or a reload.
- A feather counts only how the nest differs from its start, so trying things and using hints is free. A twig counts as used unless it's spare.
- A twig is spare if its middle is on the door and it crosses nothing. Spare twigs have their own color and their own line in the tally, whose numbers add up to the puzzle's twigs.
- An end is marked if its twig would make a new crossing by running on along its curve for 10 more units, which is one twig's thickness. The mark follows a drag, and is hidden during a lift. It changes no rule, and takes no clicks.
- A damaged save loses only what can't be read. An unreadable nest opens at its start and keeps its award, and an unreadable award leaves its nest alone. Entries for unknown puzzles are ignored, and an unreadable last puzzle opens nest 1. A save that isn't JSON at all starts afresh.

Your own nest:

- It starts with six spare twigs, of length 440 and bend 30, and a ring of radius 60. A safe nest gets one egg. It has no hint and earns no award, and the puzzles have none of its tools.
- **Add a twig,** up to 20, copies the chosen twig's shape or else the starting one. The new twig is last, and is chosen. It lands at the end of the row, or as near as there's room, on top of any that it crosses.
- **Remove** takes out the chosen twig, and later twigs move down a number. Nothing is chosen after that, or after an Undo, a Redo or a Start over that changes the number of twigs.
- **Length** (100 to 560) and **Bend** (5 to 200) keep the chosen twig's middle and heading, unless a wall pushes it in. Its crossings go as in a move. **Ring** is from 40 to 250.
- A drag of one of those three is one step for Undo, and one that returns to its start changes nothing. A run of keys is one step too, and ends when the slider loses the focus. However a drag ends, the keys work afterward. Using a slider scrolls the whole mailbox into sight.
- Undo, Redo, Start over, saving, two tabs and damaged saves work as in a puzzle, and cover the twigs' number and shapes, and the ring.

The row of spare twigs:

- **Add a twig** and **Remove** line the spare twigs up on the door, in your own nest or a shared one. That's part of the same step for Undo, Redo, saving and links. Nothing else lines them up.
- The row is the twigs that are spare before an Add, and then the new one, or those that are spare after a Remove. It runs in number order from the hinge, and each twig lies at heading 90 and y = 0, with its own length and bend.
- In a row of n, the middles are 32 apart, or 260 ÷ n rounded down if that's less. It's centered on x = 466, and a half is rounded down.
- A place is taken if another twig's middle ends up less than 10 units from it.
- Lining up makes no crossing, since an Add or a Remove never changes how the other twigs cross. So a spare twig stays where it is if it would cross another in its place, or if that place is taken, and the row keeps that place for it. The new twig doesn't count for either. A twig that can move out of the way does so, and where only one of two can have its place, the lower number does.
- The new twig is laid last. If its place is taken, it goes to the nearest whole x, up to 589, that isn't, and a tie goes to the larger x. On a crowded door, that may be past the hinge. It's still at y = 0 and heading 90, and any spare twigs that it crosses are no longer spare.

Sharing:

- **Copy link** puts the whole nest after the `#` of the page's address, in under 2,000 characters. If the browser won't copy it, the link is shown.
- A link opens in the tenth tab as "A shared nest", with the same tools. Nothing about it is saved, and another tab doesn't disturb it. Start over or a reload gives the link's nest again.
- **Keep as my own** replaces your own nest as Start over does, so Undo brings the old one back, even after a reload. Keeping a nest that's already your own replaces nothing.
- Keeping it, **Back to my own** and going to a puzzle each take the link out of the address.
- A link that's cut short, altered, outside the limits above, or has a twig's middle outside the mailbox and its door is refused whole. The page opens as usual, says so until that's dismissed, and takes the link out of the address. Anything after a `#` counts as a link.

## Limits

- A hole that's wider than the egg by under 0.4% may pass as safe.
- On a phone, a pixel of the Length slider is about two units, so a finger may not find every value. Keys do.
- A browser that's killed may lose its latest saves.
- If a save has two readable nests under one puzzle's name, nothing says which is its own, and the later one opens.

## What's proved

These rules are proved for every nest, with two gaps that they all share:

- **The geometry is only tested.** The proofs take its word for whether and where two twigs cross, what the holes' outlines are, and how much room there is at a point.
- **The page's use of the rules is only tested,** unless a line below says otherwise. Each proof is about the function that works out a rule. It doesn't show that a button or key calls that function with the right nest, or that the answer is what's drawn, saved or copied.

Weaving:

- **Crossings.** Each is listed just once, and both of its twigs meet it, in order along them. One goes over and the other under, and a flip changes that crossing and nothing else (crossing.stet, nest.stet).
- **Moves.** A move or a drag changes only where one twig lies. That twig keeps the crossings that it still has, and lies on top at new ones. A click moves nothing (nest.stet, gesture.stet). Telling a click from a drag, and following the pointer, are only tested.
- **Adding, removing and reshaping.** Apart from lining up, the other twigs stay exactly where they were, with the same crossings and the same twig on top at each. A new or reshaped twig's crossings go as in a move. A slider sets the value that it's given, and changes nothing if that's where it began (nest.stet, slider.stet). That the others' crossings stay in the same order, and how a wall pushes a twig in, are only tested.
- **The row.** Lining up moves only spare twigs, each to its own place and with its own shape. It makes no crossing, undoes none and flips none. A new twig then takes the last place, or the nearest that's free, on top of any that it crosses. No twig that's added or moved ends up with its middle less than 10 units from another's (row.stet). That the spare twigs do line up, as far as they can, is only tested: the search for twigs to move is proved to leave out none that could go too, but Add and Remove aren't proved to use it. Also only tested are the places' numbers and order, that a place is free at exactly 10 units, that there's always a free one, that the lower number wins, and that one Undo puts the twigs back.

Lifting:

- **Survivors.** Every survivor is held by survivors, and no twig falls if it's in a group that holds itself together. Any order of checking leaves the same twigs (holding.stet).
- **Falls.** Each twig survives, falls once or is spare, and only one of those. A twig falls only when those that are left don't hold it. It's spare just when its middle is past the hinge and it crosses nothing (trial.stet).
- **Held and loose.** Before a lift, a twig is called held just when it would survive. It's called loose just when it isn't spare, and wouldn't be held even if no other twig fell (trial.stet).
- **Pieces.** Every survivor is in a piece, and two are in the same one just when a chain of crossings between survivors joins them. A nest is said to come apart just when it has several pieces, and their number is right (pieces.stet, egg.stet).
- **The egg test** uses exactly the survivors. It measures every hole that was found, apart from slivers with an area of up to 1, and calls one wide only if it finds room for the egg there. The egg is safe just when there's a mat in one piece, no hole is called wide, and the ring is measured as covered (trial.stet, mesh.stet, egg.stet). That no wide hole is missed is only tested.
- **Awards.** A nest earns an award just when its egg is safe, and so only if its survivors are all one piece. It earns a feather just when it's also within the puzzle's limit on flips, moves or twigs (award.stet).
- **Hints.** No crossing is picked for the hint in a nest that would earn its feather (hint.stet). That one is picked otherwise, and that it helps, are only tested.
- **Changing a lifted nest.** The five functions that change the nest or its ring each put down the lift that's shown (game.stet, lifting.stet). A sixth wouldn't be covered. This rests on Stet's experimental model of a page.

Saving and sharing:

- **Saving.** What's written down of a nest gives the same nest back. Writing down a puzzle's nest, or your own, changes no other nest and no award (progress.stet, plan.stet). Choosing which of those to write, and the trip through JSON and the browser's storage, are only tested.
- **Damaged saves.** Once a save is split into entries, a bad one costs no other. Each puzzle keeps its best readable award, and one of its readable nests if it has any, and nothing is made up (progress.stet). Splitting the save, and rescuing your own nest from it, are only tested.
- **Links.** The link for any nest within the limits is accepted, and gives the same ring and twigs, with the same twig on top at every crossing (link.stet, plan.stet). The limits are checked whenever a link or your own saved nest is read. That they're the right limits, that a link is short enough, and that a cut or altered one is refused are only tested.
- **Shared nests.** The page only asks to save a nest or an award for the place that the player is at, and the step that writes a nest down does nothing for a shared one (progress.stet). What comes between those two isn't proved. So it's only tested that a shared nest leaves your saves alone, and that opening or leaving a link loses none of them.

Working out a lift, which twigs are held and where an egg falls **always ends, and never panics,** unless memory runs out. The two searches in egg.stet stop after a set number of rounds, and it's only tested that they have enough. Nothing proves that the rest of the page can't panic or hang, so the rules on moves, tools, the row, awards, hints, saving and links hold for steps that finish.

## What's checked at run time

A twig's length, bend and pose are in range, a crossing has two different twigs, and a move names a twig of the nest. Wherever the compiler can't prove one of those, it's checked as the page runs. A save or a link is checked as it's read, and your own nest is checked for its number of twigs and their places as it's written.

## What's only tested

- **The geometry:** where twigs cross, walking round holes, measuring holes and the ring, and sliding and turning twigs. It's compared with cases worked by hand, and on random nests with:
  - twigs that are paced out in short, straight steps, for the crossings
  - Euler's formula, and the area inside the mat's rim, for the holes
  - a model that has no outlines, and asks all over the mailbox whether twigs surround an egg, and all round a covered ring whether they surround that
  - holes that are built just wider and just narrower than the egg.
- **Where a drag slides a twig and where it turns it,** on twigs of random shapes, by mouse and by finger.
- **The marks on ends,** against cases worked by hand, and on random nests against creeping on from each end in tiny steps.
- **The row,** against cases worked by hand, and on random doors against trying every choice of twigs to move.
- **The drawing of twigs.** Center lines of every bend are compared with the curve that a browser would draw. In Chromium, test/bark.mjs reads the pixels of crowded nests, and checks which twig shows where they overlap.
- **The puzzles:** each starts unsolved, and has an answer that earns its feather.
- **The lift that's shown.** After every event in every page test, two tested claims in lifting.stet check that its result and award are those of the nest and level as they are now, and that its twigs fall in order, before the egg is tried.
- **Runs of keys.** A tested claim in game.stet checks, after the same events, that a run ends when its twig is let go.
- **The tools.** Two more check that the chosen twig exists, and that your own nest or a shared one stays within the limits, and so can be saved and shared.
- **Undo, Start over and Keep as my own,** against a plain list of nests, over random runs of moves, tools, lifts, links, changes of puzzle, reloads and another tab's work.
- **The page:** what it draws and says, the grips that it shows in the air, pointer, touch and keys, where it marks the focus, interrupted drags and lifts, undo, saving, keeping the best award, two tabs at once, the sliders and their keys after a finished or interrupted drag, and opening and copying links.

No test checks how the sounds sound, or how the animations move.

## The code

It's all in site/src, with each file's tests and styles beside it. The check of pixels is in test/.

| Part | Files |
|-|-|
| Geometry | vector, arc, twig, crossing, outline, mesh, short_ends |
| Rules | holding, nest, pieces, egg, trial, gesture, design, slider, row |
| Puzzles | level, layouts, award, hint, words |
| Writing a nest down | plan, link |
| State | game, place, lifting, progress, sharing, keys, camera, sound |
| Views | app, board, panel, toolbar, tools, help, scenery, wren, paths, drift, and those that end in `_view` |

It uses Stet's look, icons, tabs, tooltips, dialog, toasts, shortcuts and extra/undo. It leaves out extra/zoomable and extra/gestures, which pan and zoom a whole picture, where a drag here slides or turns one twig. A lift's result isn't a toast, because it has to stay while you study the nest. The sliders are the browser's own, since widgets/range_slider has two thumbs.
