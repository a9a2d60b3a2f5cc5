# A Nest Without Glue

A wren is building in the mailbox again, and her twigs keep falling apart. This page is a game of nine puzzles. In each, you weave the twigs over and under one another into a mat that can be lifted whole and won't drop an egg. You can also build a nest of your own, and send it to a friend as a link.

## Run it and play

You need Stet, and Node 22.15 or later. From this folder, run:

    stet run --watch

1. Open http://127.0.0.1:8080. The first puzzle shows six twigs, and the card beside them says "0 held".
2. Click the ringed crossing, where the two white twigs meet. That swaps over for under, and the card says "6 held".
3. Press **Lift the nest**. No twig falls, the wren lays an egg, and the card says "It holds!"

In later puzzles you also drag a twig by its middle to slide it, or by an end to turn it. The page works by touch or by keyboard alone too, and **How to play** lists the keys.

These are the other commands:

    stet prove          # proves the claims
    stet test           # runs the tests, and with --scripts checks the pixels too
    stet release        # writes the site to site/dist

## Rules that must always hold

The first four are from SPEC.md. The *survivors* are the twigs that are left after a lift.

- Every crossing has exactly one twig on top.
- A twig is held if three of its crossings alternate, counting only those with twigs that are held too.
- The survivors never depend on the order of checking.
- The egg test uses only the survivors.
- A nest earns an award only if its survivors are all one piece.
- Hint never rings a crossing in a nest that would earn its feather.
- Adding, removing or reshaping a twig never changes how the others cross one another: which cross, in what order, or which is on top.
- An Add or a Remove never lays or moves a twig so that its middle ends up less than 10 units from another's.
- Lining up never moves a twig that isn't spare.
- One Undo of an Add or a Remove puts every twig back exactly where it lay.
- Damage to one saved nest or award never costs the player any other.
- A link opens exactly the nest that was copied, so it lifts the same way.
- A shared nest changes no saved nest or award until the player keeps it.

## The other rules

### Weaving

- Twigs are arcs, 10 units thick, and they cross where their center lines do. Two can cross twice, and both crossings count.
- Any three crossings can hold a twig, neighbors or not, so over, under, under, over will do.
- The part at each end that turns a twig is 40 units or a fifth of its length, whichever is less, by finger or mouse. The rest slides it, and the chosen twig's handles turn it too.
- A twig that's moved, added or reshaped keeps the crossings that it still has, and lies on top at new ones.
- A twig is *spare* if its middle is on the door and it crosses nothing. Spare twigs have their own color and their own line in the tally, whose numbers add up to all the twigs.

### Drawing

- A twig's shadow, and the gap that it leaves in a twig beneath, line up with its bark at every bend.
- Where crossings crowd, shadows give way to bark. A twig that's on top of all the others at a point shows there, and if none is, any of them may.
- An end is marked if running on along its curve for 10 more units would make a new crossing. The mark follows a drag, is hidden during a lift, changes no rule and takes no clicks.

### Lifting

- Two survivors are in one piece when a chain of crossings between survivors joins them, whichever twig is on top. Several pieces drift apart and get no egg, and that verdict comes before wide holes and the ring.
- A hole is a space that the survivors enclose. Any hole, wherever it is, drops the egg if a circle as wide as the egg fits in it.
- The mat has to enclose the dotted ring, or a tiny knot would solve every puzzle. It reaches half a twig's thickness past its center lines, even in a notch, where the bark reaches further.
- A lift changes nothing, so fallen twigs go back where they were.
- Each puzzle has a hint, and a feather for solving it with few flips, moves or twigs. Only the difference from its start counts, so hints and trials are free. A twig counts as used unless it's spare.

### Your own nest

- It's the tenth tab, and starts with six spare twigs of length 440 and bend 30, and a ring of radius 60. A safe nest gets one egg. It has no hint and earns no award, and the puzzles have none of its tools.
- **Add a twig,** up to 20, copies the chosen twig's shape or else the starting one. The new twig is last, and is chosen.
- **Remove** takes out the chosen twig, and later twigs move down a number. Nothing is chosen after that, or after an Undo, a Redo or a Start over that changes the number of twigs.
- **Length** (100 to 560) and **Bend** (5 to 200) keep the chosen twig's middle and heading, unless a wall pushes it in. **Ring** is from 40 to 250.
- Using a slider scrolls the whole mailbox into sight. A drag that returns to its start changes nothing, and however a drag ends, the slider's keys work afterward. T goes from a chosen twig to the tools.

### The row of spare twigs

- Add and Remove line the spare twigs up on the door, as part of the same step. Nothing else does.
- The row is the twigs that are spare before an Add, and then the new one, or those that are spare after a Remove. It runs in number order from the hinge, and each twig keeps its shape and lies at heading 90 and y = 0.
- In a row of n, the middles are 32 apart, or 260 ÷ n rounded down if that's less. It's centered on x = 466, and a half is rounded down.
- A place is *taken* if another twig's middle ends up less than 10 units from it.
- A spare twig stays where it is if its place is taken, or if it would cross another there, and the row keeps that place for it. The new twig doesn't count for either. A twig that can move out of the way does so, and where only one of two can have its place, the lower number does.
- The new twig is laid last. If its place is taken, only its x changes, to the nearest whole number up to 589 that's free, and to the larger in a tie. That may be past the hinge. Any spare twigs that it crosses are no longer spare.

### Undo and saving

These cover your own nest too, with its ring and its twigs' number and shapes.

- Undo takes back one flip, drag, Add, Remove or Start over, or one run of keys. A run ends when its twig is let go, or its slider loses the focus.
- Your nests are kept in the browser, and are the same in all of its tabs.
- Each nest keeps the one that Start over replaced, until it's next changed. Undo brings that back, even after a change of puzzle or a reload, or in another tab. Redoing a Start over counts as one, and so does undoing all that came after it. No other step outlasts a change of puzzle or a reload.
- A damaged save loses only what can't be read. An unreadable nest opens at its start and keeps its award, and an unreadable award leaves its nest alone. An unreadable last puzzle opens nest 1, and entries for unknown puzzles are ignored. A save that isn't JSON at all starts afresh.

### Sharing

- **Copy link** puts the whole nest after the `#` of the page's address, in under 2,000 characters. If the browser won't copy it, the link is shown.
- A link opens in the tenth tab as "A shared nest", with the same tools. Nothing about it is saved, and another tab doesn't disturb it. Start over or a reload gives the link's nest again.
- **Keep as my own** replaces your own nest as Start over does, so Undo brings the old one back. Keeping a nest that's already your own replaces nothing.
- Keeping it, **Back to my own** and going to a puzzle each take the link out of the address.
- Anything after a `#` counts as a link. One that's cut short, altered, outside the tools' ranges, or has a twig's middle outside the mailbox and its door is refused whole. The page opens as usual, says so until that's dismissed, and takes the link out of the address.

## Limits

- Stet's pages are experimental, and this one has only been tried in Chromium.
- A hole that's wider than the egg by under 0.4% may pass as safe.
- On a phone, a pixel of the Length slider is about two units, so a finger may not find every value. Keys do.
- A browser that's killed may lose its latest saves.
- If a save has two readable nests under one puzzle's name, nothing says which is its own, and the later one opens.

## What's proved

These hold for every nest. Each proof is about the function that works out a rule, and takes the geometry on trust. The next section says what they leave out.

- **Crossings.** Each is listed once, and both of its twigs meet it, in order along them. One goes over and the other under, and a flip changes nothing else (crossing.stet, nest.stet).
- **Moves and tools.** A move, a drag, or adding, removing or reshaping a twig leaves the others where they were, apart from lining up, with the same crossings and the same twig on top at each. The changed twig keeps the crossings that it still has, and lies on top at new ones. A drag changes no twig's shape, and a click moves nothing. A slider sets the value that it's given, and changes nothing if that's where it began (nest.stet, gesture.stet, slider.stet).
- **The row.** Lining up moves only spare twigs, each to its own place with its own shape, and makes, undoes and flips no crossing. A new twig takes the last place or the nearest free one. No twig that's added or moved ends up with its middle less than 10 units from another's. The search for twigs to move leaves out none that could go too (row.stet, row_search.stet).
- **Survivors.** Every survivor is held by survivors, no twig falls from a group that holds itself together, and any order of checking leaves the same twigs (holding.stet).
- **Falls.** Each twig does just one of three things: it survives, it falls once, when those that are left don't hold it, or it's spare. Before a lift, it's called held just when it would survive, and spare just when its middle is past the hinge and it crosses nothing. It's called loose just when it isn't spare, and wouldn't be held even if no other twig fell (trial.stet).
- **Pieces.** Every survivor is in a piece, and two share one just when a chain of crossings between survivors joins them. A nest is said to come apart just when it has several, and their number is right (pieces.stet, egg.stet).
- **The egg test.** It uses exactly the survivors. It measures every hole that was found, apart from slivers with an area of up to 1, and calls one wide only if it finds room for the egg there. The egg is safe just when there's a mat in one piece, no hole is called wide, and the ring is measured as covered (trial.stet, mesh.stet, egg.stet).
- **Awards and hints.** A nest earns an award just when its egg is safe, and so only if it's one piece. It earns a feather just when it's also within the puzzle's limit, and then no crossing is picked for the hint (award.stet, hint.stet).
- **Lifts.** Working out a lift, which twigs are held and where an egg falls always ends, and never panics, unless memory runs out. The five functions that change the nest or its ring each put down the lift that's shown, by Stet's experimental model of a page. A sixth wouldn't be covered (game.stet, lifting.stet).
- **Saving.** What's written down of a nest gives the same nest back, and writing one down changes no other nest and no award (progress.stet, plan.stet). The page only asks to save a nest or an award for the place that the player is at, and a shared nest has no place in the save (saving.stet, place.stet).
- **Damaged saves.** Once a save is split into entries, a bad one costs no other. Each puzzle keeps its best readable award, and one of its readable nests if it has any, and nothing is made up (rescue.stet).
- **Links.** The link for any nest within the limits is accepted, and gives the same ring and twigs, with the same twig on top at every crossing. The limits are checked whenever a link or your own saved nest is read (link.stet, plan.stet).

Some things are checked as the page runs, wherever the compiler can't prove them: that a twig's length, bend and pose are in range, that a crossing has two different twigs, and that a move names a twig of the nest. A save or a link is checked as it's read, and the number and places of your own twigs as they're written.

## What's only tested

- **The geometry** is only tested: where twigs cross, the holes' outlines, measuring holes and the ring, and sliding and turning. So is that no wide hole is missed, and that the two searches in egg.stet have enough rounds. It's compared with cases worked by hand, with holes just wider and narrower than the egg, and on random nests with twigs paced out in straight steps, Euler's formula, the mat's area and a model that has no outlines.
- **The page's use of the rules** is only tested: that a button, key or finger calls the right function with the right nest, and that the answer is what's drawn, saved or copied. The tests cover the focus, interrupted drags and lifts, and two tabs at once. Nothing proves that the rest of the page can't panic or hang, so the proofs about anything but a lift hold for steps that finish.
- **Moves and tools.** Tests cover telling a click from a drag, following the pointer, where a twig slides or turns, how a wall pushes it in, the sliders' keys after any drag, and that the other twigs' crossings stay in order.
- **The row.** Add and Remove aren't proved to use the search, so tests compare them with trying every choice of twigs to move. Tests also cover the places' numbers and order, that a place is free at exactly 10 units, that there's always a free one, that the lower number wins, and that one Undo puts the twigs back.
- **The drawing.** Center lines are compared with the curve that a browser would draw, and the marks on ends with creeping on in tiny steps. In Chromium, test/bark.mjs reads the pixels of crowded nests.
- **The puzzles.** Tests show that each starts unsolved and has an answer that earns its feather, and that a hint is given otherwise, and helps.
- **Undo, Start over and Keep as my own** are compared with a plain list of nests, over random runs of moves, tools, lifts, links, reloads and another tab's work.
- **Saving.** Tests cover choosing which nest to write or read, the trip through JSON and storage, keeping the best award, splitting a damaged save and rescuing your own nest from it. They also show that opening, changing or leaving a shared nest leaves your saves alone.
- **Links.** Tests show that the limits are the right ones, that a link is short enough, and that a cut or altered one is refused.
- **The page's state.** After every event in every page test, five tested claims check it (game.stet, lifting.stet). The lift that's shown is that of the nest as it is now, and its twigs fall in order before the egg is tried. A run of keys ends when its twig is let go, the chosen twig exists, and whatever the tools make can be saved and shared.

No test checks how the sounds sound, or how the animations move.

## The code

It's all in site/src, with each file's tests and styles beside it. The tests share the helpers in player.tests and the nests in samples.tests. The check of pixels is in test/.

| Part | Files |
|-|-|
| Geometry | vector, arc, twig, crossing, outline, mesh, short_ends |
| Rules | holding, nest, pieces, egg, trial, design, gesture, slider, drag |
| The row | row, row_places, row_landing, row_search |
| Puzzles | level, layouts, award, hint, words |
| Writing a nest down | draft, plan, link, progress, rescue |
| State | game, place, lifting, saving, sharing, keys, camera, sound |
| Views | app, board, panel, toolbar, tools, help, scenery, wren, paths, drift, twig_mask, and those that end in `_view` |

It uses Stet's look, icons, tabs, tooltips, dialog, toasts, shortcuts and extra/undo. It leaves out extra/zoomable and extra/gestures, which pan and zoom a whole picture, where a drag here slides or turns one twig. A lift's result isn't a toast, because it has to stay while you study the nest. The sliders are the browser's own, since widgets/range_slider has two thumbs.
