# A Nest Without Glue

A wren is building in the mailbox again. In each of nine puzzles, you weave her twigs into a mat that can be lifted whole and won't drop an egg.

Drag a twig by its middle to slide it, or by an end to turn it. Click a crossing to swap over for under. Then press **Lift the nest**. Each puzzle has a hint, and a feather for solving it with few flips, moves or twigs. It also works by touch or by keyboard alone, and **How to play** lists the keys. Your nests are kept in the browser.

It's written in Stet, whose pages are experimental, and has only been tried in Chromium. It needs Node 22.15 or later to run or test.

    stet run --watch    # serves the page
    stet prove          # proves the claims
    stet test           # runs the tests
    stet release        # writes the site to site/dist

## An open question

SPEC.md says that a twig is held when three crossings along it alternate, but not whether they must be neighbors. Here **any three will do**, so over, under, under, over holds. If they had to be neighbors, one twig's fall could tighten another, and the survivors would depend on the order of checking, which the spec forbids.

## The rules

From the spec:

- Every crossing has exactly one twig on top.
- A twig is held if three of its crossings alternate, counting only those with twigs that are held too.
- The survivors never depend on the order of checking.
- The egg test uses only the survivors.

Decided here:

- Twigs are arcs, so two can cross twice, and both crossings count. They cross where their center lines do.
- A twig that's moved keeps the crossings that it still has, and lies on top at new ones.
- A hole is a space that the survivors enclose. It drops an egg if a circle as wide as the egg fits in it, and every hole counts, wherever it is.
- The mat also has to enclose the dotted ring. Otherwise a tiny knot would solve every puzzle.
- A lift changes nothing, so fallen twigs go back where they were.
- A feather counts only how the nest differs from its start, so trying things and using hints is free. A twig counts as used unless its middle is on the door and it crosses nothing.

## What's proved

These hold for every nest, whenever the code returns. That it never panics isn't proved.

- At each crossing, one twig goes over and the other under. A flip changes that crossing and nothing else (nest.stet).
- Each twig is judged by all the crossings that were found on it, in order along it (crossing.stet, nest.stet).
- Every survivor is held by survivors, and no twig falls that belongs to any group that holds itself together. The shedding ends, and leaves the same twigs in any order of checking (holding.stet).
- The egg test is given exactly the survivors, and a twig is called held just when it would survive (trial.stet).
- An egg is called safe just when there's a mat, none of the holes that were found was measured as too wide, and the ring was measured as covered. Only a safe egg earns an award (egg.stet, award.stet).

## What's only tested

- **The geometry:** finding crossings and holes, measuring holes and the ring, and moving twigs. It's compared with cases worked by hand and, on random heaps, with Euler's formula and with trying the egg all over each hole. A hole that's wider than the egg by under 0.4% may pass as safe.
- **The puzzles:** each starts unsolved, and has an answer that earns its feather. Counting flips, moves and twigs is tested too.
- **The page:** what it draws and says, pointer, touch and keys, interrupted drags and lifts, undo, saving, and two tabs at once.

No test checks how the sounds sound, or how the animations move.

## The code

It's all in site/src, with each file's tests and styles beside it.

| Part | Files |
|-|-|
| Geometry | vector, arc, twig, crossing, outline, mesh |
| Rules | holding, nest, egg, trial, gesture |
| Puzzles | level, layouts, award, hint, words |
| State | game, lifting, progress, keys, camera, sound |
| Views | app, board, panel, toolbar, help, scenery, wren, paths, and those that end in `_view` |

It uses Stet's look, icons, tabs, tooltips, dialog, shortcuts and extra/undo. It leaves out extra/zoomable and extra/gestures, which pan and zoom a whole picture, where a drag here slides or turns one twig. It leaves out toasts because a lift's result has to stay while you study the nest.
