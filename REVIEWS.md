# Reviews

## 2027-01-08, of a823475 (the row of spare twigs)

A pose is (x, y, heading), and twigs are numbered from 1. Each input starts from a fresh **Your own nest**, unless it says otherwise.

### What I tried

I played the built page in Chromium, by mouse, keys and touch, at desk and phone sizes.

- **The row:** 600 Adds and Removes on random doors, against a separate model. The places were right, only spare twigs moved, the others' crossings stayed, and each Undo and Redo was exact. So were 30 trips through a link.
- **Lifts:** 300 random nests of up to 20 twigs, against a model that fills in pixels. The numbers held all agreed. So did the verdicts, apart from two where the ring's edge was too close for the model to call.
- **Saved work:** two tabs, Back to a page that another tab had changed, Start over and Keep as my own with reloads, damaged saves and damaged links.
- **Rough handling:** some 4,000 random steps, with interrupted drags and second fingers. Nothing panicked, and what was drawn of my own nest always matched the save.
- **Size:** with 20 twigs, 240 crossings and Show holes on, a key took about 0.3 s on a busy machine.

I found no wrong verdict, and no work lost against README.md's rules.

### Bugs

**1. Add a twig hides one twig exactly under another.**

- **Input A.** Choose twig 3, and press E nine times, so that it lies across the door. Press Add a twig twice.
- **Input B.** Lay twig 1 at (186, 0, 0), so that its tip reaches onto the door. By keys, that's Left 40 times, Q nine times and Right 20 times. Press Add a twig once.
- **Right answer.** Every twig can still be seen. The ticket that asked for Add (TICKET.md at 7dd26a6) says that a new twig lands "never exactly on another twig". The row's ticket doesn't withdraw that. It asks for places only "as far as it can be done", and lets a spare twig stay where it is.
- **What it did.** In A, twigs 7 and 8 are both at (466, 0, 90), and each further Add lands there too, so the door looks the same after it. In B, lining up moves twig 3 onto twig 2, at (418, 0, 90). The door shows five spare twigs, as it did before the Add, and the tally says "6 spare". Two more Adds leave twigs 2, 3 and 4 all there.

README.md admits this under Limits, but that line came from the programmer, and no ticket accepts it. A breaks the owner's own words. B does the same harm to a twig that isn't new.

**2. At a Bend of 180, a twig's shadow is drawn beside it.** This only affects looks.

- **Input.** A twig of length 560 and bend 180 at (0, 0, 37), on top of a straight one.
- **Right answer.** Its dark underside, its flecks and the gap in the lower twig all line up with its bark, as they do at the starting bend.
- **What it did.** They're up to 4.9 units off, which is half a twig's thickness. A black band runs along one side, and the gap is all on that side. At length 440 they're up to 3.8 off.

### For the owner to decide

1. **Should copying a bent twig tangle the row?** Set twig 1's Bend to 120, and press Add a twig three times. The tally goes from 6 spare to 4, 2 and 1, since each new twig lands across the straighter ones, and those are then never lined up again. From the fifth Add, new twigs stack at (482, 0, 90). Starting from a single twig of bend 200, 19 Adds leave none spare, and 18 at one place. README.md allows this, but it's the obvious way to get bent twigs, and the door ends up a mess.
2. **Should Keep as my own protect the old nest for longer?** Keep a link, press Add a twig, look at a puzzle and come back. Undo is disabled, and your old nest is gone for good, with no warning. That's the rule that you asked for, but a visitor is likely to change a nest just after keeping it.
3. **Should opening the same link again give the link's nest?** Open a link, remove a twig, and go to the same address in that tab. The changed nest stays. Start over or a reload does give the link's.
4. **Should a Remove move a twig that it has just set free?** Lay two twigs across one another on the door, and remove one. The other jumps to the row, though it wasn't spare when Remove was pressed. One Undo puts it back.
5. **Is it all right that a damaged name costs another puzzle's nest?** Mend nest 1, move a twig in nest 2, and in the save change nest 2's name from `missing` to `crossing`. Nest 1 then opens with nest 2's twigs. README.md gives this under Limits, though it's an exception to "never costs the player any other". It's very unlikely by accident.
6. **Should a phone show the tools without scrolling?** At 390 by 800, Add a twig and Remove start out hidden behind Lift the nest.

### What's called proved

In a scratch copy, I made these slips all at once, and `stet prove` still passed. None is in the program, and README.md now says that these parts are only tested.

- Add and Remove don't line up a large nest at all.
- A shared nest is saved over your own, and saving your own overwrites nest 1.
- A damaged save loses all its awards.
- Every lift that reaches the egg earns an award.
- Copy link always sends a ring of 60.

## 2027-01-08, of 10c7c79 (a second look)

The code hasn't changed since the review above, so its bugs and questions still stand. Sizes are the page's, in pixels.

### What I tried

I played the built page in Chromium, and kept to what that review left out.

- **The nine puzzles:** I played each to its feather, by mouse and keys, and all nine feathers outlasted a reload. I also tried every choice of flips within the limit in nests 1, 4 and 7, on a separate model.
- **What's drawn:** at 238 crossings in 70 random nests, the pixels showed the right twig on top. At 86 of them, the two twigs crossed twice. Each of 68 clicks flipped its own crossing and no other.
- **Awkward nests:** 20 twigs in one stack, through one point or round one circle, and long holes about as wide as the egg. Nothing panicked, Show holes took under 0.2 s, and no link was over 700 characters.
- **Storage:** full or blocked, the page says that it couldn't save, and keeps the work until a reload. Seven odd values in one saved nest, such as `1e999` and 3,000 nested lists, cost nothing else. Another tab's work on a different nest left Undo alone.
- **Addresses:** links with a query, a subfolder, a text fragment or broken percent signs, and a second bad link after a first.
- **Keys:** behind How to play, on sliders and switches, after the focused button is disabled, and with Caps Lock.
- **Screens:** widths from 320 to 2,560, phones on their side, tablets, dark mode, high contrast and reduced motion.

I found no wrong verdict, no panic and no lost work. Both bugs are small.

### Bugs

**1. A short twig spins when a finger drags it by its middle.**

- **Input.** On a 390 by 800 phone, in a fresh Your own nest, press Add a twig and set Length to 100. The twig, at (562, 0, 90), is 52 pixels long. Touch it 6 pixels from its middle, and drag 200 pixels up, toward the floor.
- **Right answer.** It slides onto the floor. README.md and How to play say that a twig slides by its middle and turns by an end, and the finger is 20 pixels from the nearer end.
- **What it did.** It stayed on the door and spun to (546, 0, 2). Only about 10 pixels of this twig slide it, which is much less than a fingertip. At Length 120, a touch 12 pixels from the middle does the same.

**2. After Escape cancels a drag of Length, the arrow keys no longer work that slider.**

- **Input.** At 1366 by 650, in a fresh Your own nest, choose twig 1. Drag Length's thumb to the left, letting the pointer stray 25 pixels above the track. Press Escape, and then let go. Choose twig 6, press T, Tab to Length, and press Right five times.
- **Right answer.** Length is 445, as it is if the drag ends without Escape. The ticket that asked for the sliders (TICKET.md at 7dd26a6) says that each works by keyboard alone, and How to play says that the arrows work a slider.
- **What it did.** Length stayed at 440, with no sign of why. At 1280 by 620, where it also happens, Left did nothing either, and a newly added twig was stuck too, until I clicked the slider. It didn't happen at 1440 by 790 or 1536 by 730, or when I let go over the track.

### For the owner to decide

1. **Should the hint stop once a nest would earn its feather?** In nest 7, flip the crossings of twigs 2 and 9, 4 and 8, and 2 and 11. That earns the feather, but it isn't the hint's own answer, so Hint still rings a crossing. Flipping that one makes four flips, which is over the limit, though the next hint brings it back to three.
