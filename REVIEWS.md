# Reviews

## 2027-01-09, at 50ee38c

One small bug, which loses nothing. I found none in the axes, the momentum, the flip count, the map or the skip.

### Bug: Undo and then Redo leaves a stale copy in "Kept tools"

- **Input.** On a first visit, press "Build your own", "Start over", Up, "Jack", "My tool" and Left. "Kept tools" lists "2 rods, 35 g". Press Undo four times, and then Redo four times.
- **Right answer.** It lists just "2 rods, 35 g" again, since only one tool was built, and every step that was undone has been redone. Four more Undos should then empty the list, as the first four did: README.md says that undoing a tool's first change leaves nothing.
- **What it did.** It lists "2 rods, 35 g" and also "1 rod, 20 g", an earlier stage of the same tool. After four more Undos the bench has a bare joint, but "1 rod, 20 g" is still listed. The copy outlasts a reload.

### For the owner to decide

1. **Should Undo be able to erase earlier tools?** Press "Build your own", "Start over", Up, Up, "Start over", Up, Left, "Jack" and "50 g", which keeps three tools. Hold Ctrl+Z for a dozen repeats. It goes back through all three and empties the list, with no notice. Choosing the Wheel then disables Redo, so they're gone for good. Each step follows README.md, but Delete offers a way back, and this doesn't.
2. **Should a cut be final after a reload?** Build three rods in a line, cut at the first rod, and reload. The kept tool is "0 rods, 5 g", and Undo is disabled. README.md says that Undo ends at a reload.

### Gaps that were named, and did no harm

- Two tabs that a script made save at the same instant lost 7 of 20 new tools. A tenth of a second apart, they lost none.
- The longest skip that I tried, `/?tool=uuuuudddddddddd&tilt=90&bearing=0&rpm=10&antenna=on`, took 88 s. The page answered within 30 ms each time I asked.
- In a slow near tie, plain waiting can take "Settled" back for a moment. The longest was 0.12 s, over two hours into `/?tool=1d1d3d1d3ub1fuuuu3u1u3dl1rdd&tilt=90&bearing=0&rpm=10&antenna=on`. I saw that by calling the rules, and not on the page.

### What I tried

- **The rules, from a caller that isn't committed.** 84,000 throws of random tools, half of them picked for nearly tying, each bore out its outlook and kept its energy. Slow flips were watched for up to 25 minutes of flight. About 94,000 flights with the antenna all settled in time.
- **The promise of thirty turns has little to spare.** A search among slender near ties reached 29.4, with `/?tool=dd1d2d3d3ufbuuuuuu1u2u3u3dlrdddd&tilt=90&bearing=0&rpm=85&antenna=on`. Try that one after any change to the antenna.
- **The built page in Chromium, on a desktop and as a phone.** Forty tools of 40 rods matched resistances that I worked out separately. I also tried a lone joint, broken and odd links, refused figures, and the keys after each kind of control. I stopped skips by pausing, by the switch and by a catch, pressed Skip and Delete twice, released a drag outside the cabin, and canceled one with two fingers.
- **Kept tools.** I deleted nine and put them all back, changed one tool in two tabs, and undid 260 changes with the address following. With storage full or blocked, the page says that it couldn't save.
- **What README.md calls proved.** In a scratch copy, five slips together left `stet prove` passing: copying a link throws the tool, a skip starts by itself, a lean of 80° counts as flat, a kept tool loses its heavier bolts, and the bench refuses most rods. README.md now calls those parts only tested.
