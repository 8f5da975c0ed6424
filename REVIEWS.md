# Reviews

## 2027-01-09, at 50ee38c

One small bug, which loses nothing. I found none in the axes, the momentum, the flip count, the map or the skip.

### Bug: Undo and then Redo leaves a stale copy in "Kept tools"

- **Input.** On a first visit, press "Build your own", "Start over", Up, "Jack", "My tool" and Left. "Kept tools" lists "2 rods, 35 g". Press Undo four times, and then Redo four times.
- **Right answer.** It lists just "2 rods, 35 g" again, since only one tool was built, and every step that was undone has been redone. Four more Undos should then empty the list, as the first four did: README.md says that undoing a tool's first change leaves nothing.
- **What it did.** It lists "2 rods, 35 g" and also "1 rod, 20 g", an earlier stage of the same tool. After four more Undos the bench has a bare joint, but "1 rod, 20 g" is still listed. The copy outlasts a reload.

### For the owner to decide

1. **Should Undo be able to erase earlier tools?** Press "Build your own", "Start over", Up, Up, "Start over", Up, Left, "Jack" and "50 g", which keeps three tools. Hold Ctrl+Z for a dozen repeats. It goes back through all three and empties the list, with no notice. Choosing the Wheel then disables Redo, so they're gone for good. Each step follows README.md, but Delete offers a way back, and this doesn't.
2. **Should a cut be final after a reload?** Build three rods in a line, cut at the first rod, and reload. The kept tool is "0 rods, 5 g", and Undo is disabled. README.md says that Undo ends at a reload.

### Gaps that were named, and did no harm

- Two tabs that a script made save at the same instant lost 7 of 20 new tools. A tenth of a second apart, they lost none.
- The longest skip that I tried, `/?tool=uuuuudddddddddd&tilt=90&bearing=0&rpm=10&antenna=on`, took 88 s. The page answered within 30 ms each time I asked.
- In a slow near tie, plain waiting can take "Settled" back for a moment. The longest was 0.12 s, over two hours into `/?tool=1d1d3d1d3ub1fuuuu3u1u3dl1rdd&tilt=90&bearing=0&rpm=10&antenna=on`. I saw that by calling the rules, and not on the page.

### What I tried

- **The rules, from a caller that isn't committed.** 84,000 throws of random tools, half of them picked for nearly tying, each bore out its outlook and kept its energy. Slow flips were watched for up to 25 minutes of flight. About 94,000 flights with the antenna all settled in time.
- **The promise of thirty turns has little to spare.** A search among slender near ties reached 29.4, with `/?tool=dd1d2d3d3ufbuuuuuu1u2u3u3dlrdddd&tilt=90&bearing=0&rpm=85&antenna=on`. Try that one after any change to the antenna.
- **The built page in Chromium, on a desktop and as a phone.** Forty tools of 40 rods matched resistances that I worked out separately. I also tried a lone joint, broken and odd links, refused figures, and the keys after each kind of control. I stopped skips by pausing, by the switch and by a catch, pressed Skip and Delete twice, released a drag outside the cabin, and canceled one with two fingers.
- **Kept tools.** I deleted nine and put them all back, changed one tool in two tabs, and undid 260 changes with the address following. With storage full or blocked, the page says that it couldn't save.
- **What README.md calls proved.** In a scratch copy, five slips together left `stet prove` passing: copying a link throws the tool, a skip starts by itself, a lean of 80° counts as flat, a kept tool loses its heavier bolts, and the bench refuses most rods. README.md now calls those parts only tested.

## 2027-01-09, second review, at f99f7b0

Two small bugs, and neither loses anything. I saw both on the built page in Chromium. The code hasn't changed since the review above, so its bug and its two questions are still open.

### Bug 1: a tool that very nearly ties never stays settled

- **Input.** Open this link, and press "Skip to the twirl". The tool has 36 rods, and its B and C differ by four parts in a trillion.

      /?tool=3l1ll2l3d1d1uurf2l2u1fd3ubdrbb2l2u1bd3ufdrfrrrr2dr3r2f3bb3fr1u2ru2ll2u2uuddl2rdrrdldlduu1l3rdllduul&tilt=90&bearing=0&rpm=70&antenna=on

- **Right answer.** It says "Settled" from then on, and the button is gone. TICKET.md says that after a skip "the tool stays settled". README.md says that rounding can't take the word back, even in a slow near tie, and that any tool settles within the time given, which here is "4 minutes at most".
- **What it did.** Within a tenth of a second it said "Losing energy" again, and the button came back. The caption and the button then flickered several times a second, for as long as I watched: over 100 times in ten seconds on one run. At 10 rpm it was about 600 times in 110 s. With no skip, at 4×, it was still flickering after six minutes of flight, which is past the forecast. The gauges read 146.0 g·m²/s and 74.7 mJ, and looked right.
- **How rare it is.** I found this tool by a search, and a viewer is unlikely to build one by chance. But real tools tie far more nearly than the billionth where the tests stop. The one below has 28 rods and ties to eight parts in a trillion. Spun about A at 10 rpm with the antenna on, it flickered for ten seconds after its skip. Two tools of 12 and 14 rods, which tie to 80 and 27 parts in a trillion, stayed settled after theirs.

      /?tool=3l1lldl2ff1bbbb1ffu3u1dl1rdrurd2f3uu2ddbb3uu2ddfuulrdrrr1rfbbfllu3udr1ld

### Bug 2: if a link can't be copied, its notice runs off a phone's screen and can't be closed

- **Input.** On a phone of 360 by 740, with the browser's permission to write the clipboard denied, open the bare address. Press "Copy a link to this throw".
- **Right answer.** The notice shows the whole link, since that's now the only way to get it, and its × can be pressed, since this notice never goes by itself.
- **What it did.** The link is cut off at `&rpm`, so the speed can't be read. The × is 415 pixels from the left, on a screen of 360. Tapping, swiping, waiting half a minute and turning the phone on its side didn't close the notice or bring the × into view, and it covers the controls at the foot of the screen. The × is also off a screen of 412, and half off a desktop's of 1400. "Copy a link to this tool" fits for the T-handle, but not for the 28-rod tool above.

### What I tried

- **Slow flips, which README.md says aren't measured.** By calling the rules, I flew the tools of 12 and 14 rods until each had flipped twice, from two spots. The intervals were 6 to 12 hours, and each was within half a second of its outlook. With the antenna, both settled within 28 turns from five spots.
- **Leaving and coming back.** Back with and without the browser's page cache, editing a kept tool after Back, a page served from a subfolder, and printing all did no harm. If a `#fragment` is added to the address by hand and another tool is chosen, Back leaves the address naming the earlier tool.
- **Input.** I tried odd figures in Tilt, such as `1e1`, `007`, `45.0` and other scripts' digits, and clicking the map or the cabin while typing. I also tried keys behind the open list of kept tools, Caps Lock, Ctrl with a shortcut's letter, and a second mouse button or P in the middle of a drag. With a Cyrillic layout, the P key doesn't pause.
- **Kept tools.** I deleted thirty and put them all back, in order. With the saved list cut short by hand, the page starts a new list, and keeps the old text under another key.
- **Windows and wear.** At eight sizes from 320 by 568 to 1280 by 560, nothing scrolled sideways. The page also outlasted a window of one pixel. After 400 changes of tab and tool, and 40 s more at 4×, the frame rate held and the heap was 6 MB.
