# Tumbling Tools in Orbit

Spin a handle in weightlessness and it turns around by itself, again and again. On this page you can build any lump from rods and bolts, throw it, and see why.

- **Throw it.** Press Spin beside an axis, or drag across the cabin to catch the tool and let go to flick it. The keys A, B and C throw, and P pauses. I, J, K and L catch the tool and turn it, and with Shift they flick it. "Aim off by" is the angle from the axis to the spin or to the momentum, whichever is further off.
- **Watch it.** The white arrow is the angular momentum. The yellow light is the spin, which leaves its path on a glass ball that turns with the tool. A chart follows the flips.
- **Map it.** The same ball, held still, is a map of the paths that the spin can follow, and it's shaded where a throw flips. Drag it or use the arrow keys to turn it. Click a spot, or type its Tilt from B's solid end and its Bearing around B, which is 0 toward A's and 90 toward C's. Then read its outlook, and press "Throw from here". Speed then throws again from that flight's spot, until the tool is touched in another way.
- **Drain it.** Switch on the floppy antenna, and the wobble dies away into a flat twirl. At 70 rpm, the T-handle takes up to half a minute. A slender tool that's spun about its length takes minutes or more, so press "Skip to the twirl", or S.
- **Build it.** Pick a joint, click a + to add a rod, and choose a bolt. A tool has up to 40 rods, on a grid that reaches five rods each way. Each one that you change is kept in your browser, and "Kept tools" lists them all, the latest first, each with a small picture. "My tool" is the latest.
- **Share it.** Any tool can be copied as a link. An address that came with a tool in it, even a broken one, follows each change of the tool that's shown, and adds nothing to the browser's history. It goes on naming that tool if Back or Forward stays within the page. A bare address stays bare. A link to a throw adds the picked spot, the speed and the antenna, and the address keeps those until the tool changes.

It's written in Stet, whose pages are experimental, and it has been tried only in Chromium.

    stet run --watch                  # serves the page
    stet prove --thorough
    stet test --thorough --scripts    # needs Node 22.15 or later, and Chromium

## The rules that it keeps

Three gaps apply to every rule below. What the page draws and prints is only tested, and so is that each control does the job that it's meant to, and no other. No proof rules out a panic. And the proofs about the page's state rest on Stet's experimental model of a page.

**The axis marked unstable has the middle resistance, and ties are shown as ties.** Masses and lengths are whole numbers, so ties are found exactly, with no tolerance. Resistances that only nearly tie get as many decimals as it takes to tell them apart.

- Proved: for every tool, the inertia tensor is the textbook's sum over its rods and bolts. Axes are marked tied just when their exact resistances are equal. With no tie, B alone is marked and colored as unstable, and its rounded resistance lies between the other two.
- Checked on every call: the rounded resistances are in order, and from 0.5 to a billion g·cm².
- Only tested: the mass and place of each rod and bolt, the directions of the axes and their rounded resistances, and the decimals that are printed. Each axis is compared with the momentum of the tool's parts, to twelve digits.

**Untouched, the tool keeps its angular momentum.** The momentum is what's stored, and the spin is worked out from it.

- Proved: a flight's stored momentum never changes, by a single bit, and its flip count never falls. The page keeps that same flight as time passes, and through a pause, a change of pace, the antenna's switch, and a press that ends without having caught the tool.
- Checked by the compiler: a new flight starts only through the code for a drag, a shortcut, the two sliders, the Spin buttons, "Throw from here", choosing or editing a tool, changing tabs or opening the page. In the list of kept tools, it starts only through the code for choosing one. This check wouldn't notice another control calling that code, or an earlier flight being put back.
- Only tested: that a click or a passing pointer doesn't catch the tool, and that the tool moves as its momentum says. On generated tools, thrown or flicked, the momentum measured from how each rod and bolt moves is within 0.1% of it, and the energy holds as well. A flailing antenna borrows up to 3% of the momentum until the tool settles. The gauges are within 0.05% of the momentum and 0.5% of the energy, for a tool of any weight.

**Each reversal adds exactly one to the flip count.** A reversal is the unstable axis going from within 45° of the momentum to within 45° of its opposite, or back. A smaller swing is a wobble. A tool with a tie has no unstable axis, so it counts no flips, even if it goes end over end, and "none with a tie" stands under its count. Catching or throwing the tool starts the count again.

- Proved: the direction of the axis that's marked unstable is read once at each step of time, and the count always equals the number of reversals in those readings. A throw, a catch or a new tool starts at zero, with the axes of the tool that's shown, and a tool with a tie stays at zero.
- Only tested: the geometry that gives that direction, the timing, and the numbers on the chart. Generated flicks are counted a second way, from the cabin, and four tools each make fifty flips in step with the textbook's formula.

**A throw spins the tool about the axis that it names, and a flick spins it the way that it was dragged.** About a stable axis and with no antenna, it never strays further than its aim was off. A canceled drag leaves the tool at rest, and with several fingers it's held until the last one lifts. All of this is only tested.

**What the map says is what happens.** With no antenna, unless it's too close to call, the spin stays within 1° of the marked path, and flips just if the outlook says so. Every interval is within 1% of the outlook's, or 0.01 s if that's more. It's too close to call only where one degree more or less, in either field, would cross a dividing line or the shading's edge. Even there it's called, unless the size of a flight's steps could matter.

- Proved: the outlook speaks of a tie just when an axis is marked tied. It says "Too close to call" only if, by its own reckoning, a neighboring spot is across a dividing line or the shading's edge.
- Only tested: where those lines and edges are, which spots are neighbors, the paths, the intervals and the words. Throws from generated spots are flown and compared with their outlook, on generated tools, on ties as near as a billionth, and beside the borders at the top speed. Those flights last a minute at most, so a slower flip's interval isn't measured. The shading is read back from the canvas, and compared with the outlook.

**A tool has dividing lines and shading just when it has no tie,** however nearly it ties. It's proved that they're in the list of what the map draws just when no axis is marked tied. Drawing them is only tested. In a near tie, the two lines and the loops between them can be less than a pixel apart.

**Picking, typing, turning the map and copying a link never change a flight's momentum or count.** A field that's given anything but a whole number in its range turns red, and goes back to what it held when you leave it. A notice says why, unless it was only left empty. It's proved that picking a spot and turning the map leave the flight just as it was. The rest is only tested.

**Speed throws again from the flight's own spot.** It's proved that "Throw from here" remembers its spot, unpauses and leaves the antenna as it is, that Speed keeps that spot, and that any other throw, a catch, a new tool or a change of tab forgets it. That the tool then spins along the spot is only tested.

**A link to a throw makes that throw.** If a figure is missing, or is one that its control couldn't give, the tool gets its usual throw, with a notice. A throw is ignored if its tool is broken or isn't named, and only `antenna=on` switches the antenna on. Choosing the same tool again isn't a change, so the address keeps its throw. Like any address, it opens paused for a viewer who asks for less motion.

- Proved: any tilt, bearing and speed that the controls can give are read back as they were, and no others are read.
- Only tested: putting them in the link, finding them in the address, and making the throw.

**With the antenna on, any tool settles.** It takes at most thirty turns of its final twirl, and so no longer than the page says. "Settled" promises that while the antenna stays on, the momentum stays within 1° of flat, and the spin within 3° of the momentum. Meanwhile the word is never taken back, however nearly the tool ties. A very near tie may drift off flat once its antenna is off.

- Proved: a flight that's settled is still settled after any step of time, and after anything else that leaves its antenna on.
- Only tested: that it does settle in time, and that it's then as flat and steady as the word means. That's tried on generated tools, the slenderest ones, perfect spins, and ties as near as a float can hold.

A slender tool doesn't settle any sooner, since the antenna may borrow only 3% of the momentum. So while the page says "Losing energy", it gives the final twirl's speed to two significant digits, and the time that thirty turns of it take at 1×. That's rounded up, to seconds if it's under two minutes, to minutes if it's under two hours, and otherwise to hours. It isn't a countdown, and holds still for the whole flight, at any pace. It's proved that those words depend only on the momentum and the axes, which a flight never changes. The figures are only tested.

**A skip only saves the wait.** "Skip to the twirl" is there, and S works, just while the page says "Losing energy". A skip takes the very steps that waiting would, so it ends in the same twirl, with the same energy, and counts the flips on the way. The balls and the chart then show the last half minute of that flight, and the chart labels every other tick if its times would run together. It ends within a second of flight of the first moment of "Settled".

The page says "Skipping ahead" from the press until the skip is over, and goes on answering meanwhile. Pausing, switching the antenna off or touching the tool stops a skip where it has got to, and it doesn't start again by itself. Changing the pace doesn't stop it. The longer the wait, the longer the skip, and the time depends on the machine. Timed by hand, the Crank's three minutes took a quarter of a second, and the slenderest tool's 32 hours at 10 rpm took from 88 to 263 seconds.

- Proved: each second of a skip leaves the flight just as that many ordinary steps would, and leaves the momentum, the antenna, the pace, the speed and the flight's spot alone. A skip that ends by itself ends on a flight that the page calls "Settled". Asking for a skip starts one just when the tool is losing energy and isn't paused, and the asking itself never changes the flight. Pausing, switching the antenna off, a throw, a catch, a new tool or a change of tab stops it.
- Checked by the compiler: the code that asks for a skip is reached only through a shortcut or the cabin's buttons.
- Only tested: that a skip never starts or restarts by itself, that it does end, and that it ends in the twirl that was forecast. It's also only tested that the path on the balls has no gaps, that the picked spot and the address stay as they are, and that the page answers during a skip. The tests' clock is simulated, so the two seconds that a ready-made tool may take at 70 rpm were also timed by hand.

**Deleting one tool, putting it back or working on it never loses another.** Delete removes just its own entry, at once and in every tab, even if another is just like it. A notice offers "Put it back", which returns it to its place in the list. Neither touches what's in the cabin or on the bench. Each deletion has its own notice, which lasts ten seconds, and F8 goes to the newest. A later change to a deleted tool, including Undo or Redo, keeps it anew and replaces no other entry.

- Proved: keeping a change adds an entry as the latest. It drops at most the one entry that it's told to replace, and not even that if another tab has changed it. Deleting drops just the entry that it's told to. Putting one back drops none, and straight after a deletion it leaves the list as it was.
- Only tested: that an entry gives back the same rods and bolts, and that the list is saved. So is that the page names the right entry, through edits, undo, twins, links, reloads and a second tab, and that a tool which is put back finds its place after other changes. Tests also cover reaching fifty tools by keyboard and on a phone, and that tools from an earlier version of the page are still there, in order. If two tabs save within a few milliseconds, one change may be lost.

**Undo and Redo never alter or remove any kept tool but the one that you changed last.** Once you change a tool, Undo goes back only as far as where you last chose it, pressed "Start over" for it or opened the page on it, and there it's disabled. Until you make that change, a choice can be undone, and so can the changes to the tool before it. Choosing the tool that's already on the bench isn't a step, so Undo doesn't stop there.

Undoing a tool's first change takes it off the list, since it's then the ready-made or linked one again. Redo brings it back, but only until you choose or change a tool. Undo and Redo last until the page is closed or reloaded, so a cut is final then. After you undo some steps and redo them all, a change replaces the same entry that it would have replaced before.

- Checked by the compiler: the code that replaces an entry, or takes one off for an Undo, is reached through just one function.
- Only tested: that this function names the tool that was changed last, and where Undo stops. Drawn sessions of choices, changes, deletions, Undo and Redo are compared with a model that keeps each tool once.

**Every notice fits in the window,** from 320 by 568 up. If the browser won't copy a link, a notice shows all of it, to be copied by hand, and stays until its × is pressed. The newest notice is at the top, and if there are more than fit, they scroll. This is only tested, with the longest link that there can be.

**A tool is always in one piece, with no two joints in the same place.** That's proved. So is that a tool accepts a rod just when there's room for it, and that a bolt changes only its own joint. Which rods the bench offers is only tested, as are cuts, undo, links and the address, and that the order of the rods makes no difference to a tool.

## What's simplified

The antenna is a model of lost energy, and not of a wire. It weighs nothing, drains far faster than a real one, and its drawn flexing follows the spin without pushing back.

## Limits

- P doesn't pause with a Cyrillic keyboard layout.
- The promise of thirty turns has little to spare. The slowest throw that's known takes 29.4, so try it after any change to the antenna: `/?tool=dd1d2d3d3ufbuuuuuu1u2u3u3dlrdddd&tilt=90&bearing=0&rpm=85&antenna=on`.
- If the browser's storage is full or blocked, the page says that it couldn't save. If the saved list can't be read, the page starts a new one, and keeps the old text under another key.

## The code

In site/src, rules/ has the physics and its claims, with no vars or views, and rules/proofs/ has the longer lemmas. draw/ paints the canvases, and views/ has the markup. The state is in orbit.stet (the flight), workshop.stet (edits), kept.stet (the kept tools), hand.stet (the pointer) and picker.stet (the map's spot and turn, with the two fields that are tied to it), and timekeeper.stet steps the flight, at its pace or in a skip's short bursts.

The page uses Stet's look, icons, tabs, dialog, toasts, shortcuts, gestures and undo. It leaves out extra/zoomable, which pans a flat picture, since a drag here turns the tool or the map, and the view always fits it. The kept tools aren't in one of widgets/menus, since a menu's item can't hold a Delete and a popover hides the notices, or in extra/data_table, since they have one order and no columns.
