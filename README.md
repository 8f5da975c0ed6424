# Tumbling Tools in Orbit

Astronauts have filmed handles that spin neatly, turn around by themselves and then turn back. This page is for anyone who wonders why. You build a tool from rods and bolts, and spin it in a weightless cabin. The page finds the tool's three natural axes, A, B and C, in order of their resistance to turning. A spin about B, the middle one, can't last, so the tool flips. A floppy antenna drains the wobble until the tool settles into a flat, steady twirl.

## Run it

The page is written in Stet, and needs Node 22.15 or later.

    stet run --watch

1. Open http://127.0.0.1:8080. A T-handle is spinning at 70 rpm, and the gauges show a momentum of 22.98 g·m²/s and an energy of 84.2 mJ.
2. Watch it flip. After seven seconds, the counter shows 2 flips, "3.45 s apart".
3. Switch on "Floppy antenna". The caption says "Losing energy", and "Heading for a flat twirl at 39 rpm. That takes 46 seconds at most."
4. Press "Skip to the twirl", or wait about half a minute. The caption says "Settled". The momentum is still 22.98 g·m²/s, and the energy has fallen to 47.1 mJ.

Then drag across the cabin to catch and flick the tool, or press "Build your own". The white arrow is the angular momentum, and the yellow light is the spin, which leaves its path on the glass ball. "Keys" lists the shortcuts.

These two commands check the program. The second needs Chromium, and takes about six minutes.

    stet prove --thorough
    stet test --thorough --scripts

## What is proved, and what is only tested

A proof covers every input, and a test covers those that it tries. No proof rules out a panic, and those about the page's state rest on Stet's experimental model of a page.

### Proved

- **Tools.** A tool is in one piece, with no two joints in the same place. It accepts a rod just when there's room, and a bolt changes only its own joint.
- **Axes.** The inertia tensor is the textbook's sum over the rods and bolts. Axes are marked tied just when their exact resistances are equal. With no tie, B alone is marked and colored as unstable, and its rounded resistance lies between the other two.
- **Momentum.** A flight's stored momentum never changes, by a single bit. The page keeps that flight as time passes, and through a pause, a change of pace, the antenna's switch, a press that catches nothing, and picking on the map or turning it.
- **Flips.** The unstable axis's direction is read once at each step of time, and the count equals the number of reversals in those readings. A throw, a catch or a new tool starts at zero, with the axes of the tool that's shown. A tool with a tie stays at zero.
- **The map.** The outlook speaks of a tie just when an axis is marked tied, and otherwise there are dividing lines and shading in the list of what to draw. It says "Too close to call" only if, by its own reckoning, a neighboring spot is across a border.
- **A flight's spot.** "Throw from here" remembers its spot, unpauses and leaves the antenna as it is. Speed keeps that spot, and any other throw, a catch, a new tool or a change of tab forgets it.
- **Settling.** A settled flight stays settled while its antenna stays on. The forecast depends only on the momentum and the axes, which a flight never changes.
- **Skips.** Asking for a skip starts one just when the tool is losing energy and isn't paused, held or on the bench, and never changes the flight. Each second of a skip leaves the flight just as ordinary steps would, and leaves the antenna, the pace, the speed and the flight's spot alone. If it ends by itself, the flight is settled. Pausing, switching the antenna off or starting a new flight stops it.
- **Kept tools.** Keeping a change adds the latest entry, and drops at most the one that it's told to replace, unless another tab has changed that. Deleting drops just the entry that it's told to. Putting one back drops none, and straight after a deletion it leaves the list as it was.
- **Links.** Any tilt, bearing and speed that the controls can give are read back as they were, and no others are read.

The compiler also checks which code can start a flight, ask for a skip, replace the tool or replace a kept entry, by the claims in site/src/app.stet. In the list of kept tools, only choosing one can start a flight. These checks wouldn't notice another control calling the allowed code, or an earlier flight being put back. It's checked on every call that the rounded resistances are in order, and from 0.5 to a billion g·cm².

### Only tested

Every other rule below is only tested. So is all that the page draws and prints, and that each control does its own job and no other. These are the main parts.

- **The physics.** Tests cover the mass and place of each rod and bolt, the axes' directions and rounded resistances, and the motion itself. The axes match the momentum of the tool's parts to twelve digits. On generated tools, the momentum measured from the moving parts is within 0.1% of the stored one, and so is the energy.
- **The timing of flips.** Generated flicks are counted a second way, from the cabin, and four tools each make fifty flips in step with the textbook's formula.
- **The map's paths, borders and intervals.** Generated throws are flown and compared with their outlook, on ties as near as a billionth. They last a minute at most, so a slower flip's interval isn't measured.
- **That a tool settles in time, and is then flat.** That's tried on generated tools, the slenderest ones, and ties as near as a float can hold. It's also only tested that a skip ends, that it ends in the twirl that was forecast, and that it never starts by itself.
- **That the page names the right kept entry.** Drawn sessions of choices, changes, deletions, Undo and Redo are compared with a model. Saving, older data, a second tab and the address have tests of their own.

## The rules

### Tools and their axes

- A tool has up to 40 rods, on a grid that reaches five rods each way. The order in which they were added makes no difference.
- Ties are found exactly, with no tolerance. Resistances that only nearly tie get as many decimals as it takes to tell them apart.

### Throwing

- A Spin button, or the key A, B or C, throws about that axis. "Aim off by" is the angle from the axis to the spin or to the momentum, whichever is further off. About a stable axis and with no antenna, a throw never strays further than that.
- A drag catches the tool, and a flick spins it the way that it was dragged. I, J, K and L turn it, and with Shift they flick it. A click or a passing pointer doesn't catch it. A canceled drag leaves it at rest, and with several fingers it's held until the last one lifts.
- Untouched, the tool keeps its momentum and the flips that it has made, whatever else you press, pick, type, copy or delete. The gauges are within 0.05% of the momentum and 0.5% of the energy.
- A flip is the unstable axis going from within 45° of the momentum to within 45° of its opposite. Each adds exactly one to the count, and a catch or a throw starts the count again. A tool with a tie counts none, even if it goes end over end, and says "none with a tie".
- P pauses. The page opens paused for a viewer who asks for less motion.

### The map

- The map is the glass ball held still, and a drag or an arrow key turns it. Unless the tool has a tie, it has dividing lines, and is shaded where a throw flips. In a near tie, the lines can be less than a pixel apart.
- You pick a spot by a click, or by typing. Tilt is measured from B's solid end. Bearing goes around B, and is 0 toward A's solid end and 90 toward C's.
- A field that's given anything but a whole number in its range turns red, and goes back to what it held when you leave it. A notice says why, unless it was only left empty.
- With no antenna, "Throw from here" does what the outlook says. The spin stays within 1° of the marked path, and each interval is within 1% of the outlook's, or 0.01 s if that's more.
- The exception is a spot that's "Too close to call". That's said only where the size of a flight's steps could matter, and one degree in either field would cross a dividing line or the shading's edge.
- Speed throws again from the flight's own spot, until the tool is touched in another way.

### The antenna and the skip

- With the antenna on, any tool settles within thirty turns of its final twirl. Until then, the antenna borrows up to 3% of the momentum.
- "Settled" promises that while the antenna stays on, the momentum stays within 1° of flat and the spin within 3° of the momentum, and that the word isn't taken back. A very near tie may drift off flat once its antenna is off.
- While the page says "Losing energy", it gives the final twirl's speed to two significant digits, and the time that thirty turns take at 1×. That's rounded up to seconds under two minutes, to minutes under two hours, and otherwise to hours. It isn't a countdown.
- "Skip to the twirl" is there, and S works, just while the page says "Losing energy". The page then says "Skipping ahead", and goes on answering.
- A skip only saves the wait, so it gives the same twirl, energy and count, and leaves the picked spot and the address alone. It ends within a second of flight of "Settled". The balls and the chart then show the last half minute, and the chart labels every other tick if its times would run together.
- Pausing, switching the antenna off or touching the tool stops a skip where it has got to, and it doesn't start again by itself. Changing the pace doesn't stop it.
- A ready-made tool at 70 rpm skips in two seconds at most, which was timed by hand. The time of a long skip depends on the machine, and the slenderest tool's 32 hours at 10 rpm have taken from 88 to 263 seconds.

### Kept tools, Undo and Redo

- Each tool that you change is kept once in your browser. "Kept tools" lists them with small pictures, the latest first, and "My tool" is the latest. Tools that any earlier version of the page kept are still there, in order.
- Changing, deleting or putting back one tool never loses another, even a twin or another tab's. Undo and Redo touch only the entry of the tool that you changed last.
- Delete acts at once and in every tab. Each deletion has a notice for ten seconds, whose "Put it back" returns the tool to its place, and F8 goes to the newest. Neither touches the cabin or the bench. A later change to a deleted tool, including Undo or Redo, keeps it anew.
- Once you change a tool, Undo stops where you last chose it, pressed "Start over" for it or opened the page on it. Until then, a choice can be undone, and so can the changes to the tool before it. Choosing the tool that's already on the bench isn't a step.
- Undoing the first change to a ready-made, linked or bare tool takes it off the list. Redo brings it back, until you choose or change a tool. After you undo some steps and redo them all, a change replaces the entry that it would have before.
- Undo and Redo last until the page is closed or reloaded, so a cut is final then.
- If the browser's storage is full or blocked, the page says that it couldn't save. If the saved list can't be read, the page starts a new one, and keeps the old text under another key.

### Links, the address and notices

- Any tool can be copied as a link. A link to a throw adds the picked spot, the speed and the antenna, and makes that throw. Only `antenna=on` switches the antenna on.
- If a link's tool is broken, you get the T-handle and a notice. If a figure of its throw is missing, or is one that its control couldn't give, you get the usual throw and a notice. A throw with no good tool is ignored.
- An address that came with a tool, even a broken one, follows the tool that's shown, also through Back and Forward within the page. It adds nothing to the browser's history. It keeps its throw until the tool changes, and choosing the same tool again isn't a change. A bare address stays bare.
- If the browser won't copy a link, a notice shows all of it, and stays until its × is pressed.
- Every notice fits in a window of 320 by 568 or more. The newest is at the top, and if there are more than fit, they scroll.

## Limits

- The page has been tried only in Chromium.
- P doesn't pause with a Cyrillic keyboard layout.
- If two tabs save within a few milliseconds, one change may be lost.
- The antenna is a model of lost energy, and not of a wire. It weighs nothing, drains far faster than a real one, and its drawn flexing doesn't push back.
- The promise of thirty turns has little to spare. The slowest throw that's known takes 29.4, so try it after any change to the antenna: `/?tool=dd1d2d3d3ufbuuuuuu1u2u3u3dlrdddd&tilt=90&bearing=0&rpm=85&antenna=on`.

## The code

It's all in site/src. The folder rules/ has the physics and its claims, with no vars or views, and rules/proofs/ has the longer lemmas. Start there with flight.stet. The folder draw/ paints the canvases, and views/ has the markup. The files at the top hold the page's state.

| File | Its job |
|-|-|
| orbit.stet | It holds the flight, and the status that the caption tells of. |
| timekeeper.stet | It steps the flight, at its pace or in a skip's short bursts. |
| hand.stet, keys.stet | They handle the pointer in the cabin, and the shortcuts. |
| picker.stet | It holds the map's spot and turn. |
| workshop.stet | It changes the tool, and holds the history for Undo. |
| filing.stet | It knows which kept entry the bench's tool has. |
| kept.stet | It saves the kept tools, and reads older versions' data. |
| address.stet | It reads the tool and the throw in the address. |
| address_keeper.stet | It keeps the address naming the tool that's shown. |
| sharing.stet | It copies links. |

A .tests file is named for the file or the subject that it tests, and those of the kept tools are together in kept_tools/. The page's tests share visitor.tests, and the rules' tests share rules/samples.tests. Slow models, such as `Desk` and `textbook_region`, share no code with what they check, and should stay that way.

The page uses Stet's look, icons, tabs, dialog, toasts, shortcuts, gestures and undo. It leaves out extra/zoomable, which pans a flat picture, since a drag here turns the tool or the map. The kept tools aren't in one of widgets/menus, since a menu's item can't hold a Delete and a popover hides the notices. They aren't in extra/data_table, since they have one order and no columns.
