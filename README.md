# Tumbling Tools in Orbit

Spin a handle in weightlessness and it turns around by itself, again and again. On this page you can build any lump from rods and bolts, throw it, and see why.

- **Throw it.** Press Spin beside an axis, or drag across the cabin to catch the tool and let go to flick it. The keys A, B and C throw, and P pauses.
- **Watch it.** The white arrow is the angular momentum. The yellow light is the spin, which leaves its path on a glass ball that turns with the tool. Below are the same ball held still, and a chart of the flips.
- **Drain it.** Switch on the floppy antenna, and the wobble dies away into a flat twirl. A slender tool that's spun about its length takes minutes or more, so try 4×.
- **Build it.** Pick a joint, click a + to add a rod, and choose a bolt. A tool has up to 40 rods, on a grid that reaches five rods each way. The last one that you changed is kept in your browser as "My tool", and any tool can be copied as a link.

It's written in Stet, whose pages are experimental, and it has been tried only in Chromium.

    stet run --watch                  # serves the page
    stet prove --thorough
    stet test --thorough --scripts    # needs Node 22.15 or later, and Chromium

## The rules that it keeps

**The axis marked unstable has the middle resistance, and ties are shown as ties.** Masses and lengths are whole numbers, so ties are found exactly, with no tolerance. Resistances that only nearly tie get as many decimals as it takes to tell them apart.

- Proved: given the three resistances, an axis is marked unstable exactly when one other has less and one has more, and tied exactly when another has the same. Rounding can't change how many axes the exact test found to be tied.
- Only tested: the resistances and axes themselves, and the exact test for ties.

**Untouched, the tool keeps its angular momentum.** The momentum is what's stored, and the spin is worked out from it.

- Proved: neither a step of time nor switching the antenna changes the stored momentum by a single bit.
- Only tested: that the tool moves as that momentum says. On generated tools, the momentum measured from how each rod and bolt moves is within 0.1% of it, and the energy holds as well. A flailing antenna borrows up to 3% of the momentum until the tool settles.

**Each reversal adds exactly one to the flip count.** A reversal is the unstable axis going from within 45° of the momentum to within 45° of its opposite, or back. A smaller swing is a wobble. A tool with a tie has no unstable axis, so it counts no flips, even if it goes end over end. Catching or throwing the tool starts the count again.

- Proved: the count equals the number of reversals in whatever run of directions the counter is shown. Every step shows it the unstable axis's direction once. A new flight starts at zero, and a tool with a tie stays there.
- Only tested: working out that direction, and the timing. Four tools each make fifty flips in step with the textbook's formula.

It's also proved that a tool is always in one piece, with no two joints in the same place. Everything that the page draws or prints, and all of its controls, are only tested.

## What's simplified

The antenna is a model of lost energy, and not of a wire. It weighs nothing, drains far faster than a real one, and its drawn flexing follows the spin without pushing back.

## The code

In site/src, rules/ has the physics and its claims, with no vars or views. draw/ paints the canvases, and views/ has the markup. The state is in orbit.stet (the flight), workshop.stet (edits) and hand.stet (the pointer).

The page uses Stet's look, icons, tabs, toasts, shortcuts, gestures and undo. It leaves out extra/zoomable, which pans a flat picture, since a drag here turns the tool and the view always fits it.
