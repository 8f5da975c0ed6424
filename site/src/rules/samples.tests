// Tools of every shape, and a plain way to measure them.
import ./axes { Axes }
import ./flight { Flight }
import ./geometry { Vector }
import ./grid { Direction }
import ./inertia { Inertia }
import ./model { Model }
import ./ranking { Resistances }
import ./recipe
import ./throws { Throw }
import ./tool { Bolt, Tool }

pub data Addition { joint: u8, direction: Direction, bolt: Bolt }

pub fn lump(additions: [Addition]) -> Tool {
  var built = Tool()
  for addition in additions {
    from = built.joints()[Int(addition.joint) % built.joints().size].cell
    to = from.toward(addition.direction) else continue
    built.add_rod(from, to)
    built.set_bolt(to, addition.bolt)
  }

  built
}

pub fn spelled(spelling: Str) -> Tool {
  recipe.build(spelling) else panic("the recipe was refused")
}

pub fn axes_of(built: Tool) -> Axes { Model.of(built).axes }

pub fn thrown(built: Tool, throw: Throw) -> Flight { throws.aimed(axes_of(built), throw) }

pub fn fly(edit flight: Flight, seconds: Int) {
  for _ in 0..seconds * 480 { flight.step() }
}

// Three rows, with the largest bolt on every joint.
pub const forty_rods =
  "3r3r3r3r3r3u3l3l3l3l3l3l3l3l3l3l3f3r3r3r3r3r3r3r3r3r3r3u3l3l3l3l3l3l3l3l3l3l3f3r3"

// It reaches from one corner of the grid to the opposite one.
pub const heaviest = "3{"r3u3f3".repeat(5)}{"l3".repeat(5)}rrrrr{"bdl".repeat(5)}"
  + "{"l3d3b3".repeat(5)}{"u3".repeat(5)}"

// B and C differ by four parts in a trillion, and by eight.
pub const near_tie_of_36 = "3l1ll2l3d1d1uurf2l2u1fd3ubdrbb2l2u1bd3ufdrfrrrr2dr3r2f3bb3fr1u2ru2ll2u2uuddl2rdrrdldlduu1l3rdllduul"

pub const near_tie_of_28 =
  "3l1lldl2ff1bbbb1ffu3u1dl1rdrurd2f3uu2ddbb3uu2ddfuulrdrrr1rfbbfllu3udr1ld"

// The momentum of a spin, added up over each rod and bolt. It uses neither the tensor nor the axes.
pub fn momentum_of_parts(built: Tool, spin: Vector) -> Vector {
  spread = Inertia.of(built)
  var total = geometry.zero
  for joint in built.joints() {
    end = spread.place(joint.cell)
    total += end.cross(spin.cross(end)).scale(F64(joint.bolt.grams))
    total += spin.scale(F64(joint.bolt.resistance))
    start = spread.place(joint.from else continue)
    (middle, along) = (start.mix(end, 0.5), (end - start).normalize_or_zero())
    total += middle.cross(spin.cross(middle)).scale(10.0)
    total += spin.scale(30.0) - along.scale(29.0 * along.dot(spin))
  }

  total
}

// Axes with made-up resistances, since generated tools seldom nearly tie. B is off A or off C by
// anything from a tenth to a billionth, and A is as little as a ten-thousandth of C. With 16
// `digits`, the tie may be as near as a float can hold.
pub data NearTie { is_near_least: Bool, slenderness: u8, nearness: u8 }

pub fn NearTie.axes(self, digits: F64 = 9.0) -> Axes {
  gap = 10.0.pow(-1.0 - (digits - 1.0) * F64(@nearness) / 256.0)
  resistances = if @is_near_least {
    least = 0.5 + F64(@slenderness) / 700.0
    Resistances { least, middle: least * (1.0 + gap), most: 1.0 }
  } else {
    // No axis of a real tool has more resistance than the other two together.
    least = 0.85 * 10.0.pow(-F64(@slenderness) / 64.0)
    Resistances { least, middle: 1.0 - min(gap, least), most: 1.0 }
  }

  Axes { ..axes_of(spelled("1ld2urruf3")), resistances }
}

// How far a unit vector is from the nearest of a path's straight pieces, in degrees.
pub fn degrees_off(path: [Vector], spin: Vector) -> F64 {
  var nearest = (path[0] - spin).length()
  for i in 1..path.size {
    piece = path[i] - path[i - 1]
    if piece.length_squared() == 0.0 { continue }
    share = ((spin - path[i - 1]).dot(piece) / piece.length_squared()).clamp(0.0, 1.0)
    nearest = min(nearest, (path[i - 1].mix(path[i], share) - spin).length())
  }

  nearest.to_degrees()
}
