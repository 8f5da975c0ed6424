// A throw from a spot on the map, as a link gives it.
import ./map_spot { Bearing, MapSpot, Tilt }
import ./throws { Rpm, rpm_step }

pub data LinkedThrow { spot: MapSpot, rpm: Rpm, has_antenna: Bool }

// What follows the tool in the link.
pub fn LinkedThrow.spell(self) -> Text {
  antenna = if @has_antenna { "&antenna=on" } else { "" }
  "&tilt={@spot.tilt}&bearing={@spot.bearing}&rpm={@rpm}{antenna}"
}

// Returns none if a figure is one that its control couldn't give.
pub fn LinkedThrow.read(tilt: Str, bearing: Str, rpm: Str, has_antenna: Bool) -> LinkedThrow? {
  claim if result is some(linked) {
    tilt.to_int() == linked.spot.tilt
      and bearing.to_int() == linked.spot.bearing
      and rpm.to_int() == linked.rpm
      and linked.rpm % 5 == 0
      and linked.has_antenna == has_antenna
  }

  spot = MapSpot {
    tilt: try Tilt.of(try tilt.to_int()),
    bearing: try Bearing.of(try bearing.to_int()),
  }

  speed = try Rpm.of(try rpm.to_int())
  if speed % rpm_step != 0 { return none }
  LinkedThrow { spot, rpm: speed, has_antenna }
}

// Whatever the controls can give is read back as it was.
pub proof fn reads_back(sent: LinkedThrow) {
  require sent.rpm % 5 == 0
  claim LinkedThrow.read("{sent.spot.tilt}", "{sent.spot.bearing}", "{sent.rpm}", sent.has_antenna)
    == sent
}
