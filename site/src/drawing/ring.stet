// Lays a site out round a ring. Whatever passes between zones crosses the firewall in the middle,
// so no wire has to run through a device.
import ../rules/devices { Device }
import ../rules/plan { Plan }
import ../rules/survey { devices_in }
import ./plates { Ground, plates_under }
import ./projection { Point, full_turn, outline }

pub const center = Point { x: 470.0, y: 312.0 }

// Distances from the center are shares of the ring that the devices stand on.
const inner_edge = 0.8
const outer_edge = 1.15
const wire_end = 0.75

// The gap between two plates, as a share of the room that one device has.
const gap = 0.3

// Angles go clockwise from the top.
fn point_at(angle: F64, distance: F64) -> Point {
  center.moved(325.0 * distance * angle.sin(), -205.0 * distance * angle.cos())
}

pub data Seat { key device: Device, angle: F64 }
pub data Segment { ground: Ground, start: F64, end: F64 }
pub data Ring { seats: List<Seat>, segments: List<Segment>, scale: F64 }

// The outside parties are centered at the top, and the zones follow in order.
pub fn Ring.new(plan: Plan) -> Ring {
  devices =
    devices_in(plan).sorted_by(device => (not device.is_outside, Int(plan.network.zone_of(device))))
  plates = plates_under(plan.network, devices)
  room = full_turn / max(F64(devices.size) + gap * F64(plates.size), 1.0)
  var ring = Ring { seats: [], segments: [], scale: min(room * 3.0, 1.15) }
  var angle = -room * F64(devices.count(device => device.is_outside)) / 2.0
  for plate in plates {
    start = angle
    for device in plate.devices {
      ring.seats.push(Seat { device, angle: angle + room / 2.0 })
      angle += room
    }

    ring.segments.push(Segment { ground: plate.ground, start, end: angle })
    angle += room * gap
  }

  ring
}

pub fn Seat.foot(self) -> Point { point_at(@angle, 0.98).moved(0.0, 9.0) }

// The middle of a device's label, which is outside the ring and clear of the device's top.
pub fn Seat.label_at(self) -> Point {
  point_at(@angle, outer_edge).moved(48.0 * @angle.sin(), -39.0 * @angle.cos())
}

pub fn Segment.outline(self) -> Text {
  angles = List.filled_by(33, step => @start + (@end - @start) * F64(step) / 32.0)
  outer = angles.map(angle => point_at(angle, outer_edge))
  outline(outer + angles.reversed().map(angle => point_at(angle, inner_edge)))
}

pub data Wire { start: Point, bend: Point, end: Point }

// Wires leave a device a little to one side and arrive on the other, so two ways can be told apart.
pub fn Ring.wire(self, from: Device, to: Device) -> Wire? {
  leaving = (try @seats.first_where(seat => seat.device == from)).angle + 0.05
  arriving = (try @seats.first_where(seat => seat.device == to)).angle - 0.05
  (start, end) = (point_at(leaving, wire_end), point_at(arriving, wire_end))
  Wire { start, bend: start.toward(end, 0.5).toward(center, 0.55), end }
}
