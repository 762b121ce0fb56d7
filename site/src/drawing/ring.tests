import ../rules/samples

fn nearest(ring: Ring, point: Point) -> Device? {
  ring.seats.min_by(seat => {
    (x, y) = (seat.foot().x - point.x, seat.foot().y - point.y)
    x * x + y * y
  })?.device
}

test "a wire starts at its source and points at its destination" {
  ring = Ring(samples.hotel.plan)
  for need in samples.hotel.plan.network.services.flat_map(service => service.needs) {
    wire = ring.wire(need.from, need.to) else panic("both ends have seats")
    expect nearest(ring, wire.start) == need.from and nearest(ring, wire.end) == need.to
  }
}

test "each device stands on the plate of its zone, and on no other" {
  for sample in samples.samples {
    ring = Ring(sample.plan)
    for seat in ring.seats {
      beneath = ring.segments.filter(segment => segment.start < seat.angle < segment.end)
      expect beneath.map(segment => segment.ground)
        == [plates.ground_of(sample.plan.network, seat.device)]
    }
  }
}
