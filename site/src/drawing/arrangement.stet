// The general arrangement: the whole site in one drawing.
import ../rules/devices { Device }
import ../rules/lists { distinct }
import ../rules/plan { Plan }
import ./illustration { Illustration }
import ./projection { Point, arrowhead }
import ./ring { Ring, Seat, Wire, center }

// With a `source`, whatever isn't on one of its `routes` fades.
pub view Arrangement(plan: Plan, source: Device?, routes: [List<Device>], on.pick: Device) {
  live layout = Ring(plan)
  live needs = plan.network.services.flat_map(service => service.needs)
  live joined = distinct(@needs.map(need => (need.from, need.to)))

  <svg
    class="drawing"
    viewBox="0 0 940 610"
    role="group"
    aria-label="The site's zones and services"
  >
    <ellipse class="firewall" cx={center.x} cy={center.y} rx="247" ry="156"/>
    <text class="watermark" x={center.x} y={center.y + 14.0}>"FIREWALL"</text>
    for i, segment in @layout.segments key i {
      <g class="plate {segment.ground.tint()}">
        <polygon class="edge" points={segment.outline()} transform="translate(0 7)"/>
        <polygon points={segment.outline()}/>
      </g>
    }
    for (from, to) in @joined key "{from.name} {to.name}" {
      wire = @layout.wire(from, to) else continue
      <WireLine
        wire={wire}
        title="{from.label} → {to.label}"
        is_faded={source is not none and not is_traveled(from, to, routes)}
      />
    }
    for seat in @layout.seats.sorted_by(seat => seat.foot().y) {
      hops = hops_to(seat.device, source, routes)
      <SeatedDevice
        seat={seat}
        scale={@layout.scale}
        hops={hops}
        is_faded={source is not none and hops is none}
        on.pick={on.pick(seat.device)}
      />
    }
  </svg>
}

fn hops_to(device: Device, source: Device?, routes: [List<Device>]) -> Int? {
  if source == device { return 0 }
  (try routes.first_where(route => route.last() == device)).size - 1
}

// The routes branch from one another, so every hop that they take is the last of one of them.
fn is_traveled(from: Device, to: Device, routes: [List<Device>]) -> Bool {
  routes.any(route => route is [.., before, last] and last == to and from.stands_for(before))
}

view SeatedDevice(seat: Seat, scale: F64, hops: Int?, is_faded: Bool, on.pick) {
  live foot = seat.foot()

  <g
    class="seat"
    class.faded={is_faded}
    role="button"
    tabindex="0"
    aria-label="Trace from {seat.device.noun}"
    aria-pressed={hops == 0}
    on.click={on.pick()}
    on.keydown.enter={on.pick()}
    on.keydown.space.prevent={on.pick()}
  >
    <circle class="halo" cx={@foot.x} cy={@foot.y - 18.0 * scale} r={40.0 * scale}/>
    <Illustration device={seat.device} at={@foot} scale={scale}/>
    <Label words={seat.device.label} at={seat.label_at()}/>
    if hops is some(count) and count > 0 {
      <g class="distance" transform="translate({@foot.moved(-30.0 * scale, -40.0 * scale).pair()})">
        <circle r="12"/>
        <text y="6">{count}</text>
      </g>
    }
  </g>
}

view WireLine(wire: Wire, title: Str, is_faded: Bool) {
  <g class="wire" class.faded={is_faded}>
    <title>{title}</title>
    <path d="M{wire.start.pair()} Q{wire.bend.pair()} {wire.end.pair()}"/>
    <circle cx={wire.start.x} cy={wire.start.y} r="3"/>
    <polygon points={arrowhead(wire.bend, wire.end, 12.0)}/>
  </g>
}

// A long label goes on two lines, so that it clears its neighbors on a crowded ring.
view Label(words: Str, at: Point) {
  if words.size > 10 and words.cut(' ') is (first, some(second)) {
    <text x={at.x} y={at.y - 3.0}>{first}</text>
    <text x={at.x} y={at.y + 13.0}>{second}</text>
  } else {
    <text x={at.x} y={at.y + 5.0}>{words}</text>
  }
}
