// The general arrangement: the whole site in one drawing.
import ../rules/lists { distinct }
import ../rules/plan { Plan }
import ./illustration { Illustration }
import ./projection { Point, arrowhead }
import ./ring { Ring, Wire, center }

pub view Arrangement(plan: Plan) {
  live layout = Ring(plan)
  live needs = plan.network.services.flat_map(service => service.needs)
  live joined = distinct(@needs.map(need => (need.from, need.to)))

  <svg
    class="drawing"
    viewBox="0 0 940 610"
    role="group"
    aria-label="The site's zones and services"
  >
    <ellipse class="firewall" cx={center.x} cy={center.y} rx="247" ry="156"/>
    <text class="watermark" x={center.x} y={center.y + 14.0}>"FIREWALL"</text>
    for i, segment in @layout.segments key i {
      <g class="plate {segment.ground.tint()}">
        <polygon class="edge" points={segment.outline()} transform="translate(0 7)"/>
        <polygon points={segment.outline()}/>
      </g>
    }
    for (from, to) in @joined key "{from.name} {to.name}" {
      wire = @layout.wire(from, to) else continue
      <WireLine wire={wire} title="{from.label} → {to.label}"/>
    }
    for seat in @layout.seats.sorted_by(seat => seat.foot().y) {
      <g class="seat">
        <Illustration device={seat.device} at={seat.foot()} scale={@layout.scale}/>
        <Label words={seat.device.label} at={seat.label_at()}/>
      </g>
    }
  </svg>
}

view WireLine(wire: Wire, title: Str) {
  <g class="wire">
    <title>{title}</title>
    <path d="M{wire.start.pair()} Q{wire.bend.pair()} {wire.end.pair()}"/>
    <circle cx={wire.start.x} cy={wire.start.y} r="3"/>
    <polygon points={arrowhead(wire.bend, wire.end, 12.0)}/>
  </g>
}

// A long label goes on two lines, so that it clears its neighbors on a crowded ring.
view Label(words: Str, at: Point) {
  if words.size > 10 and words.cut(' ') is (first, some(second)) {
    <text x={at.x} y={at.y - 3.0}>{first}</text>
    <text x={at.x} y={at.y + 13.0}>{second}</text>
  } else {
    <text x={at.x} y={at.y + 5.0}>{words}</text>
  }
}
