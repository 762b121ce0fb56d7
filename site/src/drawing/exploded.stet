// The exploded view: a route's devices in a row, each lifted off the plate of its zone.
import icons { Icon }
import ../rules/devices { Device }
import ../rules/hops { Hop }
import ../rules/network { Network }
import ./illustration { Faces, Illustration }
import ./plates { Plate, plates_under }
import ./projection { Point, arrowhead, block, flat, project }

const spacing = 225
const lift = 62.0

// `cut` has the positions of the hops that are drawn as severed.
pub view Exploded(network: Network, route: [Device], hops: [Hop], cut: [Int]) {
  live plates = plates_under(network, route)
  live far_end = project(F64(hops.size * spacing), 0.0, 0.0)
  live width = max(@far_end.x + 290.0, 900.0)

  <svg
    class="drawing exploded"
    viewBox="{(@far_end.x - @width) / 2.0 - 10.0} -184 {@width} {@far_end.y + 278.0}"
    role="img"
    aria-label="The route: {route.map(device => device.label).join(", then ")}"
  >
    for i, plate in @plates key i {
      <ZonePlate plate={plate} first={@plates[..i].sum(earlier => earlier.devices.size)}/>
    }
    for i, device in route key i { <LiftedDevice device={device} x={i * spacing}/> }
    for i, hop in hops key i {
      <HopArrow position={i} is_new={hop.is_new} is_cut={cut.has(i)}/>
    }
  </svg>
}

// `first` is the position in the route of the plate's first device.
view ZonePlate(plate: Plate, first: Int) {
  live left = first * spacing - 86
  live right = (first + plate.devices.size - 1) * spacing + 86

  <g class={plate.ground.tint()}>
    <Faces faces={block((@left, @right), (-44, 84), (-24, 0))}/>
    <text class="zone-name" transform={on_front(project(F64(@left + @right) / 2.0, 84.0, -17.0))}>
      {plate.ground.label()}
    </text>
  </g>
}

// The transform that slants lettering to lie along the front of a solid.
fn on_front(at: Point) -> Text { "matrix(0.95 0.2 0 1 {at.pair()})" }

view LiftedDevice(device: Device, x: Int) {
  <g>
    <polygon class="guide" points={flat((x - 38, x + 38), (-22, 22), 0, :top)[0].outline}/>
    for (along, toward) in [(-38, 22.0), (38, 22.0), (38, -22.0)] key "{along} {toward}" {
      <path class="guide" d="M{project(F64(x + along), toward, 0.0).pair()} v-{lift}"/>
    }
    <text class="device-name" transform={on_front(project(F64(x), 68.0, 0.0))}>{device.label}</text>
    <g class="lifted">
      <Illustration device={device} at={project(F64(x), 0.0, lift)} scale={1.75}/>
    </g>
  </g>
}

view HopArrow(position: Int, is_new: Bool, is_cut: Bool) {
  live start = project(F64(position * spacing + 64), 0.0, lift + 44.0)
  live end = project(F64((position + 1) * spacing - 64), 0.0, lift + 44.0)
  live bend = @start.toward(@end, 0.5).moved(0.0, -36.0)
  live crest = @bend.moved(0.0, 18.0)
  live balloon = @crest.moved(18.0, -56.0)

  <g
    class="hop"
    class.new={is_new}
    class.cut={is_cut}
    style.animation-delay="{250 + position * 120}ms"
  >
    <path class="arrow" d="M{@start.pair()} Q{@bend.pair()} {@end.toward(@bend, 0.15).pair()}"/>
    <polygon class="tip" points={arrowhead(@bend, @end, 18.0)}/>
    <path class="leader" d="M{@crest.pair()} L{@balloon.pair()}"/>
    <circle class="balloon" cx={@balloon.x} cy={@balloon.y} r="17"/>
    <text class="numeral" x={@balloon.x} y={@balloon.y + 7.0}>{position + 1}</text>
    if is_new {
      <text class="tag" x={@balloon.x + 42.0} y={@balloon.y + 5.0}>"NEW"</text>
    }
    if is_cut {
      <g transform="translate({@crest.moved(-18.0, 26.0).pair()}) rotate(-90)">
        <Icon name={icons.scissors} width="36" height="36"/>
      </g>
    }
  </g>
}
