// Figure 1, which shows the whole site.
import icons { Icon }
import extra/zoomable { Zoomable }
import ../drawing/arrangement { Arrangement }
import ../drawing/ring { Ring }
import ../job
import ../manual
import ../rules/devices { Device }
import ../rules/lists { distinct }
import ../rules/survey { routes_from }
import ../wording { capitalized, listed }

pub view Overview() {
  live grounds = distinct(Ring(job.plan).segments.map(segment => segment.ground))
  live source: Device? = if manual.subject is :reach(device) { device } else { none }
  live routes = if @source is some(device) { routes_from(job.plan, device) } else { [] }

  <header class="caption">
    <h2><span>"Fig. 1"</span>" General arrangement"</h2>
    if @source is not none {
      <button class="small" on.click={manual.show(:whole_site)}>
        <Icon name={icons.arrow_left}/>"Whole site"
      </button>
    }
  </header>
  if @grounds.is_empty() {
    <p class="nothing">
      "Nothing to draw yet. Declare a separation or fit a service, and its devices appear here."
    </p>
  } else {
    <Zoomable class="zoom" label="General arrangement">
      <Arrangement
        plan={job.plan}
        source={@source}
        routes={@routes}
        on.pick={manual.toggle_reach(value)}
      />
    </Zoomable>
    <ul class="legend" aria-label="Key to the plates">
      for ground in @grounds key ground.label() {
        <li class="swatch {ground.tint()}">{ground.label()}</li>
      }
    </ul>
    if @source is some(device) {
      <p id="reach" class="hint" role="status">{reach_summary(device, @routes)}</p>
    } else {
      <p class="muted hint">
        "Arrows are fitted services. Devices in one zone talk freely. Pick a device to see how far it can get."
      </p>
    }
  }
  if @source is none and not job.unavailable.is_empty() { <RuledOut/> }
}

fn reach_summary(source: Device, routes: [List<Device>]) -> Text {
  if routes.is_empty() {
    return "{capitalized(source.noun)} can't reach anything else."
  }

  ends = routes.map(route => "{route[route.size - 1].noun}")
  "{capitalized(source.noun)} can reach {listed(ends)}. The numbers count hops."
}

view RuledOut() {
  <div class="ruled-out">
    <h3>"Ruled out. See why:"</h3>
    for service in job.unavailable.keys() key service.name {
      <button
        class="small"
        aria-label="Trace the route for {service.name}"
        on.click={manual.show(:wish(:change(:fit(service))))}
      >
        <Icon name={icons.ban}/>{service.name}
      </button>
    }
  </div>
}
