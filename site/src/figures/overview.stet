// Figure 1, which shows the whole site.
import extra/zoomable { Zoomable }
import ../drawing/arrangement { Arrangement }
import ../drawing/ring { Ring }
import ../job
import ../rules/lists { distinct }

pub view Overview() {
  live grounds = distinct(Ring(job.plan).segments.map(segment => segment.ground))

  <header class="caption"><h2><span>"Fig. 1"</span>" General arrangement"</h2></header>
  if @grounds.is_empty() {
    <p class="nothing">
      "Nothing to draw yet. Declare a separation or fit a service, and its devices appear here."
    </p>
  } else {
    <Zoomable class="zoom" label="General arrangement"><Arrangement plan={job.plan}/></Zoomable>
    <ul class="legend" aria-label="Key to the plates">
      for ground in @grounds key ground.label() {
        <li class="swatch {ground.tint()}">{ground.label()}</li>
      }
    </ul>
    <p class="muted hint">"An arrow is a fitted service. Devices in one zone talk freely."</p>
  }
}
