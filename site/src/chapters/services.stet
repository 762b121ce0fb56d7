// Chapter 2, the parts catalog.
import icons { Icon }
import ../job
import ../manual
import ../rules/catalog { Section }
import ../rules/lists { distinct }
import ../rules/network { Service }
import ../wording { port_of, why_unavailable }
import ./exception { NewException }

pub view ServicesChapter() {
  <h2>"Fit the services"</h2>
  <p class="lead" id="tally">
    "{job.plan.network.services.size} fitted, {job.unavailable.size} unavailable. "
    "Each one opens only the connections that it needs."
  </p>
  for section in Section.all {
    <h3>{section.label}</h3>
    <ul class="entries">
      for part in catalog.parts.filter(entry => entry.section == section) key part.service.name {
        <ServiceRow service={part.service} purpose={part.purpose}/>
      }
    </ul>
  }
  <h3>"One more exception"</h3>
  <ul class="entries" tabindex="-1" aria-label="Exceptions">
    for service in job.plan.network.services key service {
      if catalog.part_for(service) is not none { continue }
      <ServiceRow service={service}/>
    }
  </ul>
  <NewException/>
}

table Standing | verb: Str {
  available    | "Fit"
  fitted       | "Remove"
  unavailable  | "Why not?"
}

table icon_for(standing: Standing) -> icons.Drawing {
  :available   => icons.circle_dashed
  :fitted      => icons.circle_check
  :unavailable => icons.ban
}

view ServiceRow(service: Service, purpose: Str = "") {
  live standing: Standing = if job.plan.network.services.has(service) {
    :fitted
  } else if job.unavailable.has(service) {
    :unavailable
  } else {
    :available
  }

  // A double click counts once, or it would undo itself or remove the next exception too.
  fn press(click_count: Int) {
    if click_count > 1 { return }
    manual.request(if @standing == :fitted { :give_up(service) } else { :fit(service) })
  }

  <li
    class="service {@standing.name}"
    class.shown={manual.subject == :wish(:change(:fit(service)))}
  >
    <Icon name={icon_for(@standing)}/>
    <div>
      <strong>{service.name}</strong>
      if not purpose.is_empty() { <small>{purpose}</small> }
      for line in openings(service) { <small class="opening">{line}</small> }
      if job.unavailable.get(service) is some(breach) {
        <small class="reason">{why_unavailable(breach)}</small>
      }
    </div>
    <button
      class="small"
      aria-label="{@standing.verb} {service.name}"
      on.click={press(event.click_count)}
    >
      {@standing.verb}
    </button>
  </li>
}

// A line for each pair of devices that the service joins, with all of its ports.
fn openings(service: Service) -> List<Text> {
  distinct(service.needs.map(need => {
    alike = service.needs.filter(other => other.from == need.from and other.to == need.to)
    "{need.from.label} → {need.to.label}, {alike.map(port_of).join(", ")}"
  }))
}
