// Chapter 2, the parts catalog.
import icons { Icon }
import ../job
import ../manual
import ../rules/catalog { Section }
import ../rules/network { Service }

pub view ServicesChapter() {
  <h2>"Fit the services"</h2>
  <p class="lead" id="tally">
    "{job.plan.network.services.size} fitted, {job.unavailable.size} unavailable. "
    "Each one opens only the connections that it needs."
  </p>
  for section in Section.all {
    <h3>{section.label}</h3>
    <ul class="entries">
      for part in catalog.parts.filter(entry => entry.section == section) key part.service.name {
        <ServiceRow service={part.service} purpose={part.purpose}/>
      }
    </ul>
  }
}

table Standing | verb: Str {
  available    | "Fit"
  fitted       | "Remove"
  unavailable  | "Why not?"
}

table icon_for(standing: Standing) -> icons.Drawing {
  :available   => icons.circle_dashed
  :fitted      => icons.circle_check
  :unavailable => icons.ban
}

view ServiceRow(service: Service, purpose: Str) {
  live standing: Standing = if job.plan.network.services.has(service) {
    :fitted
  } else if job.unavailable.has(service) {
    :unavailable
  } else {
    :available
  }

  <li
    class="service {@standing.name}"
    class.shown={manual.subject == :wish(:change(:fit(service)))}
  >
    <Icon name={icon_for(@standing)}/>
    <div>
      <strong>{service.name}</strong>
      <small>{purpose}</small>
      if job.unavailable.get(service) is some(breach) {
        <small class="reason">
          "Unavailable: {breach.separation.from.noun} could reach {breach.separation.to.noun}."
        </small>
      }
    </div>
    <button
      class="small"
      aria-label="{@standing.verb} {service.name}"
      on.click={manual.request(
        if @standing == :fitted { :give_up(service) } else { :fit(service) }
      )}
    >
      {@standing.verb}
    </button>
  </li>
}
