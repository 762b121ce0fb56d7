// Figure 2, which traces the route that stands in the way of a wish.
import icons { Icon }
import extra/zoomable { Zoomable }
import ../drawing/exploded { Exploded }
import ../job
import ../manual
import ../rules/hops { Hop, hops_of }
import ../rules/network { Network, Service }
import ../rules/remedies { Draft, Remedy, Wish }
import ../rules/separations { Breach }
import ../wording { change_order, listed, port_of }
import ./choices { Remedies }

pub view Conflict(wish: Wish, breach: Breach) {
  var preview: Remedy = []
  live draft = Draft(job.plan, wish)
  live hops = hops_of(breach.route, @draft.network, job.plan.network)

  <header class="caption">
    <h2><span>"Fig. 2"</span>" {title_of(wish)}"</h2>
    <button class="small" on.click={manual.show(:whole_site)}>
      <Icon name={icons.arrow_left}/>"Whole site"
    </button>
  </header>
  <p id="finding">{finding(wish, breach)}</p>
  <Zoomable class="zoom" label="Exploded view of the route" key={breach.route}>
    <Exploded
      network={@draft.network}
      route={breach.route}
      hops={@hops}
      cut={@draft.hops_cut_by(@preview)}
    />
  </Zoomable>
  <div class="notes">
    <section>
      <h3>"The route"</h3>
      <ol class="callouts">
        for i, hop in @hops key i { <Callout hop={hop}/> }
      </ol>
    </section>
    <section><Remedies draft={@draft} preview={edit @preview}/></section>
  </div>
}

fn title_of(wish: Wish) -> Text {
  match wish {
    :change(change) => "Why you can't {change_order(change)}"
    :separation(_) => "Why this separation is waiting"
  }
}

fn finding(wish: Wish, breach: Breach) -> Text {
  (from, to) = (breach.separation.from.noun, breach.separation.to.noun)
  length = (breach.route.size - 1).with_noun("hop", "hops")
  match wish {
    :change(_) => "It would let {from} reach {to} in {length}, which you've forbidden."
    :separation(_) =>
      "Today {from} can reach {to} in {length}. Nothing changes until you pick what to give up."
  }
}

view Callout(hop: Hop) {
  <li class.new={hop.is_new}>
    <strong>"{hop.from.label} → {hop.to.label}"</strong>
    if hop.shared_zone is some(zone) {
      <p>
        "Both {if hop.is_new { "would be" } else { "are" }} in the {zone.label}, with no firewall between them."
      </p>
    }
    for i, service in hop.services key i { <p>{opening(service, hop, job.plan.network)}</p> }
  </li>
}

fn opening(service: Service, hop: Hop, today: Network) -> Text {
  needs = service.needs.filter(need => need.joins(hop.from, hop.to))
  verb = if today.services.has(service) { "opens" } else { "would open" }
  audience = if needs.any(need => need.from == :internet) { " to anyone outside" } else { "" }
  "“{service.name}” {verb} {listed(needs.map(port_of))}{audience}."
}
