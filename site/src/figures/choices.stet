// The remedies that are offered under the exploded view.
import icons { Icon }
import ../edits
import ../ending { CarefulButton }
import ../job
import ../manual
import ../news { cost_warnings }
import ../rules/catalog { alternative_to }
import ../rules/changes { Change }
import ../rules/network { Service }
import ../rules/remedies { Draft, Remedy }
import ../wording { assurance, capitalized, change_order, listed }

// `preview` is set to the remedy that has the pointer or the focus.
pub view Remedies(draft: Draft, edit preview: Remedy) {
  live offered = draft.remedies()
  live first_steps = draft.first_steps()

  <h3>"Remedies"</h3>
  if @offered.is_empty() {
    <p>"It crosses a separation all by itself, so nothing else that you give up would help."</p>
  }
  for remedy in @offered key remedy {
    <RemedyButton
      draft={draft}
      remedy={remedy}
      outcome={outcome_of(draft.wanted)}
      preview={edit @preview}
    />
  }
  if available_alternative(draft.wanted) is some(service) {
    <Choice
      icon={icons.replace}
      title="Fit “{service.name}” instead"
      detail="Does much the same job. {assurance(job.plan)}"
      on.choose={
        manual.request(:fit(service))
        manual.show(:whole_site)
      }
    />
  }
  if not @first_steps.is_empty() { <h3>"Or cut one route at a time"</h3> }
  for step in @first_steps key step {
    <RemedyButton
      draft={draft}
      remedy={step}
      outcome="shows the next route"
      preview={edit @preview}
    />
  }
}

view RemedyButton(draft: Draft, remedy: Remedy, outcome: Str, edit preview: Remedy) {
  live hops = draft.hops_cut_by(remedy).map(position => "hop {position + 1}")
  live goes_further =
    draft.partial_cuts().any(cut => cut.size < remedy.size and cut.all(step => remedy.has(step)))
  live others: List<Text> = if @goes_further { ["another route that isn't drawn"] } else { [] }
  live warnings = cost_warnings(job.plan, draft.changes_for(remedy))

  fn choose() {
    @preview = []
    edits.apply_remedy(draft.changes_for(remedy))
  }

  <Choice
    icon={
      if remedy.any(concession => concession is :give_up(_)) {
        icons.scissors
      } else {
        icons.wrench
      }
    }
    title={order_for(remedy)}
    detail="Cuts {listed(@hops + @others)}, then {outcome}."
    warning={@warnings.join(" ")}
    on.pointerenter={@preview = remedy}
    on.focus={@preview = remedy}
    on.pointerleave={@preview = []}
    on.blur={@preview = []}
    on.choose={choose()}
  />
}

view Choice(
  icon: icons.Drawing,
  title: Str,
  detail: Str,
  warning: Str = "",
  on.choose,
  ...CarefulButton,
) {
  <CarefulButton
    class="plain choice"
    aria-label={title}
    warning={warning}
    on.choose={on.choose()}
    ...
  >
    <Icon name={icon}/>
    <span>
      <strong>{title}</strong><small>{detail}</small>
      if not warning.is_empty() { <small class="cuts">{warning}</small> }
    </span>
  </CarefulButton>
}

fn order_for(remedy: [Change]) -> Text { capitalized(listed(remedy.map(change_order))) }

fn outcome_of(wanted: [Change]) -> Text {
  match wanted {
    [] => "puts the separation in force"
    [:fit(_)] => "fits the service"
    else => "makes the move"
  }
}

fn available_alternative(wanted: [Change]) -> Service? {
  [:fit(service)] = wanted else return none
  other = try alternative_to(service)
  if job.unavailable.has(other) or job.plan.network.services.has(other) { none } else { other }
}
