// Chapter 4's left-hand page, where connections are tried against the sheet.
import ../bench { ConnectionForm, form_for, sample_connections }
import ../drawing/illustration { Thumbnail }
import ../job
import ../manual
import ../rules/network { Connection }
import ../rules/routes { find_route }
import ../rules/separations { Separation }
import ../wording { connection_title }
import ./controls { ConnectionFields }

pub view Bench(edit form: ConnectionForm) {
  live suggestions = sample_connections(job.plan)

  <h2>"Try it on the bench"</h2>
  <div class="box">
    <ConnectionFields form={edit @form}/>
    <div class="reading" id="reading" role="status">
      if @form.connection() is some(attempt) {
        <Reading attempt={attempt}/>
      } else {
        <p>{@form.problem()}</p>
      }
    </div>
  </div>
  if not @suggestions.is_empty() { <h3>"Sample connections"</h3> }
  <ul class="entries">
    for attempt in @suggestions key connection_title(attempt) {
      line = job.sheet.deciding_line(attempt)
      <li class.shown={@form.connection() == attempt}>
        <button class="plain sample" on.click={@form = form_for(attempt)}>
          <span>"{connection_title(attempt)} "</span>
          <b class.allow={line.is_allowed}>"{line.verdict} {line.number}"</b>
        </button>
      </li>
    }
  </ul>
}

view Reading(attempt: Connection) {
  live line = job.sheet.deciding_line(attempt)

  <div class="rig" class.allow={@line.is_allowed}>
    <Thumbnail device={attempt.from} size={76}/>
    <i></i>
    <strong class="stamp">
      if @line.is_allowed { "Allowed" } else { "Blocked" }
    </strong>
    <i class="onward"></i>
    <Thumbnail device={attempt.to} size={76}/>
  </div>
  <p id="deciding-rule"><strong>"Rule {@line.number}."</strong>" {@line.note}"</p>
  if attempt.from.is_outside and attempt.to.is_outside {
    <p class="muted">
      "Both ends are outside, so this only applies if it's sent through the site."
    </p>
  } else if not @line.is_allowed {
    <OtherWays apart={Separation { from: attempt.from, to: attempt.to }}/>
  }
}

// A blocked connection isn't the whole story, since there may be a way round.
view OtherWays(apart: Separation) {
  match find_route(job.plan.network, apart.from, apart.to) {
    none => <p id="way-round" class="muted">"There's no way round, even by hopping."</p>
    some(route) => {
      <p id="way-round" class="muted">
        if route.size == 2 {
          "Another port is open between them."
        } else {
          "There's a way round: {route.map(device => device.label).join(" → ")}."
        }
      </p>
      <button
        class="small"
        on.click={
          manual.turn_to(:separations)
          manual.declare(apart)
        }
      >
        "Keep them apart"
      </button>
    }
  }
}
