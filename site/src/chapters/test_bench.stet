// Chapter 4's left-hand page, where connections are tried against the sheet.
import icons { Icon }
import ../bench { Trial, sample_connections }
import ../connection_form { form_for }
import ../drawing/illustration { Thumbnail }
import ../job
import ../manual
import ../notation { Line }
import ../rules/addresses { dotted }
import ../rules/ends { End, Logged, whose }
import ../rules/network { Connection }
import ../rules/routes { find_route }
import ../rules/separations { Separation }
import ../text_fields { TiedField }
import ../wording { lan_noun, port_of }
import ./controls { ConnectionFields, TrafficFields }

pub view Bench(edit trial: Trial) {
  live suggestions = sample_connections(job.plan)

  <h2>"Try it on the bench"</h2>
  <div class="box">
    <div class="segmented" role="group" aria-label="Give the ends">
      for is_by_address in [false, true] {
        <button
          aria-pressed={@trial.is_by_address == is_by_address}
          on.click={@trial.is_by_address = is_by_address}
        >
          if is_by_address { "By address" } else { "By name" }
        </button>
      }
    </div>
    if @trial.is_by_address {
      <div class="pair">
        <label>
          "From address"
          <TiedField autocomplete="off" spellcheck="false" text={edit @trial.from_address}/>
        </label>
        <label>
          "To address"
          <TiedField autocomplete="off" spellcheck="false" text={edit @trial.to_address}/>
        </label>
        <TrafficFields form={edit @trial.form}/>
      </div>
    } else {
      <ConnectionFields form={edit @trial.form}/>
    }
    <div class="reading" id="reading" role="status">
      if @trial.is_by_address {
        match @trial.by_address() {
          :logged(logged) => <LoggedReading logged={logged}/>
          :problem(reason) => <p>{reason}</p>
        }
      } else if @trial.form.connection() is some(attempt) {
        <Reading
          from={:known(attempt.from)}
          to={:known(attempt.to)}
          line={job.sheet.deciding_line(attempt)}
        />
      } else {
        <p>{@trial.form.problem()}</p>
      }
    </div>
  </div>
  if not @suggestions.is_empty() { <h3>"Sample connections"</h3> }
  <ul class="entries">
    for attempt in @suggestions key connection_title(attempt) {
      line = job.sheet.deciding_line(attempt)
      <li class.shown={not @trial.is_by_address and @trial.form.connection() == attempt}>
        <button
          class="plain sample"
          on.click={@trial = Trial { ..@trial, form: form_for(attempt), is_by_address: false }}
        >
          <span>"{connection_title(attempt)} "</span>
          <b class.allow={line.is_allowed}>"{line.verdict} {line.number}"</b>
        </button>
      </li>
    }
  </ul>
}

fn connection_title(connection: Connection) -> Text {
  "{connection.from.label} → {connection.to.label}, {port_of(connection)}"
}

view LoggedReading(logged: Logged) {
  (from, to) = (whose(job.plan.numbers, logged.from), whose(job.plan.numbers, logged.to))

  <p class="whose">"From {dotted(logged.from)}: "<strong>{end_noun(from)}</strong></p>
  <p class="whose">"To {dotted(logged.to)}: "<strong>{end_noun(to)}</strong></p>
  <Reading from={from} to={to} line={job.sheet.line_for_logged(logged)}/>
}

fn end_noun(end: End) -> Text {
  match end {
    :known(device) => device.noun
    :stranger(lan) => "a stranger in {lan_noun(lan)}"
    :unknown => "unknown"
  }
}

view Reading(from: End, to: End, line: Line) {
  <div class="rig" class.allow={line.is_allowed}>
    <EndPicture end={from}/>
    <i></i>
    <strong class="stamp">
      if line.is_allowed { "Allowed" } else { "Blocked" }
    </strong>
    <i class="onward"></i>
    <EndPicture end={to}/>
  </div>
  <p id="deciding-rule"><strong>"Rule {line.number}."</strong>" {line.note}"</p>

  (:known(source), :known(target)) = (from, to) else return

  if source.is_outside and target.is_outside {
    <p class="muted">
      "Both ends are outside, so this only applies if it's sent through the site."
    </p>
  } else if not line.is_allowed {
    <OtherWays apart={Separation { from: source, to: target }}/>
  }
}

view EndPicture(end: End) {
  if end is :known(device) {
    <Thumbnail device={device} size={76}/>
  } else {
    <span class="nameless"><Icon name={icons.circle_question_mark}/></span>
  }
}

// A blocked connection isn't the whole story, since there may be a way round.
view OtherWays(apart: Separation) {
  match find_route(job.plan.network, apart.from, apart.to) {
    none => <p id="way-round" class="muted">"There's no way round, even by hopping."</p>
    some(route) => {
      <p id="way-round" class="muted">
        if route.size == 2 {
          "Another port is open between them."
        } else {
          "There's a way round: {route.map(device => device.label).join(" → ")}."
        }
      </p>
      <button
        class="small"
        on.click={
          manual.turn_to(:separations)
          manual.declare(apart)
        }
      >
        "Keep them apart"
      </button>
    }
  }
}
