// The form for a service that the catalog doesn't have.
import unicode
import ../connection_form { ConnectionForm }
import ../job
import ../manual
import ../rules/catalog
import ../rules/network { Service }
import ../text_fields { TiedField }
import ../wording { assurance, why_unavailable }
import ./controls { ConnectionFields }

// These outlast the view, so that she can look at another chapter halfway through.
var name = ""
var form = ConnectionForm { from: :tablets, to: :printer, port: "631" }
var submitted: Service? = none

pub view NewException() {
  live problem = problem_with(@name, @form)
  live service = @form.exception(@name)
  live breach = if @service is some(wanted) { job.plan.breach_after([:fit(wanted)]) } else { none }

  fn submit() {
    wanted = copy (@service else return)
    @submitted = wanted
    manual.request(:fit(wanted))
  }

  // It may be fitted at once, or later by a remedy.
  task clear_once_fitted {
    run while @submitted is some(wanted)
      and @service == wanted
      and job.plan.network.services.has(wanted)

    @name = ""
    @submitted = none
  }

  // Once she edits a refused exception, its remedies would fit something that she no longer means.
  task forget_earlier_version {
    restart on @service

    if @submitted is some(earlier) and @service != earlier { manual.forget(:change(:fit(earlier))) }
  }

  <form class="box" on.submit={submit()}>
    <label>
      "What it's for"
      <TiedField
        maxlength="40"
        autocomplete="off"
        placeholder="Staff print rotas"
        text={edit @name}
      />
    </label>
    <ConnectionFields form={edit @form}/>
    <footer>
      <p id="outlook" class="muted" role="status">
        {@problem else @breach.map(why_unavailable) else assurance(job.plan)}
      </p>
      <button class="primary" disabled={@problem is not none}>
        if @breach is none { "Fit exception" } else { "See why not" }
      </button>
    </footer>
  </form>
}

// Names have to differ, since they're all that the sheet's notes have to tell services apart.
fn problem_with(title: Str, entered: ConnectionForm) -> Text? {
  if entered.connection() is none { return entered.problem() }
  wanted = as_read(title)
  if wanted.is_empty() { return "Name it, so that the sheet can say why it's there." }
  known = catalog.parts.map(part => part.service) + job.plan.network.services
  if known.any(service => as_read(service.name) == wanted) {
    "Another service has that name."
  } else {
    none
  }
}

// A page shows any run of spaces as one.
fn as_read(title: Str) -> Text { unicode.name_key(unicode.words(title).join(" ")) }
