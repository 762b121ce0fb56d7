// Chapter 1, where separations are declared.
import icons { Icon }
import ../edits
import ../job
import ../manual
import ../rules/devices { Device }
import ../rules/separations { Separation }
import ../wording { caveat, separation_title }
import ./controls { DeviceField }

pub view SeparationsChapter() {
  <h2>"Say what must stay apart"</h2>
  <p class="lead">
    "A separation forbids every route, even one that hops through other devices. "
    "Any option that would complete such a route becomes unavailable."
  </p>
  if job.plan.separations().is_empty() {
    <p class="nothing">"Nothing is kept apart yet, so every option is available."</p>
  }
  <ul class="entries" tabindex="-1" aria-label="Declared separations">
    for separation in job.plan.separations() key separation_title(separation) {
      <SeparationRow separation={separation}/>
    }
  </ul>
  <NewSeparation/>
}

view SeparationRow(separation: Separation) {
  live title = separation_title(separation)
  live is_waiting = job.plan.waiting.has(separation)

  <li class="separation" class.waiting={@is_waiting}>
    <Icon name={if @is_waiting { icons.hourglass } else { icons.shield_check }}/>
    <div>
      <strong>{@title}</strong>
      <small>
        if @is_waiting { "Waiting, and not yet in force" } else { "In force" }
      </small>
      if not @is_waiting and caveat(job.plan, separation) is some(sentence) {
        <small class="caveat">{sentence}</small>
      }
    </div>
    if @is_waiting {
      <button
        class="small"
        aria-label="Resolve: {@title}"
        on.click={manual.show(:wish(:separation(separation)))}
      >
        "Resolve"
      </button>
    } else {
      <button
        class="ghost icon small"
        aria-label="Show: {@title}"
        data-tip="Show how far they get"
        on.click={manual.show(:reach(separation.from))}
      >
        <Icon name={icons.route}/>
      </button>
    }
    <button
      class="ghost icon small"
      aria-label="Withdraw: {@title}"
      data-tip="Withdraw"
      on.click={edits.withdraw(separation)}
    >
      <Icon name={icons.x}/>
    </button>
  </li>
}

view NewSeparation() {
  var from = Device.guests
  var to = Device.office_pc
  live separation = Separation { from: @from, to: @to }
  live is_declared = job.plan.has(@separation)

  <form class="box" on.submit={manual.declare(@separation)}>
    <h3>"Add a separation"</h3>
    <div class="pair">
      <DeviceField label="Starting from" device={edit @from}/>
      <DeviceField label="Never reach" device={edit @to}/>
    </div>
    <footer>
      <p id="outlook" class="muted" role="status">
        if @from == @to {
          "Choose two different devices."
        } else if @is_declared {
          "That one is on the list."
        } else if @separation.holds_in(job.plan.network) {
          "No route exists today, so it takes effect at once."
        } else {
          "A route exists today, so it will wait for you to give something up."
        }
      </p>
      <button class="primary" disabled={@from == @to or @is_declared}>"Declare"</button>
    </footer>
  </form>
}
