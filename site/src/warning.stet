// The warning about the last change. It can be long, so it stays until she has read it.
import widgets/toasts
import ./job
import ./rules/network { Network }
import ./rules/numbers { Number }
import ./rules/plan { Plan }

// What the change did inside the zones or to the numbers, and how it left them.
data Warning { text: Text, network: Network, numbers: List<Number> }

var latest: Warning? = none

pub fn give(sentences: [Text], after: Plan) {
  if sentences.is_empty() { return }
  @latest = Warning { text: sentences.join(" "), network: after.network, numbers: after.numbers }
}

// Its toast goes if this task is stopped.
task show_warning {
  restart on @latest

  text = copy (@latest else return).text
  _ = await toasts.show_with_button(text, "Got it", kind: :warning, duration: 0s)
}

// After an Undo or any other change, the bench might no longer agree with it.
task forget_warning {
  run while @latest is some(given)
    and (given.network != job.plan.network or given.numbers != job.plan.numbers)

  @latest = none
}
