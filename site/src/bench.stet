// The connection that's on the bench. Its verdict is read off the same rules that the sheet shows.
import ./job
import ./notation { Line }
import ./rules/devices { Device }
import ./rules/lists { distinct }
import ./rules/network { Connection, PortNumber, Protocol, tcp }
import ./rules/plan { Plan }
import ./rules/sheet { first_match, write_sheet }

// The port is kept as it was typed, so that a half-typed one has no verdict and not a stale one.
pub data ConnectionForm { from: Device, to: Device, protocol: Protocol = :tcp, port: Text }

pub fn ConnectionForm.connection(self) -> Connection? {
  if @from == @to { return none }
  port = try PortNumber.of(try @port.trim().to_int())
  Connection { from: @from, to: @to, protocol: @protocol, port }
}

// What to say when there's no connection.
pub fn ConnectionForm.problem(self) -> Text {
  if @from == @to { "Choose two different devices." } else { "Enter a port from 1 to 65535." }
}

pub fn form_for(attempt: Connection) -> ConnectionForm {
  ConnectionForm {
    from: attempt.from,
    to: attempt.to,
    protocol: attempt.protocol,
    port: "{attempt.port}",
  }
}

live rules = write_sheet(job.plan)

pub fn deciding_line(attempt: Connection) -> Line {
  job.lines[first_match(@rules, attempt) else panic("the last rule matches everything")]
}

// A spread of things worth trying: what's forbidden, some of what's fitted, and near misses.
pub fn sample_connections(plan: Plan) -> List<Connection> {
  var found = plan.separations().map(apart => tcp(apart.from, apart.to, 443))
  needs = plan.network.services.filter_map(service => service.needs.first())
  for need in reverse needs[max(0, needs.size - 2)..] {
    found += [need, Connection { ..need, from: need.to, to: need.from }]
  }

  if needs.first() is some(need) { found += [need, Connection { ..need, port: 23 }] }
  distinct(found)
}
