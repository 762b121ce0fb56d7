// A connection as she enters it, on the bench or in the form for an exception.
import ./rules/devices { Device }
import ./rules/network { Connection, PortNumber, Protocol, Service }

// The port is kept as it was typed, so that a half-typed one has no verdict and not a stale one.
pub data ConnectionForm { from: Device, to: Device, protocol: Protocol = :tcp, port: Text }

pub fn ConnectionForm.connection(self) -> Connection? {
  spec typed = parsed_int(@port.trim()) else 0
  claim (result is none) == (@from == @to or typed < 1 or typed > 65535)
  claim if result is some(made) {
    made.from == @from and made.to == @to and made.protocol == @protocol and made.port == typed
  }

  if @from == @to { return none }
  Connection { from: @from, to: @to, protocol: @protocol, port: try @port_number() }
}

pub fn ConnectionForm.port_number(self) -> PortNumber? { PortNumber.of(try @port.trim().to_int()) }

// What to say when there's no connection.
pub fn ConnectionForm.problem(self) -> Text {
  if @from == @to { "Choose two different devices." } else { bad_port }
}

pub const bad_port = "Enter a port from 1 to 65535."

// The service that she gets by fitting the form as an exception.
pub fn ConnectionForm.exception(self, name: Str) -> Service? {
  claim (result is none) == (@connection() is none)
  claim if result is some(service) {
    service.name == name.trim() and service.needs is [need] and need == @connection()
  }

  Service { name: name.trim(), needs: [try @connection()] }
}

pub fn form_for(attempt: Connection) -> ConnectionForm {
  claim attempt.from == attempt.to or result.connection() == attempt

  ConnectionForm {
    from: attempt.from,
    to: attempt.to,
    protocol: attempt.protocol,
    port: "{attempt.port}",
  }
}
