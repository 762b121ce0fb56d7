// Works out whose an address is.
import ./addresses { Address, is_private }
import ./devices { Device }
import ./network { PortNumber, Protocol }
import ./numbers { Lan, Number }
import ./soundness { is_given, is_in_subnet }

// A connection as a firewall's log gives it.
pub data Logged { from: Address, to: Address, protocol: Protocol, port: PortNumber }

// One end of it. The internet is known, as a device is.
pub type End = known(Device) | stranger(Lan) | unknown

pub fn whose(numbers: [Number], address: Address) -> End {
  spec is_taken = any device: Device { is_given(numbers, device, address) }
  spec is_in_zone = any lan: Lan { is_in_subnet(numbers, lan, address) }
  claim match result {
    :known(device) => is_given(numbers, device, address)
      or (device == :internet and not (is_taken or is_in_zone or is_private(address)))
    :stranger(lan) => not is_taken and is_in_subnet(numbers, lan, address)
    :unknown => not is_taken and not is_in_zone and is_private(address)
  }

  for number in numbers {
    if number is :addresses(device, blocks) and blocks.any(block => block.holds(address)) {
      return :known(device)
    }
  }

  for number in numbers {
    if number is :subnet(lan, subnet) and subnet.holds(address) { return :stranger(lan) }
  }

  if is_private(address) { :unknown } else { :known(:internet) }
}
