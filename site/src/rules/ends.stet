// Works out whose an address is.
import ./addresses { Address, is_private }
import ./devices { Device }
import ./network { PortNumber, Protocol }
import ./numbers { Lan, Number }

// A connection as a firewall's log gives it.
pub data Logged { from: Address, to: Address, protocol: Protocol, port: PortNumber }

// One end of it. The internet is known, as a device is.
pub type End = known(Device) | stranger(Lan) | unknown

pub fn whose(numbers: [Number], address: Address) -> End {
  for number in numbers {
    if number is :addresses(device, blocks) and blocks.any(block => block.holds(address)) {
      return :known(device)
    }
  }

  for number in numbers {
    if number is :subnet(lan, subnet) and subnet.holds(address) { return :stranger(lan) }
  }

  if is_private(address) { :unknown } else { :known(:internet) }
}
