// IPv4 addresses, and the ranges and subnets that she writes with them.
import addr { Addr }

pub type Address = u32

// A run of addresses. A subnet is kept apart from a range, so that each is written as she wrote it.
pub type Block {
  pub readonly first: Address,
  pub readonly last: Address,
  pub readonly prefix: Int?,
} where first <= last

// Why some text isn't what was asked for.
pub type Typo = not_an_address | leading_zeros | backward | bad_prefix | not_first(Block) | reserved

pub fn Block.holds(self, address: Address) -> Bool { @first <= address <= @last }

pub fn Block.overlaps(self, other: Block) -> Bool {
  claim if result {
    @holds(max(@first, other.first)) and other.holds(max(@first, other.first))
  }

  claim every address: Address {
    if @holds(address) and other.holds(address) { result }
  }

  @first <= other.last and other.first <= @last
}

// The range that's as long as this one, and as far into the subnet `to` as this is into `from`.
// It's none unless it would lie strictly between the first and last addresses of `to`.
pub fn Block.carried(self, from: Block, to: Block) -> Block? {
  shift = Int(to.first) - from.first
  (first, last) = (@first + shift, @last + shift)
  if first <= to.first or to.last <= last { return none }
  Block { first: u32(first), last: u32(last), prefix: none }
}

pub const private_blocks: List<Block> = [
  Block { first: 0x0a00_0000, last: 0x0aff_ffff, prefix: 8 },   // 10.0.0.0/8
  Block { first: 0xac10_0000, last: 0xac1f_ffff, prefix: 12 },  // 172.16.0.0/12
  Block { first: 0xc0a8_0000, last: 0xc0a8_ffff, prefix: 16 },  // 192.168.0.0/16
]

// No device or party can have one of these.
const reserved_blocks: List<Block> = [
  Block { first: 0x0000_0000, last: 0x00ff_ffff, prefix: 8 },   // 0.0.0.0/8
  Block { first: 0x7f00_0000, last: 0x7fff_ffff, prefix: 8 },   // 127.0.0.0/8
  Block { first: 0xa9fe_0000, last: 0xa9fe_ffff, prefix: 16 },  // 169.254.0.0/16
  Block { first: 0xe000_0000, last: 0xffff_ffff, prefix: 3 },   // 224.0.0.0/3
]

pub fn is_private(address: Address) -> Bool { private_blocks.any(block => block.holds(address)) }

pub fn Block.is_all_private(self) -> Bool {
  claim every address: Address {
    if result and @holds(address) { is_private(address) }
  }

  private_blocks.any(block => block.holds(@first) and block.holds(@last))
}

pub fn Block.has_any_private(self) -> Bool {
  claim every address: Address {
    if @holds(address) and is_private(address) { result }
  }

  private_blocks.any(block => @overlaps(block))
}

pub fn dotted(address: Address) -> Text { "{Addr.v4(address)}" }

pub Block is Shown {
  fn text(self) -> Text {
    if @prefix is some(bits) { return "{dotted(@first)}/{bits}" }
    if @first == @last { dotted(@first) } else { "{dotted(@first)}-{dotted(@last)}" }
  }
}

pub Block is FromText {
  fn read(text: Str) -> Block? {
    read_block(text) catch _ { return none }
  }
}

pub fn read_address(text: Str) -> Address fails Typo {
  address = read_dotted(text)
  if reserved_blocks.any(block => block.holds(address)) { fail Typo.reserved }
  address
}

// Reads an address, a range or a subnet.
pub fn read_block(text: Str) -> Block fails Typo {
  block = if text.cut('/') is (start, some(bits)) {
    read_subnet(start, bits)
  } else {
    read_range(text)
  }

  if reserved_blocks.any(other => block.overlaps(other)) { fail Typo.reserved }
  block
}

fn read_range(text: Str) -> Block fails Typo {
  (start, end) = text.cut('-')
  (first, last) = (read_dotted(start), read_dotted(end else start))
  if last < first { fail Typo.backward }
  Block { first, last, prefix: none }
}

fn read_subnet(start: Str, bits: Str) -> Block fails Typo {
  given = read_dotted(start)
  prefix = bits.trim().parse_digits(10) else fail Typo.bad_prefix
  if prefix > 32 or has_leading_zero(bits.trim()) { fail Typo.bad_prefix }
  host_bits = u32((1 << (32 - prefix)) - 1)
  subnet = Block { first: given & ~host_bits, last: given | host_bits, prefix }
  if subnet.first != given { fail Typo.not_first(subnet) }
  subnet
}

fn read_dotted(text: Str) -> Address fails Typo {
  if addr.parse(text.trim()) is some(:v4(address)) { return address }
  if text.trim().split('.').any(has_leading_zero) { fail Typo.leading_zeros }
  fail Typo.not_an_address
}

fn has_leading_zero(digits: Str) -> Bool {
  digits.size > 1 and digits[0] == '0' and digits[1].is_digit()
}
