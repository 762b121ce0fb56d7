fn ends(text: Str) -> (Text, Text) {
  block = read_block(text) catch _ { panic("it was refused") }
  (dotted(block.first), dotted(block.last))
}

test "an address, a range and a subnet each run from their first address to their last" {
  expect read_address(" 10.0.20.5 ") == 10 * 256 * 256 * 256 + 20 * 256 + 5
  expect ends("10.0.20.5") == ("10.0.20.5", "10.0.20.5")
  expect ends("10.0.9.0 - 10.0.11.254") == ("10.0.9.0", "10.0.11.254")
  expect ends("10.0.8.0/22") == ("10.0.8.0", "10.0.11.255")
  expect ends("8.0.0.0/6") == ("8.0.0.0", "11.255.255.255")
  expect ends("203.0.113.7/32") == ("203.0.113.7", "203.0.113.7")
}

test "a block is written as she wrote it, without spaces" {
  for text in ["10.0.20.5", "10.0.20.0-10.0.20.255", "10.0.20.0/24", "1.2.3.4/32"] {
    expect "{read_block(" {text} ")}" == text
  }

  expect "{read_block("10.0.20.5-10.0.20.5")}" == "10.0.20.5"
}

test "a typo is refused for its own reason" {
  for text in [
    "", "10.0.20", "10.0.20.5.1", "10.0.20.256", "10.0.20.+5", "10.0.20.5-9", "10.0.20.5-", "::1",
    "::ffff:10.0.0.1", "0x0a.0.0.1", "１.1.1.1", "1.1.1.1-1.1.1.2-1.1.1.3",
  ] {
    expect read_block(text) fails Typo.not_an_address
  }

  for text in ["10.0.20.07", "010.0.20.0/24", "10.0.20.1-10.00.20.2"] {
    expect read_block(text) fails Typo.leading_zeros
  }

  for bits in ["", "33", "08", "-8", "+8", "8/8", "255.0.0.0", "9".repeat(30)] {
    expect read_block("10.0.0.0/{bits}") fails Typo.bad_prefix
  }

  expect read_block("10.0.50.1/24") fails Typo.not_first(Block {
    first: 0x0a00_3200,
    prefix: some(24),
    ..,
  })

  expect read_block("10.0.20.9-10.0.20.7") fails Typo.backward
  expect read_address("10.0.20.0/24") fails Typo.not_an_address
}

test "each reserved and private block is just as wide as the rules say" {
  for first in 0..=255 {
    for second in [0, 15, 16, 31, 32, 167, 168, 169, 253, 254, 255] {
      for text in ["{first}.{second}.0.0", "{first}.{second}.255.255"] {
        if first is 0 | 127 | 224..=255 or (first, second) == (169, 254) {
          expect read_address(text) fails Typo.reserved
          expect read_block(text) fails Typo.reserved
        } else {
          expect is_private(read_address(text))
            == (first == 10
              or (first == 172 and 16 <= second <= 31)
              or (first, second) == (192, 168))
        }
      }
    }
  }
}

test "a block is refused if anything between its ends is reserved" {
  for text in [
    "126.0.0.1-128.0.0.1", "169.253.0.0-169.255.0.0", "168.0.0.0/7", "192.0.0.0/2", "0.0.0.0/0",
  ] {
    expect read_block(text) fails Typo.reserved
  }
}

test "whatever is read, reads back from how it's written" (start: u32, end: u32, bits: u8) {
  for text in ["{dotted(start)}-{dotted(end)}", "{dotted(start & 0xffff_0000)}/{bits % 40}"] {
    block = read_block(text) catch _ { continue }
    expect read_block("{block}") == block
  }
}
