test "a MAC address is the same however it's spelled" {
  spelling = each("AA:BB:CC:00:11:22", "aa-bb-cc-00-11-22", "aabb.cc00.1122", " AABBCC001122\n")
  expect standard_spelling(:address, spelling) == "aa:bb:cc:00:11:22"
}

test "other clues keep their punctuation" {
  expect standard_spelling(:address, "192.168.100.100") == "192.168.100.100"
  expect standard_spelling(:address, "FE80::1") == "fe80::1"
  expect standard_spelling(:serial, " AABBCC001122 ") == "aabbcc001122"
}

// Every way to write this many groups, each with the first few of these digits.
fn groupings(count: Size, digits: Str) -> List<List<Text>> {
  if count == 0 { return [[]] }
  groupings(count - 1, digits).flat_map(rest => {
    List.filled_by(digits.size, end => rest + ["{digits[..end + 1]}"])
  })
}

test "an IP address keeps its spelling, however its digits are grouped" {
  for groups in groupings(4, "123") {
    expect standard_spelling(:address, groups.join(".")) == groups.join(".")
  }

  for count in 0..=7 {
    for groups in groupings(count, "fd12") {
      for gap in 0..=count {
        address = "{groups[..gap].join(":")}::{groups[gap..].join(":")}"
        expect standard_spelling(:address, address) == address
      }
    }
  }
}

test "a standard spelling is its own standard spelling" (kind: Kind, text: Text) {
  once = standard_spelling(kind, text)
  expect standard_spelling(kind, once) == once
}

test "placeholders and repeats are dropped" {
  raw = RawHardware {
    serials: [
      "To Be Filled By O.E.M.",
      "S2",
      "",
      "s1",
      "s2",
      "00000000-0000-0000-0000-000000000000",
    ],
    disks: ["  ", "None"],
    addresses: ["00-00-00-00-00-00", "FF:FF:FF:FF:FF:FF", "00:00:00:00:00:0f"],
  }

  expect raw.cleaned() == Hardware { serials: ["s1", "s2"], addresses: ["00:00:00:00:00:0f"] }
}

// Writes digits in groups of this size.
fn in_groups(digits: Str, size: Int, between: Str) -> Text {
  count = digits.size.ceil_div(size)
  List.filled_by(count, i => "{digits[i * size..].first_bytes(size)}").join(between)
}

type Prefix = bare | hex | eui | naa
type Gap = joined | colon | dash | dot | space

table gap_text(gap: Gap) -> Str {
  :joined => ""
  :colon  => ":"
  :dash   => "-"
  :dot    => "."
  :space  => " "
}

type GroupSize = Int where 1 <= it <= 12

// How a tool may print a hardware id.
data Notation { prefix: Prefix, group: GroupSize, gap: Gap, has_braces: Bool, is_upper: Bool }

fn Notation.write(self, digits: Str) -> Text {
  prefix = match @prefix {
    :bare => ""
    :hex => "0x"
    :eui => "eui."
    :naa => "naa."
  }

  id = prefix + in_groups(digits, @group, gap_text(@gap))
  cased = if @is_upper { id.upper_ascii() } else { id }
  if @has_braces { " \{{cased}} " } else { " {cased} " }
}

type DigitCount = Int where 0 <= it <= 20

test "an id is dropped just if its digits are all 0 or all f, however it's written" (
  kind: Kind,
  notation: Notation,
  ahead: DigitCount,
  behind: DigitCount,
) {
  (filler, middle) = (each("0", "f"), each("0", "f", "1", "e"))
  digits = filler.repeat(ahead + 1) + middle + filler.repeat(behind)
  expect (cleaned_value(kind, notation.write(digits)) is none) == (middle == filler)
}

test "twelve hexadecimal digits are one MAC address just if they're whole, or in twos, fours or sixes" (
  octets: [u8; 6],
  is_upper: Bool,
) {
  set_time_limit(120s)
  pairs = octets.map(octet => Int(octet).hex(2))
  for size in 1..=12 {
    for gap in Gap.all {
      written = in_groups(pairs.join(""), size, gap_text(gap))
      expected = if gap == :joined or size is 2 | 4 | 6 | 12 { pairs.join(":") } else { written }
      sent = if is_upper { written.upper_ascii() } else { written }
      expect standard_spelling(:address, sent) == expected
      for kind in [Kind.serial, :disk] { expect standard_spelling(kind, sent) == written }
    }
  }
}

test "an address that's nearly a MAC address keeps its spelling" {
  (size, gap) = (each(2, 4, 6), gap_text(each(Gap.colon, :dash, :dot, :space)))
  mac = in_groups("3c22fb104e01", size, gap)
  nearly = each(
    in_groups(each("3c22fb104e", "3c22fb104e0g", "3c22fb104e0102"), size, gap),
    in_groups("3c22fb104e01", size, each("_", gap.repeat(2))),
    "3c22{gap}fb10{if gap == ":" { "-" } else { ":" }}4e01",
    "3c{gap}22fb{gap}104e01",
    "{mac}:",
    "0x{mac}",
  )

  expect standard_spelling(:address, nearly) == nearly
}

test "a kind that isn't reported keeps its last known clues" {
  known = Hardware { serials: ["s"], disks: ["d"], addresses: ["a"] }
  expect known.updated_by(Hardware {}) == known
  expect known.updated_by(Hardware { disks: ["e"] }) == Hardware { ..known, disks: ["e"] }
}
