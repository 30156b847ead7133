// FROZEN. This is how earlier builds cleaned a report's clues before they saved it. If what it
// returns ever changes, retries of those reports will look like copies. So it repeats parts of
// src/clues.stet on purpose, and must not call them.
import /src/clues { Hardware, Kind, RawHardware }

pub fn cleaned(raw: RawHardware) -> Hardware {
  Hardware {
    serials: cleaned_values(:serial, raw.serials),
    disks: cleaned_values(:disk, raw.disks),
    addresses: cleaned_values(:address, raw.addresses),
  }
}

fn cleaned_values(kind: Kind, reported: [clues.Reported]) -> List<Text> {
  var values = reported.filter_map(value => cleaned_value(kind, value))
  values.sort()
  values.dedup()
  values
}

fn cleaned_value(kind: Kind, reported: Str) -> Text? {
  plain = reported.trim().lower_ascii()
  value = if kind == :address and mac_address(plain) is some(mac) { mac } else { plain }
  if is_placeholder(value) { none } else { value }
}

const mac_layouts: List<Text> = [
  "00:00:00:00:00:00", "00-00-00-00-00-00", "0000.0000.0000", "000000000000",
]

fn mac_address(text: Str) -> Text? {
  shape = text.bytes.map(c => if c.to_digit(16) is none { c } else { '0' })
  if not mac_layouts.any(layout => shape == layout.bytes) { return none }
  digits = text.replace(":", "").replace("-", "").replace(".", "")
  List.filled_by(6, pair => "{digits[pair * 2..pair * 2 + 2]}").join(":")
}

const placeholders: List<Text> = [
  "03000200-0400-0500-0006-000700080009",
  "0123456789",
  "123456789",
  "base board serial number",
  "chassis serial number",
  "default string",
  "n/a",
  "none",
  "not applicable",
  "not available",
  "not specified",
  "system serial number",
  "to be filled by o.e.m.",
  "unknown",
]

const zeros = ascii_set("0 :.-_")
const ones = ascii_set("f :.-_")

fn is_placeholder(value: Text) -> Bool {
  placeholders.has(value) or value.bytes.all(c => zeros.has(c)) or value.bytes.all(c => ones.has(c))
}
