// What an agent reports about its hardware, and how two such reports compare.
import json { Json }

pub type Kind = serial | disk | address

pub data Clue { kind: Kind, value: Text }

pub type Reported = Text where it.size <= 256, "must be at most 256 bytes"
type ReportedList = List<Reported> where it.size <= 64, "must have at most 64 clues"

// The clues as an agent spelled them.
pub data RawHardware is Json {
  serials: ReportedList = [],
  disks: ReportedList = [],
  addresses: ReportedList = [],
}

// The clues in their standard spelling, sorted, with no repeats and no placeholders.
pub data Hardware is Json {
  serials: List<Text> = [],
  disks: List<Text> = [],
  addresses: List<Text> = [],
}

pub spec fn has_clue(hardware: Hardware, kind: Kind, value: Text) -> Bool {
  match kind {
    :serial => hardware.serials.has(value)
    :disk => hardware.disks.has(value)
    :address => hardware.addresses.has(value)
  }
}

pub fn Hardware.clues(self) -> List<Clue> {
  claim every clue: Clue { result.has(clue) == has_clue(self, clue.kind, clue.value) }

  @serials.map(value => Clue { kind: :serial, value })
    + @disks.map(value => Clue { kind: :disk, value })
    + @addresses.map(value => Clue { kind: :address, value })
}

pub fn Hardware.has_several_kinds(self) -> Bool {
  [@serials.size, @disks.size, @addresses.size].count(size => size > 0) >= 2
}

// Retries are recognized by what this returns. So before you change that, keep a copy of today's
// cleaning in src/earlier, as frozen_spelling.stet does for an older one.
pub fn RawHardware.cleaned(self) -> Hardware {
  Hardware {
    serials: cleaned_values(:serial, @serials),
    disks: cleaned_values(:disk, @disks),
    addresses: cleaned_values(:address, @addresses),
  }
}

fn cleaned_values(kind: Kind, reported: [Reported]) -> List<Text> {
  var values = reported.filter_map(value => cleaned_value(kind, value))
  values.sort()
  values.dedup()
  values
}

// Returns a clue in its standard spelling, or none if it's blank or a placeholder.
pub fn cleaned_value(kind: Kind, reported: Str) -> Text? {
  value = standard_spelling(kind, reported)
  if placeholders.has(value) or is_unset(bare_id(value)) { none } else { value }
}

// Operating systems differ in the case of a clue, and in how they punctuate a MAC address.
pub fn standard_spelling(kind: Kind, reported: Str) -> Text {
  value = reported.trim().lower_ascii()
  if kind == :address and mac_address(value) is some(mac) { mac } else { value }
}

// The places of the punctuation matter, since an IP address may have twelve digits too.
const mac_layouts: List<Text> = ["00:00:00:00:00:00", "0000:0000:0000", "000000:000000"].flat_map(
  layout => [":", "-", ".", " ", ""].map(between => layout.replace(":", between))
)

fn mac_address(text: Str) -> Text? {
  shape = text.bytes.map(c => if c.to_digit(16) is none { c } else { '0' })
  if not mac_layouts.any(layout => shape == layout.bytes) { return none }
  digits = text.replace(":", "").replace("-", "").replace(".", "").replace(" ", "")
  List.filled_by(6, pair => "{digits[pair * 2..pair * 2 + 2]}").join(":")
}

// What firmware reports when its maker left a field unset. One that's missing here stops counting
// as soon as it's seen to be shared.
const placeholders: List<Text> = [
  "03000200-0400-0500-0006-000700080009",
  "0123456789",
  "123456789",
  "base board serial number",
  "chassis serial number",
  "default string",
  "n/a",
  "none",
  "not applicable",
  "not available",
  "not specified",
  "system serial number",
  "to be filled by o.e.m.",
  "unknown",
]

const zeros = ascii_set("0 :.-_")
const ones = ascii_set("f :.-_")

fn is_unset(id: Str) -> Bool {
  id.bytes.all(c => zeros.has(c)) or id.bytes.all(c => ones.has(c))
}

// Returns an id without the braces and the prefix that some tools print it with.
fn bare_id(value: Str) -> Str {
  id = value.strip_prefix("\{")?.strip_suffix("}") else value
  id.strip_prefix("0x") else id.strip_prefix("eui.") else id.strip_prefix("naa.") else id
}

// An empty hostname is as if there were none, whether it's in a report or in a saved record.
pub fn known_hostname(hostname: Text?) -> Text? {
  if hostname == "" { none } else { hostname }
}

// A report that has no clue of some kind, as when the agent couldn't read it, doesn't erase the
// last ones that were known.
pub fn Hardware.updated_by(self, reported: Hardware) -> Hardware {
  Hardware {
    serials: if reported.serials.is_empty() { @serials } else { reported.serials },
    disks: if reported.disks.is_empty() { @disks } else { reported.disks },
    addresses: if reported.addresses.is_empty() { @addresses } else { reported.addresses },
  }
}

// A clue was replaced if one has gone and another has come. Just adding or removing one isn't that.
fn has_replacement(known: [Text], reported: [Text]) -> Bool {
  if known == reported { return false }  // the usual case, which this makes quicker
  known.any(value => not reported.has(value)) and reported.any(value => not known.has(value))
}

pub fn Hardware.has_other_serial(self, reported: Hardware) -> Bool {
  has_replacement(@serials, reported.serials)
}

pub fn Hardware.has_other_disk(self, reported: Hardware) -> Bool {
  has_replacement(@disks, reported.disks)
}

pub fn Hardware.has_other_address(self, reported: Hardware) -> Bool {
  has_replacement(@addresses, reported.addresses)
}
