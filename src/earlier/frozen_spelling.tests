// These are what earlier builds saved, so a failure here is never a reason to change a test.

test cleaned_value {
  :serial, " Ab1 "              => some("ab1")
  :serial, "AABBCC001122"       => some("aabbcc001122")
  :address, "AA:BB:CC:00:11:22" => some("aa:bb:cc:00:11:22")
  :address, "aa-bb-cc-00-11-22" => some("aa:bb:cc:00:11:22")
  :address, "aabb.cc00.1122"    => some("aa:bb:cc:00:11:22")
  :address, "aabbcc001122"      => some("aa:bb:cc:00:11:22")
  :address, "AABBCC-001122"     => some("aabbcc-001122")
  :address, "aa bb cc 00 11 22" => some("aa bb cc 00 11 22")
  :disk, "0x0000"               => some("0x0000")
  :disk, "EUI.FFFF"             => some("eui.ffff")
  :disk, `{0000}`               => some(`{0000}`)
  :disk, "00:00 0.0-0_0"        => none
  :disk, "FF:FF F.F-F_F"        => none
  :disk, " "                    => none
  :serial, "Default String"     => none
}

test "no placeholder is added, changed or removed" {
  expect placeholders.join("|")
    == "03000200-0400-0500-0006-000700080009|0123456789|123456789|base board serial number|"
      + "chassis serial number|default string|n/a|none|not applicable|not available|not specified|"
      + "system serial number|to be filled by o.e.m.|unknown"
}

test "clues are sorted, and repeats are dropped" {
  expect cleaned(RawHardware { disks: ["B", "none", "a", "b"] }) == Hardware { disks: ["a", "b"] }
}
