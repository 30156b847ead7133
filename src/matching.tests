test "a new serial number is different hardware, and a new disk is a repair" {
  known = Hardware { serials: ["board", "case"], disks: ["d"], addresses: ["a"] }
  expect compare(State {}, known, Hardware { ..known, serials: ["case", "other"] }) == :different
  expect compare(State {}, known, Hardware { ..known, disks: ["e"] }) == :repaired
  expect compare(State {}, known, Hardware { ..known, disks: ["d", "e"] }) == :same
  expect compare(State {}, known, Hardware { ..known, serials: ["case"], addresses: ["b"] })
    == :same
  expect compare(State {}, known, Hardware {}) == :same
}

test "an address can't vouch for a machine whose disks have all changed" {
  known = Hardware { disks: ["d", "e"], addresses: ["dock"] }
  expect compare(State {}, known, Hardware { ..known, disks: ["f"] }) == :different
  expect compare(State {}, known, Hardware { ..known, disks: ["d", "f"] }) == :repaired
}
