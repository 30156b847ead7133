// Different machines that have clues in common, and the objections that keep them apart.
import server/scenarios
import /src/bench { Job }
import ./helpers/fleet { Agent, enrolled, parts }
import ./helpers/server { with_server }
import ./helpers/technician { candidates, listed, machines, merge, settle, technician }

with scenarios

// Enrolls records 1 to 20, each with its number in place of <i>, and expects twenty machines.
fn enroll_twenty(hardware: Str, doubtful: [Int]) {
  for i in 1..=20 {
    finding = if doubtful.has(i) { "doubtful" } else { "new" }
    expect enrolled("{i}", parts(hardware.replace("<i>", "{i}"))).told == "keep {finding} {i}"
  }

  expect machines().size == 20 and listed("/merges", "id") == []
  expect listed("/cases", "id") == doubtful.map(i => "{i}")
}

type Jobs = List<Job> where 2 <= it.size <= 6

test "twenty machines that share a disk and an address stay apart" {
  hardware = each("Default string / D<i>, stick / nic<i>, dock", " / QM00001 / nic<i>, 10.0.2.15")
  with_server(reinstall_time: 0s, () => {
    enroll_twenty(hardware, doubtful: [2])
    expect candidates("2") == [`1 70 ["other_address"]`]
  })
}

test "twenty machines that share a serial number and a dock stay apart" {
  with_server(reinstall_time: 0s, () => {
    enroll_twenty("1234567890 / D<i> / nic<i>, dock", doubtful: [2, 3])
    expect candidates("2") == [`1 80 ["other_address"]`]
    expect candidates("3") == [`1 40 ["other_address"]`, `2 40 ["other_address"]`]
  })
}

test "neighbours that share a clue of every kind stay apart" {
  with_server(reinstall_time: 0s, () => {
    _ = enrolled("a", parts("1234567890 / D1, stick / nic1, dock"))
    expect enrolled("b", parts("1234567890 / D2, stick / nic2, dock")).told == "keep doubtful b"
    expect candidates("b") == [`a 120 ["other_address"]`]
  })
}

test "neighbours whose IPv6 addresses have the same digits stay apart" {
  with_server(reinstall_time: 0s, () => {
    _ = enrolled("a", parts(" / QM00001 / fd00:10:244:1::23"))
    expect enrolled("b", parts(" / QM00001 / fd00:10:244:12::3")).told == "keep doubtful b"
    expect technician().get("/machines/a").text_at("hardware.addresses.0") == "fd00:10:244:1::23"
  })
}

test "a clue that many machines share doesn't make a clone pass for a repair" {
  hardware = each("oem / D<i> / nic<i>", " / D<i>, stick / nic<i>")
  with_server(() => {
    var pcs = List.filled_by(3, i => enrolled("{i}", parts(hardware.replace("<i>", "{i}"))))
    var clone = Agent { ..pcs[2], hardware: parts(hardware.replace("<i>", "9")) }
    expect clone.check_in() == "replace cloned"
    expect pcs[2].check_in() == "keep unchanged"
  })
}

test "a laptop resumes on another dock, or with a new disk and no dock" {
  with_server(reinstall_time: 0s, () => {
    _ = enrolled("a", parts("S / D / wifi, dock1"))
    expect enrolled("b", parts("S / D / wifi, dock2")).told == "resume reinstalled a"
    expect enrolled("c", parts("S / D2 / wifi")).told == "resume repaired a"
  })
}

test "a laptop with a new disk on another dock needs a technician" {
  with_server(reinstall_time: 0s, () => {
    _ = enrolled("a", parts("S / D / wifi, dock1"))
    var b = enrolled("b", parts("S / D2 / wifi, dock2"))
    expect b.told == "keep doubtful b" and candidates("b") == [`a 80 ["other_address"]`]
    expect settle("b", "a").status() == 200
    expect b.check_in() == "resume unchanged" and b.machine == "a"
  })
}

test "just adding or dropping addresses is no objection" {
  with_server(reinstall_time: 0s, () => {
    _ = enrolled("a", parts("S / D / wifi, dock1"))
    added_or_dropped = each("wifi, dock1, dock2", "wifi")
    expect enrolled("b", parts("S / D2 / {added_or_dropped}")).told == "resume repaired a"
  })
}

test "a serial number or a disk that earns no points doesn't excuse another address" {
  (common, expected) = each(
    ("S / D<i> / nic<i>", `a 70 ["other_address"]`),
    ("S<i> / D / nic<i>", `a 80 ["other_address"]`),
  )
  with_server(reinstall_time: 0s, () => {
    _ = enrolled("a", parts("S / D / wifi, dock1"))
    for i in 0..2 { _ = enrolled("{i}", parts(common.replace("<i>", "{i}"))) }
    expect enrolled("b", parts("S / D / wifi, dock2")).told == "keep doubtful b"
    expect candidates("b") == [expected]
  })
}

test "addresses and disks are compared with what the inventory shows, whichever record matches" {
  with_server(reinstall_time: 0s, () => {
    _ = enrolled("a", parts("S / D / wifi, dock1"))
    var b = enrolled("b", parts("S / D2 / wifi"))
    expect b.told == "resume repaired a"
    b.hardware.addresses = ["wifi", "dock2"]
    expect b.check_in() == "keep unchanged"

    if each(true, false) {
      expect enrolled("c", parts("S / D / wifi, dock2")).told == "resume repaired a"
    } else {
      expect enrolled("c", parts("S / D / wifi, dock1")).told == "keep doubtful c"
      expect candidates("c") == [`a 120 ["other_address"]`]
    }
  })
}

test "another serial number is an objection, whether it's the inventory's or the matching record's" {
  (serial, score) = each(("S1", 120), ("S2", 70))
  with_server(reinstall_time: 0s, () => {
    _ = (enrolled("a", parts("S1 / D1 / nic")), enrolled("b", parts("S2 / D2 / ")), merge("b", "a"))
    expect enrolled("c", parts("{serial} / D1 / nic")).told == "keep doubtful c"
    expect candidates("c") == ["a {score} [\"other_serial\"]"]
  })
}

test "a certain clone rules out the record that it copied, and not the rest of its machine" {
  with_server(reinstall_time: 0s, () => {
    _ = enrolled("a", parts("S / D1 / nic"))
    expect enrolled("b", parts("S / D2 / nic")).told == "resume repaired a"
    (disk, outcome) = each(("D2", "replace cloned"), ("D1", "replace doubtful"))
    clone = enrolled("b", parts("S2 / {disk} / nic2"))
    expect clone.told == "{outcome} {clone.record}"
  })
}

test "machines that still look like one come to notice when the older one checks in" {
  (first, second) = each(
    (" / D1, stick / dock", " / D2, stick / dock"),
    (" / D1, stick / dock", " / D2, stick / nic2, dock"),
    ("S / D1, stick / nic1", "S / D2, stick / "),
    ("S / QM00001 / nic1", "S / QM00001 / nic2"),
  )

  with_server(reinstall_time: 0s, () => {
    var older = enrolled("a", parts(first)), newer = enrolled("b", parts(second))
    _ = newer.check_in()
    expect machines() == ["a"] and listed("/cases", "id") == []
    _ = older.check_in()
    expect listed("/cases", "id") == ["b"]
  })
}

test "different PCs are never merged, and one with its own serial number and disk always resumes" (
  jobs: Jobs,
) {
  set_time_limit(5m)
  with_server(() => bench.work_through(jobs))
}
