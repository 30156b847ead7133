// Newcomers with exactly the hardware of a known record.
import server/scenarios { move_clock, start, wait }
import ./helpers/fleet { enrolled, parts }
import ./helpers/server { with_server }
import ./helpers/technician { candidates, listed, machines, merge, settle, technician }

with scenarios

test "a laptop that's imaged again and again gets a case each time, and resumes once they're settled" {
  with_server(reinstall_time: 1h, () => {
    hardware = parts("S / D / wifi")
    for record in ["a", "b", "c", "d", "e"] {
      finding = if record == "a" { "new" } else { "doubtful" }
      expect enrolled(record, hardware).told == "keep {finding} {record}"
    }

    expect candidates("b") == [`a 120 ["still_active"]`]
    expect candidates("c") == [`a 60 ["still_active"]`, `b 60 ["still_active"]`]
    for case in ["d", "e"] {
      expect candidates(case) == [`a 0 ["still_active"]`]
      expect technician().get("/cases/{case}").json_at("candidates.0.evidence") == "[]"
    }

    expect machines().size == 5 and listed("/cases", "id").size == 4
    expect listed("/merges", "id") == []

    for case in ["b", "c", "d", "e"] { expect settle(case, "a").status() == 200 }
    expect machines() == ["a"]
    start(["REINSTALL_TIME=0s"])
    expect enrolled("f", hardware).told == "resume reinstalled a"
  })
}

test "a virtual machine gets a case each time that it's reverted to a snapshot" {
  with_server(reinstall_time: 0s, () => {
    snapshot = enrolled("vm", parts("S / D / nic"))
    for night in 0..=9 {
      var vm = copy snapshot
      expect vm.check_in() == if night == 0 { "keep unchanged" } else { "replace doubtful" }
      if night > 2 { expect candidates(vm.record) == [`vm 0 ["copied"]`] }
    }

    expect machines().size == 10 and listed("/cases", "id").size == 9
  })
}

test "shared clues get no case if the hardware differs at all, or is of one kind" {
  with_server(reinstall_time: 1h, () => {
    for record in ["a", "b", "c"] { _ = enrolled(record, parts("S / D / wifi")) }
    expect enrolled("d", parts(each("S / D / wifi, dock", "S / D / "))).told == "keep new d"
    for i in 0..4 {
      expect enrolled("{i}", parts(" / / hub")).told == "keep new {i}"
    }

    expect listed("/cases", "id") == ["b", "c"]
  })
}

test "a duplicate's candidate is the record that was made first, whatever its id or the clock says" {
  hardware = parts(each("S / D / ", "S / / nic", " / D / nic"))
  with_server(() => {
    var first = enrolled("z", hardware)
    move_clock(each(0s, -1h))
    for record in ["y", "x"] { _ = enrolled(record, hardware) }
    _ = first.check_in()
    wait(1h)
    expect enrolled("w", hardware).told == "keep doubtful w" and candidates("w") == ["z 0 []"]
  })
}

test "a duplicate's candidate shows that hardware now, though it may be merged, and keeps its score" {
  with_server(() => {
    var a = enrolled("a", parts("S / D / wifi"))
    _ = (enrolled("b", a.hardware), enrolled("c", parts("S / D / other")), merge("b", "c"))
    _ = enrolled("d", parts("S / D / another"))
    a.hardware.addresses = ["dock"]
    _ = a.check_in()
    wait(1h)
    expect enrolled("e", parts("S / D / wifi")).told == "keep doubtful e"
    expect candidates("e") == [`c 15 ["other_address"]`]
    expect technician().get("/cases/e").text_at("candidates.0.record") == "b"
  })
}

test "a record isn't matched again when it later reports a known machine's hardware" {
  with_server(reinstall_time: 0s, () => {
    a = enrolled("a", parts("S / D / n"))
    var b = enrolled("b", parts(" / / n"))
    expect b.told == "keep new b"
    b.hardware = a.hardware
    expect b.check_in() == "keep unchanged"
    expect machines() == ["a", "b"] and listed("/cases", "id") == []
  })
}
