// Which machine a newcomer resumes, if any.
import server/scenarios { wait }
import /src/clues { Hardware }
import ./helpers/fleet { Agent, enrolled, laptop, parts }
import ./helpers/server { with_server }
import ./helpers/technician { candidates, history, listed, machines, settle, technician, undo }

with scenarios

test "a reinstalled or repaired machine resumes its identity, however often" {
  with_server(() => {
    expect enrolled("a", laptop("a")).told == "keep new a"
    for i in 0..4 {
      wait(1h)
      expect enrolled("again-{i}", laptop("a")).told == "resume reinstalled a"
    }

    wait(1h)
    expect enrolled("fixed", Hardware { ..laptop("a"), disks: ["new"] }).told == "resume repaired a"
    expect machines() == ["a"] and history("a").size == 6
    expect listed("/merges", "into").all(into => into == "a")
    expect technician().get("/merges").text_at("items.0.evidence.0.value") == "serial-a"
  })
}

test "a laptop that's reimaged with another's identity resumes its own" {
  with_server(() => {
    (golden, _) = (enrolled("golden", laptop("golden")), enrolled("a", laptop("a")))
    wait(1h)
    var reimaged = Agent { ..golden, hardware: laptop("a") }
    expect reimaged.check_in() == "resume reinstalled" and reimaged.machine == "a"
    expect history("golden").size == 1
  })
}

test "laptops that share a dock stay apart, even if it's all that they report" {
  with_server(reinstall_time: 0s, () => {
    has_other_clues = each(true, false)
    for i in 0..5 {
      own = if has_other_clues { laptop("{i}") } else { Hardware {} }
      expect enrolled("{i}", Hardware { ..own, addresses: ["dock", "dock-2"] }).told
        == "keep new {i}"
    }
  })
}

test "a clue stops counting once other machines report it at their check-ins" {
  with_server(() => {
    docked = Hardware { ..laptop("a"), addresses: ["dock"] }
    _ = enrolled("a", docked)
    sharers = each(0, 1, 2)
    for i in 0..sharers {
      var other = enrolled("{i}", laptop("{i}"))
      other.hardware.addresses.push("dock")
      _ = other.check_in()
    }

    wait(1h)
    outcome = enrolled("b", Hardware { ..docked, disks: ["new"] }).told
    expect outcome == if sharers == 0 { "resume repaired a" } else { "keep doubtful b" }
  })
}

test "machines with one bogus serial number stay apart, and it's soon ignored" {
  with_server(reinstall_time: 0s, () => {
    for i, finding in ["new", "doubtful", "new", "new"] {
      expect enrolled("{i}", Hardware { ..laptop("{i}"), serials: ["oem"] }).told
        == "keep {finding} {i}"
    }

    expect enrolled("x", Hardware { ..laptop("2"), serials: ["oem"] }).told
      == "resume reinstalled 2"
  })
}

test "a machine that has only just checked in can't have been reinstalled" {
  with_server(() => {
    _ = enrolled("a", laptop("a"))
    pause = each(4m, 6m)
    wait(pause)
    twin = enrolled("b", laptop("a"))
    expect twin.told == if pause < 5m { "keep doubtful b" } else { "resume reinstalled a" }
  })
}

test "an exact clone, or a machine with another serial number, isn't merged" {
  with_server(() => {
    var original = enrolled("a", laptop("a"))
    var clone = copy original
    _ = original.check_in()
    wait(1h)
    if each(true, false) {
      expect clone.check_in() == "replace doubtful"
    } else {
      expect enrolled("b", Hardware { ..laptop("a"), serials: ["other"] }).told == "keep doubtful b"
    }

    expect machines().size == 2
  })
}

test "undoing a mistaken resume takes the later reinstalls of that hardware with it" {
  with_server(reinstall_time: 0s, () => {
    other = Hardware { ..laptop("a"), disks: ["other"] }
    _ = (enrolled("a", laptop("a")), enrolled("b", other), enrolled("c", other))
    _ = undo(technician().get("/machines/a/records").text_at("items.1.merge"))
    expect listed("/machines/a/records", "id") == ["a"]
    expect listed("/machines/b/records", "id") == ["b", "c"]
  })
}

test "a PC that also reports its chassis resumes once its new mainboard is ruled the same" {
  with_server(reinstall_time: 0s, () => {
    _ = (enrolled("a", parts("C, B1 / D / n")), enrolled("b", parts("C, B2 / D / n")))
    expect settle("b", "a").status() == 200
    for record in ["c", "d"] {
      expect enrolled(record, parts("C, B2 / D / n")).told == "resume reinstalled a"
    }

    expect listed("/merges", "into") == ["b", "b", "a"]
    expect enrolled("e", parts("C, B3 / D / n")).told == "keep doubtful e"
    expect candidates("e") == [`a 120 ["other_serial"]`]
    expect technician().get("/cases/e").text_at("candidates.0.record") == "a"
  })
}
