// Check-ins that arrive after one with a higher counter.
import tasks
import server/scenarios { kill, start, wait }
import ./helpers/fleet { Agent, arrive, enrolled, parts }
import ./helpers/server { with_server }
import ./helpers/technician {
  candidates, counters, described, history, listed, machines, merge, settle, shown_machine,
  technician,
}

with scenarios

fn enrolled_as_old() -> Agent { enrolled("a", parts("S / D / n1"), "old") }

test "a check-in that was overtaken stays with its record" {
  with_server(reinstall_time: 0s, () => {
    a = enrolled_as_old()
    for counter in [1, 3] { _ = arrive(a, counter) }
    expect arrive(a, 2) == "keep late a"
    expect machines() == ["a"] and listed("/cases", "id") == []
    records = technician().get("/machines/a/records")
    expect records.int_at("items.size") == 1 and records.int_at("items.0.counter") == 3
    expect counters("a") == [2, 3, 1, 0]
    expect arrive(a, 4) == "keep unchanged a"
  })
}

test "a late check-in is in the history and the sightings, and leaves what its machine shows" {
  with_server(reinstall_time: 0s, () => {
    a = enrolled_as_old()
    repaired = Agent { ..a, hostname: "new", hardware: parts("S / D2 / n2") }
    expect arrive(repaired, 2) == "keep repaired a"
    wait(1m)
    expect arrive(Agent { ..a, hardware: parts("S / D / n3") }, 1) == "keep late a"
    expect shown_machine("a") == "new: s / d2 / n2"

    page = technician().get("/machines/a/check-ins")
    expect described(page.json_at("items.0")) == "unnamed: s / d / n3"
    expect page.text_at("items.0.finding") == "late"
    expect page.text_at("items.0.at") == technician().get("/machines/a").text_at("last_seen")
    expect listed("/sightings?kind=address&value=n3", "record") == ["a"]
  })
}

test "a check-in may be ten behind, and not eleven" {
  with_server(reinstall_time: 0s, () => {
    a = enrolled_as_old()
    _ = arrive(a, 12)
    expect arrive(a, 2) == "keep late a" and arrive(a, 1) == "replace doubtful as a copy"
    expect listed("/cases", "id").map(case => candidates(case)) == [[`a 120 ["copied"]`]]
  })
}

test "a check-in from different hardware isn't late" {
  with_server(reinstall_time: 0s, () => {
    a = enrolled_as_old()
    _ = arrive(a, 3)
    expect arrive(Agent { ..a, hardware: parts("S9 / D9 / n9") }, 2) == "replace cloned as a copy"
    expect machines().size == 2 and listed("/cases", "id") == []

    // The clone hasn't used up the original's counter.
    expect arrive(a, 2) == "keep late a"
  })
}

test "late check-ins come in any order, and one that's retried after a restart is filed once" {
  with_server(reinstall_time: 0s, () => {
    a = enrolled_as_old()
    _ = arrive(a, 5)
    answers = [3, 1, 4, 2].map(counter => Agent { ..a, counter }.send("n{counter}"))
    expect answers.all(one => one.text_at("action") == "keep" and one.text_at("finding") == "late")
    kill()
    start([])
    expect Agent { ..a, counter: 3 }.send("n3").body == answers[0].body and history("a").size == 6
  })
}

test "a late check-in is told its machine, and questions the resumes since its record's last" {
  with_server(reinstall_time: 0s, () => {
    a = enrolled_as_old()
    _ = arrive(a, 2)
    b = enrolled("b", a.hardware)
    expect b.machine == "a" and arrive(b, 2) == "keep unchanged a"
    expect arrive(Agent { ..b, machine: "b" }, 1) == "resume late a"
      and listed("/cases", "id") == []

    expect arrive(a, 1) == "keep late a" and listed("/cases", "id") == ["b"]
    expect technician().get("/cases/b").text_at("overlaps") == "a"
    expect settle("b", none).status() == 200 and machines() == ["a", "b"]
    expect history("a").size == 3 and history("b").size == 3
  })
}

test "a clone can't pass for late by reusing a counter, whether or not that came late itself" {
  with_server(reinstall_time: 0s, () => {
    a = enrolled_as_old()
    for counter in [1, 4, 6, 5, 2] { _ = arrive(a, counter) }
    expect arrive(a, each(1, 2, 4, 5, 6)) == "replace doubtful as a copy"
    expect arrive(a, 3) == "keep late a" and counters("a") == [3, 2, 5, 6, 4, 1, 0]
  })
}

test "a copy's record has used the counter that made it, and an enrollment is never late" {
  with_server(reinstall_time: 0s, () => {
    var clone = Agent { ..enrolled_as_old(), counter: 2, hardware: parts("S9 / D9 / n9") }
    expect clone.check_in() == "replace cloned" and clone.check_in() == "keep unchanged"
    expect arrive(clone, each(0, 3)) == "replace doubtful as a copy"
  })
}

test "a late check-in doesn't bring back what a new mainboard replaced" {
  with_server(reinstall_time: 0s, () => {
    a = enrolled_as_old()
    _ = (arrive(a, 2), enrolled("b", parts("S2 / D / n1"), "new"))
    expect settle("b", "a").status() == 200
    wait(1m)
    expect arrive(a, 1) == "keep late a" and shown_machine("a") == "new: s2 / d / n1"
    kill()
    start([])
    expect shown_machine("a") == "new: s2 / d / n1"
    expect technician().get("/machines/a").text_at("last_seen")
      == technician().get("/machines/a/check-ins").text_at("items.0.at")
    expect enrolled("c", parts("S2 / D / n1")).told == "resume reinstalled a"
  })
}

test "a late check-in doesn't bring back a replaced disk, but one that's in order does" {
  with_server(reinstall_time: 0s, () => {
    a = enrolled_as_old()
    _ = arrive(a, 2)
    expect enrolled("b", parts("S / D2 / n1"), "new").machine == "a"
    expect arrive(Agent { ..a, hostname: "older" }, 1) == "keep late a"
    expect shown_machine("a") == "new: s / d2 / n1"
    expect listed("/cases", "id") == ["b"] and settle("b", "a").status() == 200
    expect enrolled("c", parts("S / D2 / n2")).told == "resume reinstalled a"
    expect arrive(a, 3) == "keep unchanged a" and shown_machine("a") == "old: s / d / n1"
  })
}

test "late check-ins don't count in what a later merge shows, but do keep a machine active" {
  with_server(() => {
    a = enrolled_as_old()
    _ = (arrive(a, 3), enrolled("b", parts("S2 / D2 / n2"), "new"))
    wait(1h)
    _ = (arrive(a, 1), arrive(a, 2), merge("b", "a"))
    expect shown_machine("a") == "new: s2 / d2 / n2"
    _ = enrolled("c", parts("S2 / D2 / n2"))
    expect candidates("c") == [`a 120 ["still_active"]`]
  })
}

test "check-ins that race all stay with their record, but for one of two with the same counter" {
  with_server(reinstall_time: 0s, () => {
    a = enrolled_as_old()
    senders = [1, 1, 2].map(counter => Agent { ..a, counter })
    answers = simulate(only: [], () => tasks.map_index(3, i => senders[i].send("n{i}")))
    expect answers.count(answer => answer.text_at("action") == "keep") == 2
    expect counters("a").sorted() == [0, 1, 2] and machines().size == 2
  })
}

test "whatever fails, a late check-in that's retried is filed once" {
  with_server(reinstall_time: 0s, () => {
    late = Agent { ..enrolled_as_old(), counter: 1 }
    _ = arrive(late, 2)
    _ = simulate(() => late.send("n"))
    expect late.send("n").text_at("finding") == "late"
    expect machines() == ["a"] and counters("a") == [1, 2, 0]
  })
}

test "a clone passes as late in the original's gap, and the original is then taken for the copy" {
  with_server(reinstall_time: 0s, () => {
    var original = enrolled("a", parts("S / D / n"))
    _ = arrive(original, 2)
    expect arrive(Agent { ..original, hardware: parts("S / D / n2") }, 1) == "keep late a"
    expect original.check_in() == "replace doubtful" and original.counter == 1
    expect candidates(original.record) == [`a 120 ["copied"]`]
  })
}
