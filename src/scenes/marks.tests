// Marking a clue as shared, and the cases that this opens.
import tasks
import server/scenarios { kill, start }
import /src/clues { Hardware }
import ./helpers/fleet { Agent, bench_pc, enrolled, laptop, parts }
import ./helpers/server { with_server }
import ./helpers/setups { mark_stick, merged_bench }
import ./helpers/technician {
  candidates, expect_nothing_to_separate, expect_to_wait, lift, listed, machines, mark, merge,
  open_cases, separate, settle, shown_machine, technician, undo,
}

with scenarios

test "a mark is spelled like a reported clue, is made once, and outlasts a restart" {
  with_server(reinstall_time: 0s, () => {
    made = mark(:disk, " STICK ")
    expect made.status() == 201 and made.text_at("kind") == "disk"
    expect made.text_at("value") == "stick" and made.text_at("technician") == "tess"
    expect made.json_at("lifted") == "null" and made.int_at("open_cases") == 0
    expect technician().get("/marks/{made.text_at("id")}").body == made.body

    again = mark(:disk, "stick")
    expect again.status() == 409 and again.text_at("error") == "already_marked"
    expect mark(:serial, "stick").status() == 201
    expect mark(:address, "AA-BB-CC-00-00-01").text_at("value") == "aa:bb:cc:00:00:01"
    for bad in ["To be filled by O.E.M.", ""] { expect mark(:serial, bad).status() == 400 }

    kill()
    start([])
    expect listed("/marks", "kind") == ["address", "serial", "disk"]
    expect mark(:disk, "stick").text_at("error") == "already_marked"
  })
}

test "a mark has a reported clue's limits, and an unknown one gets 404" {
  with_server(() => {
    for bad in ["x".repeat(257), " ", "00-00-00-00-00-00"] {
      expect mark(:address, bad).status() == 400
    }

    expect technician().post("/marks", `{"kind":"hostname","value":"ann"}`).status() == 400
    expect listed("/marks", "id") == [] and mark(:disk, "x".repeat(256)).status() == 201
    expect technician().get("/marks/x").status() == 404 and lift("x").status() == 404
    expect separate("x").status() == 404
  })
}

test "a mark is lifted once, and marking its clue again makes a new one" {
  with_server(() => {
    var ids = List<Text>()
    for _ in 0..4 {
      id = mark(:disk, "stick").text_at("id")
      expect ids.all(earlier => lift(earlier).text_at("error") == "already_lifted")
      lifted = lift(id)
      expect lifted.status() == 200 and lifted.text_at("lifted.technician") == "tess"
      expect lift(id).status() == 409
      ids.push(id)
    }

    expect listed("/marks", "id") == ids.reversed()
  })
}

test "when two technicians mark a clue at once, only one succeeds" {
  with_server(() => {
    replies = simulate(only: [], () => tasks.map_index(2, _ => mark(:disk, "stick")))
    expect replies.map(reply => reply.status()).sorted() == [201, 409]
  })
}

test "a marked stick keeps a bench's PCs apart, and is still shown and found" {
  with_server(reinstall_time: 0s, () => {
    _ = mark(:disk, "stick")
    for i in 1..=5 { expect enrolled("p{i}", bench_pc(i)).told == "keep new p{i}" }
    expect machines().size == 5 and listed("/cases", "id") == []
    expect listed("/sightings?kind=disk&value=stick", "record") == ["p1", "p2", "p3", "p4", "p5"]
    expect shown_machine("p2") == "unnamed:  / d2, stick / dock"
    expect enrolled("q", bench_pc(2)).told == "keep doubtful q" and candidates("q") == ["p2 40 []"]
  })
}

test "a marked clue doesn't make a clone pass for a repair, until it's lifted" {
  with_server(reinstall_time: 0s, () => {
    a = enrolled("a", parts(" / D1, stick / n1"))
    id = mark(:disk, "stick").text_at("id")
    var clone = Agent { ..a, hardware: parts(" / D2, stick / n2") }
    expect clone.check_in() == "replace cloned"

    expect lift(id).status() == 200
    var repaired = Agent { ..a, hardware: parts(" / D3, stick / n1") }
    expect repaired.check_in() == "keep repaired"
  })
}

test "a template's marked clues keep its machines apart, and still count in an exact match" {
  with_server(reinstall_time: 0s, () => {
    _ = (mark(:serial, "T"), mark(:disk, "Q"))
    for i in 1..=3 {
      expect enrolled("v{i}", parts("T / Q / n{i}")).told == "keep new v{i}"
    }

    expect enrolled("w", parts("T / Q / n2")).told == "keep doubtful w"
    expect candidates("w") == ["v2 30 []"]
  })
}

test "a marked clue still counts in telling whether one was replaced, and only for its own kind" {
  with_server(reinstall_time: 0s, () => {
    _ = (enrolled("a", parts("S / D / dock")), mark(:address, "dock"), mark(:serial, "D"))
    expect enrolled("b", parts("S / D2 / other")).told == "keep doubtful b"
    expect candidates("b") == [`a 50 ["other_address"]`]
    expect enrolled("c", parts(" / D / dock")).told == "keep doubtful c"
      and candidates("c") == ["a 40 []"]
  })
}

// ## The cases that a mark opens

test "marking a clue questions each resume that needed it, and moves nothing" {
  with_server(reinstall_time: 0s, () => {
    _ = merged_bench(pcs: 4)
    id = mark_stick(open_cases: 3)
    expect machines() == ["p1"] and listed("/cases", "id") == ["p2", "p3", "p4"]
    for record in ["p2", "p3", "p4"] {
      case = technician().get("/cases/{record}")
      expect case.text_at("mark") == id and case.json_at("overlaps") == "null"
      expect candidates(record) == ["p1 30 []"]
      expect case.json_at("candidates.0.evidence")
        == `[{"kind":"address","value":"dock","machines":1}]`
    }

    expect settle("p2", "p1").status() == 200 and settle("p3", none).status() == 200
    expect machines() == ["p1", "p3"] and open_cases(id) == 1
  })
}

test "marks add up, and a case outlasts them and keeps its machine in question" {
  with_server(reinstall_time: 0s, () => {
    hardware = parts("S / D / dock")
    _ = enrolled("a", hardware)
    expect enrolled("b", hardware).told == "resume reinstalled a"
    of_dock = mark(:address, "dock").text_at("id")
    expect listed("/cases", "id") == []
    of_disk = mark(:disk, "D").text_at("id")
    expect candidates("b") == ["a 50 []"] and (open_cases(of_dock), open_cases(of_disk)) == (0, 1)

    expect lift(of_dock).status() == 200 and lift(of_disk).int_at("open_cases") == 1
    expect listed("/cases", "id") == ["b"] and lift(of_disk).text_at("error") == "already_lifted"
    expect enrolled("c", hardware).told == "keep doubtful c"
    expect candidates("c") == [`a 120 ["in_question"]`]
    expect technician().get("/cases/c").json_at("mark") == "null"

    expect settle("b", "a").status() == 200
    for made in [mark(:serial, "S"), mark(:disk, "D")] {
      expect made.status() == 201 and made.int_at("open_cases") == 0
    }
  })
}

test "a mark's cases are settled in order, and a resume that still has 70 gets none" {
  with_server(reinstall_time: 0s, () => {
    _ = enrolled("a", parts("T / D1 / dock"))
    _ = (enrolled("b", parts("T / D2 / dock")), enrolled("c", parts("T / D2 / dock")))
    _ = enrolled("d", parts("T / D2 / "))
    expect machines() == ["a"] and listed("/merges", "into") == ["b", "b", "a"]
    id = mark(:serial, "T").text_at("id")
    expect listed("/cases", "id") == ["b", "d"]
    expect candidates("b") == ["a 30 []"] and candidates("d") == ["a 40 []"]

    expect_to_wait("d", "a", first: "b")
    expect settle("b", none).status() == 200 and settle("d", "b").status() == 200
    expect_nothing_to_separate(id)
    expect listed("/machines/a/records", "id") == ["a"]
    expect listed("/machines/b/records", "id") == ["b", "c", "d"]
  })
}

test "a record keeps the case that it has, whether a check-in or a mark came first" {
  with_server(reinstall_time: 0s, () => {
    var p1 = enrolled("p1", bench_pc(1))
    _ = (enrolled("p2", bench_pc(2)), p1.check_in(), enrolled("x", laptop("x")))
    overlap = technician().get("/cases/p2").body
    made = mark(:disk, "stick")
    case = technician().get("/cases/p2")
    expect case.body == overlap and case.int_at("candidates.0.score") == 70
    expect case.text_at("overlaps") == "p1" and case.json_at("mark") == "null"
    expect made.int_at("open_cases") == 1
    expect listed("/cases", "id") == ["p2"] and machines() == ["p1", "x"]

    _ = (enrolled("y", laptop("x")), mark(:serial, "serial-x"), mark(:disk, "disk-x"))
    _ = Agent { record: "x", machine: "x", counter: 1, hardware: Hardware {} }.send("n")
    expect technician().get("/cases/y").json_at("overlaps") == "null"
    expect candidates("y") == ["x 30 []"]
  })
}

test "looking back goes by the points that a clue had then" {
  (sharers_before, sharers_after, cases) = each((1, 0, 1), (0, 2, 0))
  with_server(reinstall_time: 0s, () => {
    _ = enrolled("a", parts("S / D / dock"))
    for i in 0..sharers_before { _ = enrolled("{i}", parts(" / / dock")) }
    expect enrolled("b", parts("S / D / dock")).told == "resume reinstalled a"
    for i in 0..sharers_after { _ = enrolled("{i}", parts(" / / dock")) }
    expect mark(:serial, "S").int_at("open_cases") == cases
  })
}

test "a merge that was undone, or made by hand, gets no case" {
  with_server(reinstall_time: 0s, () => {
    _ = merged_bench(pcs: 3)
    for id in listed("/merges", "id") { _ = undo(id) }
    expect merge("p3", "p1").status() == 201
    expect mark(:disk, "stick").status() == 201 and listed("/cases", "id") == []
  })
}

test "an enrollment that races a mark either stays apart or is questioned" {
  with_server(reinstall_time: 0s, () => {
    _ = enrolled("p1", bench_pc(1))
    p2 = Agent { record: "p2", hardware: bench_pc(2) }
    replies = simulate(only: [], () => tasks.map_index(2, i => if i == 0 {
      p2.send("n")
    } else {
      mark(:disk, "stick")
    }))

    is_resumed = replies[0].text_at("action") == "resume"
    expect is_resumed == (replies[0].text_at("check_in") < replies[1].text_at("id"))
    expect listed("/cases", "id").size == if is_resumed { 1 } else { 0 }
  })
}

test "whatever fails, a mark comes with all of its cases or not at all" {
  with_server(reinstall_time: 0s, () => {
    _ = merged_bench(pcs: 4)
    _ = simulate(() => mark(:disk, "stick"))
    expect listed("/cases", "id").size == 3 * listed("/marks", "id").size
  })
}
