// These tests run the real server on a simulated network, disk and clock.
import tasks
import server/access_test { Customer }
import server/request_search
import server/scenarios { anonymous, kill, start, wait }
import server/two_worlds
import ./clues { Hardware }
import ./model { Step }
import ./scenes/helpers/fleet { Agent, agent_client, bench_pc, enrolled, laptop, parts }
import ./scenes/helpers/server { with_server }
import ./scenes/helpers/setups { mark_stick, merged_bench, question_a_resume }
import ./scenes/helpers/technician {
  candidates, expect_nothing_to_separate, expect_to_wait, history, lift, listed, machines, mark,
  merge, open_cases, separate, settle, shown_machine, technician, technician_token, undo,
}

with scenarios

// ## Cases

// Enrolls "a", and gives it a new mainboard. That could as well be a clone of its disk.
fn with_new_mainboard() -> Agent {
  var agent = enrolled("a", laptop("a"))
  wait(1h)
  agent.hardware = Hardware { ..laptop("board"), disks: agent.hardware.disks }
  expect agent.check_in() == "replace doubtful"
  agent
}

test "a case shows its evidence, and a technician may rule either way" {
  with_server(() => {
    var agent = with_new_mainboard()
    expect listed("/cases", "id") == [agent.record]
    case = technician().get("/cases/{agent.record}")
    expect case.text_at("candidates.0.machine") == "a" and case.int_at("candidates.0.score") == 40
    expect case.json_at("candidates.0.objections") == `["other_serial","copied","other_address"]`

    if each(true, false) {
      expect settle(agent.record, "a").text_at("settled.outcome") == "same"
      expect agent.check_in() == "resume unchanged" and machines() == ["a"]
      wait(1h)
      expect enrolled("later", agent.hardware).told == "resume reinstalled a"
    } else {
      expect settle(agent.record, none).text_at("settled.technician") == "tess"
      expect agent.check_in() == "keep unchanged" and machines().size == 2
    }

    expect listed("/cases", "id") == [] and listed("/cases?status=settled", "id") == [agent.record]
    expect settle(agent.record, none).text_at("error") == "already_settled"
  })
}

test "a clone that's certain needs no technician" {
  with_server(() => {
    var original = enrolled("a", laptop("a"))
    var clone = Agent { ..original, hardware: Hardware { ..original.hardware, serials: ["other"] } }
    _ = original.check_in()
    expect clone.check_in() == "replace cloned" and listed("/cases", "id") == []
  })
}

test "merging a doubtful record by hand settles its case" {
  with_server(() => {
    agent = with_new_mainboard()
    _ = merge(agent.record, "a")
    expect technician().get("/cases/{agent.record}").text_at("settled.outcome") == "same"
  })
}

test "a ruling has to fit the machines as they are now" {
  with_server(() => {
    agent = with_new_mainboard()
    _ = enrolled("b", laptop("b"))
    expect settle(agent.record, "b").text_at("error") == "not_a_candidate"
    expect settle("b", none).status() == 404
    expect technician().post("/cases/{agent.record}/settle", `{"outcome":"same"}`).status() == 400

    _ = merge("a", agent.record)
    expect settle(agent.record, none).text_at("error") == "same_machine"
    expect settle(agent.record, agent.record).status() == 200 and listed("/merges", "id").size == 1
  })
}

test "when two technicians settle a case at once, only one ruling stands" {
  with_server(() => {
    for name in ["a", "twin"] { _ = enrolled(name, laptop("a")) }
    rulings: List<Text?> = ["a", none]
    replies = simulate(only: [], () => tasks.map_index(2, i => settle("twin", rulings[i])))
    expect replies.map(reply => reply.status()).sorted() == [200, 409]
    expect machines().size == if replies[0].status() == 200 { 1 } else { 2 }
  })
}

test "a resume is questioned if the older installation checks in again" {
  with_server(() => {
    var first = enrolled("a", laptop("a"))
    wait(1h)
    var second = enrolled("b", laptop("a"))
    expect second.check_in() == "keep unchanged" and listed("/cases", "id") == []
    expect first.check_in() == "keep unchanged" and listed("/cases", "id") == ["b"]
    expect technician().get("/cases/b").text_at("overlaps") == "a"

    ruling = each("dual boot", "clone", "undo")
    reply = match ruling {
      "dual boot" => settle("b", "a")
      "clone" => settle("b", none)
      else => undo(listed("/merges", "id")[0])
    }

    expect reply.status() == 200
    expect second.check_in()
      == if ruling == "dual boot" { "keep unchanged" } else { "replace unchanged" }
    expect machines().size == if ruling == "dual boot" { 1 } else { 2 }

    // It isn't asked again.
    _ = first.check_in()
    expect listed("/cases", "id") == []
  })
}

test "only the resumes that overlap a live installation are questioned" {
  with_server(reinstall_time: 0s, () => {
    _ = enrolled("a", laptop("a"))
    var live = enrolled("b", laptop("a"))
    _ = (enrolled("c", laptop("a")), enrolled("d", laptop("a")), enrolled("e", laptop("e")))
    _ = merge("e", "a")
    _ = live.check_in()
    expect listed("/cases", "id") == ["c", "d"]
  })
}

// ## Machines in question

test "nothing resumes a machine while one of its resumes is in question" {
  with_server(reinstall_time: 0s, () => {
    question_a_resume()
    expect enrolled("c", parts("S / D / nic3")).told == "keep doubtful c"
    expect candidates("c") == [`a 90 ["in_question"]`]
  })
}

test "a machine can be resumed again once the question is settled" {
  with_server(reinstall_time: 0s, () => {
    question_a_resume()
    expect settle("b", "a").status() == 200
    expect enrolled("c", parts("S / D / nic3")).told == "resume reinstalled a"
  })
}

test "a machine is in question until the last such case is settled, but not for other cases" {
  with_server(reinstall_time: 0s, () => {
    var a = enrolled("a", laptop("a"))
    _ = (enrolled("b", laptop("a")), enrolled("c", laptop("a")), a.check_in())
    expect settle("b", "a").status() == 200
    expect enrolled("d", parts("serial-a / / address-a")).told == "keep doubtful d"
    expect candidates("d") == [`a 80 ["in_question"]`]

    // This leaves the machine with a record whose case is open, but isn't about a resume.
    expect settle("c", "a").status() == 200 and merge("a", "d").status() == 201
    expect listed("/cases", "id") == ["d"]
    expect enrolled("e", laptop("a")).told == "resume reinstalled d"
  })
}

test "a question follows its record through a technician's merge and undo" {
  with_server(() => {
    question_a_resume()
    _ = enrolled("x", laptop("x"))
    id = merge("a", "x").text_at("id")
    is_undone = each(true, false)
    if is_undone { _ = undo(id) }
    wait(1h)
    expect enrolled("y", laptop("x")).told
      == if is_undone { "resume reinstalled x" } else { "keep doubtful y" }
  })
}

test "a copy is kept from a machine in question too, and its objections are in order" {
  with_server(() => {
    question_a_resume()
    var twin = Agent { record: "a", machine: "a", counter: 1, hardware: parts("S2 / D / nic3") }
    expect twin.check_in() == "replace doubtful"
    objections = `["other_serial","still_active","copied","other_address","in_question"]`
    expect candidates(twin.record) == ["a 40 {objections}"]
  })
}

test "an enrollment that races the older installation's check-in is questioned either way" {
  with_server(reinstall_time: 0s, () => {
    a = Agent { ..enrolled("a", laptop("a")), counter: 1 }
    _ = enrolled("b", laptop("a"))
    agents = [a, Agent { record: "c", hardware: laptop("a") }]
    answers = simulate(only: [], () => tasks.map_index(2, i => agents[i].send("n")))
    expect listed("/cases", "id").sorted() == ["b", "c"]
    was_first = answers[1].text_at("check_in") < answers[0].text_at("check_in")
    expect answers[1].text_at("action") == if was_first { "resume" } else { "keep" }
  })
}

test "a twenty-first PC stays apart once twenty that looked alike have checked in" {
  with_server(reinstall_time: 0s, () => {
    var pcs = List.filled_by(20, i => enrolled("{i + 1}", parts(" / D{i + 1}, stick / dock")))
    for edit pc in pcs { _ = pc.check_in() }
    expect machines() == ["1"] and listed("/cases", "id").size == 19
    expect enrolled("21", parts(" / D21, stick / dock")).told == "keep doubtful 21"
    expect candidates("21") == [`1 70 ["in_question"]`]
  })
}

// ## The order of rulings

test "a resume can't be ruled the same while the one that it's merged into is in question" {
  with_server(reinstall_time: 0s, () => {
    var a = enrolled("a", parts("S / D / n1"))
    for record in ["b", "c"] {
      expect enrolled(record, parts("S / D / n2")).told == "resume reinstalled a"
    }

    _ = a.check_in()
    expect_to_wait("c", "a", first: "b")
    expect listed("/cases", "id") == ["b", "c"]
    expect settle("b", none).status() == 200 and listed("/machines/b/records", "id") == ["b", "c"]
    expect settle("c", "a").text_at("error") == "not_a_candidate"
    expect settle("c", "b").status() == 200
  })
}

test "nor can a newcomer whose candidate is a resume in question" {
  with_server(reinstall_time: 0s, () => {
    question_a_resume()
    expect enrolled("c", parts("S / D / nic2")).told == "keep doubtful c"
    expect technician().get("/cases/c").text_at("candidates.0.record") == "b"
    expect_to_wait("c", "a", first: "b")
    expect settle("b", "a").status() == 200 and settle("c", "a").status() == 200
    expect machines() == ["a"]
  })
}

// Each of "y", "x", "z" and "w" resumes the one before, and then all are put in question.
fn question_a_chain() {
  var a = enrolled("a", parts("S / D / n"))
  for i, record in ["y", "x", "z", "w"] {
    wait(1h)
    _ = enrolled(record, parts("S / D / n{i}"))
    _ = Agent { record, machine: "a", counter: 1, hardware: parts("S / D / n{i + 1}") }.send("n")
  }

  _ = a.check_in()
  expect listed("/merges", "into") == ["z", "x", "y", "a"] and listed("/cases", "id").size == 4
}

test "of several cases in the way, the one under the fewest merges comes first" {
  with_server(() => {
    question_a_chain()
    for first in ["y", "x", "z"] {
      expect_to_wait("w", "a", first)
      expect settle(first, "a").status() == 200
    }

    expect settle("w", "a").status() == 200 and machines() == ["a"]
  })
}

test "the refusal has all of the longest id" {
  with_server(reinstall_time: 0s, () => {
    (a, longest) = (enrolled("a", parts("S / D / n1")), "Az_-09".pad_end(64, 'x'))
    for record in [longest, "c"] { _ = enrolled(record, parts("S / D / n2")) }
    _ = Agent { ..a, counter: 1 }.send("n")
    expect settle("c", "a").text_at("message").contains(longest)
  })
}

test "a case is in the way even if the candidate's record was merged under it by hand" {
  with_server(() => {
    question_a_resume()
    _ = (enrolled("x", laptop("x")), enrolled("y", laptop("x")))
    expect merge("x", "b").status() == 201
    expect_to_wait("y", "a", first: "b")
  })
}

test "other refusals come before that one, and it holds up nothing but a ruling of same" {
  with_server(() => {
    question_a_chain()
    expect settle("w", "z").text_at("error") == "not_a_candidate"
    expect settle("w", none).status() == 200
    expect settle("w", "a").text_at("error") == "already_settled"
    expect undo(listed("/merges", "id")[1]).status() == 200 and merge("z", "x").status() == 201
  })
}

test "a case isn't in the way if it's on another branch, or isn't about a resume" {
  with_server(() => {
    question_a_resume()
    wait(1h)
    expect enrolled("c", parts("S / D / nic1")).told == "keep doubtful c"
    expect settle("c", "a").status() == 200

    _ = (enrolled("x", laptop("x")), enrolled("y", laptop("x")), enrolled("z", laptop("x")))
    expect settle("z", "y").status() == 200 and listed("/cases", "id") == ["b", "y"]
  })
}

test "when two technicians rule at once, a ruling of same isn't overturned by the other" {
  with_server(() => {
    question_a_resume()
    wait(1h)
    _ = enrolled("c", parts("S / D / nic2"))
    rulings: List<(Text, Text?)> = [("c", "a"), ("b", none)]
    replies = simulate(only: [], () => tasks.map_index(2, i => settle(rulings[i].0, rulings[i].1)))
    expect replies.map(reply => reply.status()) == [409, 200] and machines() == ["a", "b", "c"]
  })
}

// ## Marks

test "a mark is spelled like a reported clue, is made once, and outlasts a restart" {
  with_server(reinstall_time: 0s, () => {
    made = mark(:disk, " STICK ")
    expect made.status() == 201 and made.text_at("kind") == "disk"
    expect made.text_at("value") == "stick" and made.text_at("technician") == "tess"
    expect made.json_at("lifted") == "null" and made.int_at("open_cases") == 0
    expect technician().get("/marks/{made.text_at("id")}").body == made.body

    again = mark(:disk, "stick")
    expect again.status() == 409 and again.text_at("error") == "already_marked"
    expect mark(:serial, "stick").status() == 201
    expect mark(:address, "AA-BB-CC-00-00-01").text_at("value") == "aa:bb:cc:00:00:01"
    for bad in ["To be filled by O.E.M.", ""] { expect mark(:serial, bad).status() == 400 }

    kill()
    start([])
    expect listed("/marks", "kind") == ["address", "serial", "disk"]
    expect mark(:disk, "stick").text_at("error") == "already_marked"
  })
}

test "a mark has a reported clue's limits, and an unknown one gets 404" {
  with_server(() => {
    for bad in ["x".repeat(257), " ", "00-00-00-00-00-00"] {
      expect mark(:address, bad).status() == 400
    }

    expect technician().post("/marks", `{"kind":"hostname","value":"ann"}`).status() == 400
    expect listed("/marks", "id") == [] and mark(:disk, "x".repeat(256)).status() == 201
    expect technician().get("/marks/x").status() == 404 and lift("x").status() == 404
    expect separate("x").status() == 404
  })
}

test "an agent can't make, see, lift or separate a mark" {
  with_server(() => {
    path = "/marks/{mark(:disk, "stick").text_at("id")}"
    expect agent_client().post("/marks", `{"kind":"disk","value":"d"}`).status() == 403
    expect agent_client().get("/marks").status() == 403 and agent_client().get(path).status() == 403
    expect agent_client().post("{path}/{each("lift", "separate")}", "").status() == 403
  })
}

test "a mark is lifted once, and marking its clue again makes a new one" {
  with_server(() => {
    var ids = List<Text>()
    for _ in 0..4 {
      id = mark(:disk, "stick").text_at("id")
      expect ids.all(earlier => lift(earlier).text_at("error") == "already_lifted")
      lifted = lift(id)
      expect lifted.status() == 200 and lifted.text_at("lifted.technician") == "tess"
      expect lift(id).status() == 409
      ids.push(id)
    }

    expect listed("/marks", "id") == ids.reversed()
  })
}

test "when two technicians mark a clue at once, only one succeeds" {
  with_server(() => {
    replies = simulate(only: [], () => tasks.map_index(2, _ => mark(:disk, "stick")))
    expect replies.map(reply => reply.status()).sorted() == [201, 409]
  })
}

test "a marked stick keeps a bench's PCs apart, and is still shown and found" {
  with_server(reinstall_time: 0s, () => {
    _ = mark(:disk, "stick")
    for i in 1..=5 { expect enrolled("p{i}", bench_pc(i)).told == "keep new p{i}" }
    expect machines().size == 5 and listed("/cases", "id") == []
    expect listed("/sightings?kind=disk&value=stick", "record") == ["p1", "p2", "p3", "p4", "p5"]
    expect shown_machine("p2") == "unnamed:  / d2, stick / dock"
    expect enrolled("q", bench_pc(2)).told == "keep doubtful q" and candidates("q") == ["p2 40 []"]
  })
}

test "a marked clue doesn't make a clone pass for a repair, until it's lifted" {
  with_server(reinstall_time: 0s, () => {
    a = enrolled("a", parts(" / D1, stick / n1"))
    id = mark(:disk, "stick").text_at("id")
    var clone = Agent { ..a, hardware: parts(" / D2, stick / n2") }
    expect clone.check_in() == "replace cloned"

    expect lift(id).status() == 200
    var repaired = Agent { ..a, hardware: parts(" / D3, stick / n1") }
    expect repaired.check_in() == "keep repaired"
  })
}

test "a template's marked clues keep its machines apart, and still count in an exact match" {
  with_server(reinstall_time: 0s, () => {
    _ = (mark(:serial, "T"), mark(:disk, "Q"))
    for i in 1..=3 {
      expect enrolled("v{i}", parts("T / Q / n{i}")).told == "keep new v{i}"
    }

    expect enrolled("w", parts("T / Q / n2")).told == "keep doubtful w"
    expect candidates("w") == ["v2 30 []"]
  })
}

test "a marked clue still counts in telling whether one was replaced, and only for its own kind" {
  with_server(reinstall_time: 0s, () => {
    _ = (enrolled("a", parts("S / D / dock")), mark(:address, "dock"), mark(:serial, "D"))
    expect enrolled("b", parts("S / D2 / other")).told == "keep doubtful b"
    expect candidates("b") == [`a 50 ["other_address"]`]
    expect enrolled("c", parts(" / D / dock")).told == "keep doubtful c"
      and candidates("c") == ["a 40 []"]
  })
}

// ## The cases that a mark opens

test "marking a clue questions each resume that needed it, and moves nothing" {
  with_server(reinstall_time: 0s, () => {
    _ = merged_bench(pcs: 4)
    id = mark_stick(open_cases: 3)
    expect machines() == ["p1"] and listed("/cases", "id") == ["p2", "p3", "p4"]
    for record in ["p2", "p3", "p4"] {
      case = technician().get("/cases/{record}")
      expect case.text_at("mark") == id and case.json_at("overlaps") == "null"
      expect candidates(record) == ["p1 30 []"]
      expect case.json_at("candidates.0.evidence")
        == `[{"kind":"address","value":"dock","machines":1}]`
    }

    expect settle("p2", "p1").status() == 200 and settle("p3", none).status() == 200
    expect machines() == ["p1", "p3"] and open_cases(id) == 1
  })
}

test "marks add up, and a case outlasts them and keeps its machine in question" {
  with_server(reinstall_time: 0s, () => {
    hardware = parts("S / D / dock")
    _ = enrolled("a", hardware)
    expect enrolled("b", hardware).told == "resume reinstalled a"
    of_dock = mark(:address, "dock").text_at("id")
    expect listed("/cases", "id") == []
    of_disk = mark(:disk, "D").text_at("id")
    expect candidates("b") == ["a 50 []"] and (open_cases(of_dock), open_cases(of_disk)) == (0, 1)

    expect lift(of_dock).status() == 200 and lift(of_disk).int_at("open_cases") == 1
    expect listed("/cases", "id") == ["b"] and lift(of_disk).text_at("error") == "already_lifted"
    expect enrolled("c", hardware).told == "keep doubtful c"
    expect candidates("c") == [`a 120 ["in_question"]`]
    expect technician().get("/cases/c").json_at("mark") == "null"

    expect settle("b", "a").status() == 200
    for made in [mark(:serial, "S"), mark(:disk, "D")] {
      expect made.status() == 201 and made.int_at("open_cases") == 0
    }
  })
}

test "a mark's cases are settled in order, and a resume that still has 70 gets none" {
  with_server(reinstall_time: 0s, () => {
    _ = enrolled("a", parts("T / D1 / dock"))
    _ = (enrolled("b", parts("T / D2 / dock")), enrolled("c", parts("T / D2 / dock")))
    _ = enrolled("d", parts("T / D2 / "))
    expect machines() == ["a"] and listed("/merges", "into") == ["b", "b", "a"]
    id = mark(:serial, "T").text_at("id")
    expect listed("/cases", "id") == ["b", "d"]
    expect candidates("b") == ["a 30 []"] and candidates("d") == ["a 40 []"]

    expect_to_wait("d", "a", first: "b")
    expect settle("b", none).status() == 200 and settle("d", "b").status() == 200
    expect_nothing_to_separate(id)
    expect listed("/machines/a/records", "id") == ["a"]
    expect listed("/machines/b/records", "id") == ["b", "c", "d"]
  })
}

test "a record keeps the case that it has, whether a check-in or a mark came first" {
  with_server(reinstall_time: 0s, () => {
    var p1 = enrolled("p1", bench_pc(1))
    _ = (enrolled("p2", bench_pc(2)), p1.check_in(), enrolled("x", laptop("x")))
    overlap = technician().get("/cases/p2").body
    made = mark(:disk, "stick")
    case = technician().get("/cases/p2")
    expect case.body == overlap and case.int_at("candidates.0.score") == 70
    expect case.text_at("overlaps") == "p1" and case.json_at("mark") == "null"
    expect made.int_at("open_cases") == 1
    expect listed("/cases", "id") == ["p2"] and machines() == ["p1", "x"]

    _ = (enrolled("y", laptop("x")), mark(:serial, "serial-x"), mark(:disk, "disk-x"))
    _ = Agent { record: "x", machine: "x", counter: 1, hardware: Hardware {} }.send("n")
    expect technician().get("/cases/y").json_at("overlaps") == "null"
    expect candidates("y") == ["x 30 []"]
  })
}

test "looking back goes by the points that a clue had then" {
  (sharers_before, sharers_after, cases) = each((1, 0, 1), (0, 2, 0))
  with_server(reinstall_time: 0s, () => {
    _ = enrolled("a", parts("S / D / dock"))
    for i in 0..sharers_before { _ = enrolled("{i}", parts(" / / dock")) }
    expect enrolled("b", parts("S / D / dock")).told == "resume reinstalled a"
    for i in 0..sharers_after { _ = enrolled("{i}", parts(" / / dock")) }
    expect mark(:serial, "S").int_at("open_cases") == cases
  })
}

test "a merge that was undone, or made by hand, gets no case" {
  with_server(reinstall_time: 0s, () => {
    _ = merged_bench(pcs: 3)
    for id in listed("/merges", "id") { _ = undo(id) }
    expect merge("p3", "p1").status() == 201
    expect mark(:disk, "stick").status() == 201 and listed("/cases", "id") == []
  })
}

test "an enrollment that races a mark either stays apart or is questioned" {
  with_server(reinstall_time: 0s, () => {
    _ = enrolled("p1", bench_pc(1))
    p2 = Agent { record: "p2", hardware: bench_pc(2) }
    replies = simulate(only: [], () => tasks.map_index(2, i => if i == 0 {
      p2.send("n")
    } else {
      mark(:disk, "stick")
    }))

    is_resumed = replies[0].text_at("action") == "resume"
    expect is_resumed == (replies[0].text_at("check_in") < replies[1].text_at("id"))
    expect listed("/cases", "id").size == if is_resumed { 1 } else { 0 }
  })
}

test "whatever fails, a mark comes with all of its cases or not at all" {
  with_server(reinstall_time: 0s, () => {
    _ = merged_bench(pcs: 4)
    _ = simulate(() => mark(:disk, "stick"))
    expect listed("/cases", "id").size == 3 * listed("/marks", "id").size
  })
}

// ## Separating

test "separating gives each of a bench's PCs its own machine, even once the mark is lifted" {
  with_server(reinstall_time: 0s, () => {
    _ = merged_bench(pcs: 4)
    id = mark_stick(open_cases: 3)
    if each(true, false) { _ = lift(id) }
    separated = separate(id)
    expect separated.status() == 200 and separated.int_at("open_cases") == 0
    expect machines() == ["p1", "p2", "p3", "p4"] and machines().all(pc => history(pc).size == 1)
    expect listed("/merges", "undone.technician") == ["tess", "tess", "tess"]
    for field, value in Map.of_pairs([("outcome", "different"), ("technician", "tess")]) {
      expect listed("/cases?status=settled", "settled.{field}") == [value, value, value]
    }

    var p2 = Agent { record: "p2", machine: "p1", hardware: bench_pc(2) }
    expect p2.check_in() == "replace unchanged" and p2.machine == "p2"
    expect_nothing_to_separate(id)
  })
}

test "separating takes along what's under a resume, and leaves other cases as they are" {
  with_server(reinstall_time: 0s, () => {
    _ = enrolled("a", parts("T / D1 / dock"))
    _ = (enrolled("b", parts("T / D2 / dock")), enrolled("c", parts("T / D2 / dock")))
    _ = (enrolled("d", parts("T / D2 / ")), enrolled("x", laptop("x")), enrolled("y", laptop("x")))
    _ = (merge("x", "d"), mark(:serial, "serial-x"), mark(:disk, "disk-x"))
    id = mark(:serial, "T").text_at("id")
    _ = mark(:address, "dock")
    expect listed("/cases", "id") == ["y", "b", "d", "c"]

    expect separate(id).status() == 200 and listed("/cases", "id") == ["y", "c"]
    records = machines().map(machine => listed("/machines/{machine}/records", "id").join(" "))
    expect records == ["a", "b c", "d x y"]
  })
}

test "separating doesn't match records again, so a PC that was installed twice may become two" {
  with_server(reinstall_time: 0s, () => {
    _ = (enrolled("p1", bench_pc(1)), enrolled("p2", bench_pc(2)), enrolled("again", bench_pc(2)))
    _ = separate(mark(:disk, "stick").text_at("id"))
    expect machines() == ["again", "p1", "p2"] and listed("/cases", "id") == []
  })
}

test "a ruling of same that races a separation either stands or is refused" {
  with_server(reinstall_time: 0s, () => {
    _ = merged_bench(pcs: 4)
    id = mark_stick(open_cases: 3)
    replies = simulate(only: [], () => tasks.map_index(2, i => if i == 0 {
      settle("p3", "p1")
    } else {
      separate(id)
    }))

    expect replies[1].status() == 200 and listed("/cases", "id") == []
    if replies[0].status() == 200 {
      expect machines() == ["p1", "p2", "p4"]
    } else {
      expect replies[0].text_at("error") == "already_settled" and machines().size == 4
    }
  })
}

test "whatever fails, all of a mark's cases are separated or none is" {
  with_server(reinstall_time: 0s, () => {
    _ = merged_bench(pcs: 4, apart: 1h)
    id = mark_stick(open_cases: 3)
    _ = simulate(() => separate(id))
    expect (machines().size, open_cases(id)) is (1, 3) | (4, 0)
  })
}

// "p1" checks in, and questions nineteen wrong resumes and its own reinstall "q".
fn question_twenty_resumes() {
  var p1 = merged_bench(pcs: 20)
  expect enrolled("q", bench_pc(1)).machine == "p1"
  p1.hardware = parts(" / D1 / desk")
  expect p1.check_in() == "keep unchanged" and listed("/cases", "id").size == 20
}

test "separating also settles the cases that a check-in opened about resumes that needed the clue" {
  with_server(reinstall_time: 0s, () => {
    question_twenty_resumes()
    cases = technician().get("/cases").body
    id = mark_stick(open_cases: 19)
    expect technician().get("/cases").body == cases
    expect technician().get("/marks").int_at("items.0.open_cases") == 19

    expect separate(id).int_at("open_cases") == 0 and machines().size == 20
    expect listed("/cases", "id") == ["q"] and listed("/machines/p1/records", "id") == ["p1", "q"]
    case = technician().get("/cases/p2")
    expect case.text_at("settled.outcome") == "different" and case.json_at("mark") == "null"
    expect case.text_at("settled.technician") == "tess"
  })
}

test "a mark that's lifted, or isn't in their evidence, leaves those cases alone" {
  with_server(reinstall_time: 0s, () => {
    question_twenty_resumes()
    (stick, other) = (mark(:disk, "stick").text_at("id"), mark(:disk, "other").text_at("id"))
    expect (open_cases(stick), open_cases(other)) == (19, 0)
    expect_nothing_to_separate(other)
    expect lift(stick).int_at("open_cases") == 0
    for id in [stick, other] { expect_nothing_to_separate(id) }
    expect machines() == ["p1"] and listed("/cases", "id").size == 20

    // A new mark of the clue has them again, and the lifted one still doesn't.
    expect mark(:disk, "stick").int_at("open_cases") == 19 and open_cases(stick) == 0
  })
}

test "such a case counts for each mark in its evidence, once they add up and until it's settled" {
  with_server(reinstall_time: 0s, () => {
    var a = enrolled("a", parts("S / D / dock"))
    _ = (enrolled("b", a.hardware), enrolled("c", a.hardware), a.check_in())
    of_dock = mark(:address, "dock").text_at("id")
    expect open_cases(of_dock) == 0 and mark(:disk, "dock").int_at("open_cases") == 0
    of_disk = mark(:disk, "D").text_at("id")
    expect (open_cases(of_dock), open_cases(of_disk)) == (2, 2)

    expect settle("b", "a").status() == 200 and separate(of_dock).status() == 200
    expect machines() == ["a", "c"] and open_cases(of_disk) == 0
  })
}

// A check-in opens the cases about "p2" and "p3", and the mark opens the one about "y".
fn mark_with_both_kinds_of_case() -> Text {
  var p1 = merged_bench(pcs: 3)
  _ = p1.check_in()
  for record in ["x", "y"] { _ = enrolled(record, parts("S / stick / ")) }
  id = mark_stick(open_cases: 3)
  expect machines() == ["p1", "x"]
  id
}

test "whatever fails, a mark's own cases and a check-in's are all separated or none is" {
  with_server(reinstall_time: 0s, () => {
    id = mark_with_both_kinds_of_case()
    _ = simulate(() => separate(id))
    expect (machines().size, open_cases(id)) is (2, 3) | (5, 0)
  })
}

test "a separation that races the mark's lifting takes all of a check-in's cases or none" {
  with_server(reinstall_time: 0s, () => {
    id = mark_with_both_kinds_of_case()
    replies = simulate(only: [], () => tasks.map_index(2, i => if i == 0 {
      lift(id)
    } else {
      separate(id)
    }))

    was_lifted = replies[1].json_at("lifted") != "null"
    expect machines() == if was_lifted { ["p1", "x", "y"] } else { ["p1", "p2", "p3", "x", "y"] }
  })
}

// ## The whole service

type Steps = List<Step> where it.size <= 24

test "the server agrees with a plain model of the fleet" (steps: Steps) {
  set_time_limit(5m)
  with_server(() => model.follow(steps))
}

test "it still agrees after many merges and undos" {
  set_time_limit(5m)
  steps = model.busy_steps(each(0..16), 80)
  with_server(() => model.follow(steps))
}

test "it agrees about machines whose parts change a few at a time" {
  set_time_limit(5m)
  steps = model.lifelike_steps(each(0..24), 120)
  with_server(() => model.follow(steps))
}

test "it agrees about rulings on resumes that are merged into each other" {
  set_time_limit(5m)
  steps = model.tangled_steps(each(0..12), rounds: 2)
  with_server(() => model.follow(steps))
}

test "it agrees about a PC that gets one mainboard after another" {
  set_time_limit(5m)
  steps = model.mainboard_steps(each(0..12))
  with_server(() => model.follow(steps))
}

test "it agrees while clues are marked and lifted" {
  set_time_limit(5m)
  seed = each(0..8)
  others = each(model.lifelike_steps(seed, 80), model.tangled_steps(seed, rounds: 2))
  with_server(() => model.follow(model.with_marks(seed, others)))
}

test "it agrees that separating many cases at once is like settling them one by one" {
  set_time_limit(5m)
  steps = model.template_steps(each(0..16), is_noticed: each(false, true))
  with_server(() => model.follow(steps))
}

test "it agrees while a relay forwards check-ins out of order" {
  set_time_limit(5m)
  seed = each(0..6)
  others = each(model.lifelike_steps(seed, 50), model.tangled_steps(seed, rounds: 1))
  with_server(() => model.follow(model.with_a_relay(seed, others)))
}

// Passes through a resume, an overlap, a doubtful match, a ruling, a merge, an undo and a mark.
fn set_up_fleet(name: Str) -> Customer {
  var first = enrolled("{name}-1", laptop(name))
  wait(10m)
  _ = (enrolled("{name}-2", laptop(name)), first.check_in())
  for i in 3..=4 { _ = enrolled("{name}-{i}", laptop(name)) }
  _ = settle("{name}-3", none)
  _ = undo(merge("{name}-3", "{name}-1").text_at("id"))
  _ = merge("{name}-3", "{name}-1")
  _ = technician().get("/sightings?kind=serial&value=serial-{name}")
  _ = lift(mark(:serial, "serial-{name}").text_at("id"))
  _ = separate(mark(:disk, "disk-{name}").text_at("id"))
  Customer {
    people: [agent_client()],
    staff: [technician()],
    staff_only: ["/machines/*", "/sightings", "/merges/*", "/cases/*", "/marks/*"],
  }
}

test "only technicians can use the routes that aren't for agents" {
  set_time_limit(5m)
  access_test.run(with_server, set_up_fleet, [:shared("/enrollments"), :shared("/check-ins")])
}

test "a token that's in both lists is an agent's" {
  with_server(for_agents: technician_token, () => {
    expect technician().get("/machines").status() == 403
  })
}

test "neither an agent nor a stranger can tell what another machine has reported" {
  set_time_limit(5m)

  // Outsiders try every word and request of the first world, and an agent may learn that a guess is
  // right. So the secret is a check-in, with more clues, that only the second world has.
  theirs = Agent { record: "theirs", machine: "theirs", hardware: parts("s1 / d1 / a1") }
  with_secrets = Agent { ..theirs, counter: 1, hardware: parts("s1, s2 / d1, d2 / a1, a2") }
  two_worlds.run(with_server, worlds => {
    _ = (enrolled("mine", laptop("mine")), theirs.send("n"))
    _ = worlds.secretly_either(
      owner: technician(),
      outsiders: [agent_client(), anonymous()],
      () => theirs.send("n"),
      () => with_secrets.send("secret"),
    )

    // This evens up the counters, and leaves the last known clues in place.
    _ = Agent { ..theirs, counter: 2, hardware: Hardware {} }.send("n")
    _ = Agent { record: "mine", machine: "mine", counter: 1, hardware: laptop("mine") }.send("m")
    _ = Agent { record: "theirs", hardware: laptop("guess") }.send("guess")
  })
}

test "no sequence of requests breaks a rule" (seed: request_search.Seed) {
  set_time_limit(5m)
  request_search.run(with_server, seed, set_up_fleet)
}
