// These tests run the real server on a simulated network, disk and clock.
import tasks
import server/access_test { Customer }
import server/request_search
import server/scenarios { anonymous, kill, move_clock, start, wait }
import server/two_worlds
import ./bench { Job }
import ./clues { Hardware }
import ./model { Step }
import ./scenes/helpers/fleet { Agent, agent_client, bench_pc, enrolled, laptop, parts }
import ./scenes/helpers/server { with_server }
import ./scenes/helpers/setups { mark_stick, merged_bench, question_a_resume }
import ./scenes/helpers/technician {
  candidates, described, expect_nothing_to_separate, expect_to_wait, history, lift, listed,
  machines, mark, merge, open_cases, separate, settle, shown_machine, shown_record, technician,
  technician_token, undo,
}

with scenarios

// ## Matching

test "a reinstalled or repaired machine resumes its identity, however often" {
  with_server(() => {
    expect enrolled("a", laptop("a")).told == "keep new a"
    for i in 0..4 {
      wait(1h)
      expect enrolled("again-{i}", laptop("a")).told == "resume reinstalled a"
    }

    wait(1h)
    expect enrolled("fixed", Hardware { ..laptop("a"), disks: ["new"] }).told == "resume repaired a"
    expect machines() == ["a"] and history("a").size == 6
    expect listed("/merges", "into").all(into => into == "a")
    expect technician().get("/merges").text_at("items.0.evidence.0.value") == "serial-a"
  })
}

test "a laptop that's reimaged with another's identity resumes its own" {
  with_server(() => {
    (golden, _) = (enrolled("golden", laptop("golden")), enrolled("a", laptop("a")))
    wait(1h)
    var reimaged = Agent { ..golden, hardware: laptop("a") }
    expect reimaged.check_in() == "resume reinstalled" and reimaged.machine == "a"
    expect history("golden").size == 1
  })
}

test "laptops that share a dock stay apart, even if it's all that they report" {
  with_server(reinstall_time: 0s, () => {
    has_other_clues = each(true, false)
    for i in 0..5 {
      own = if has_other_clues { laptop("{i}") } else { Hardware {} }
      expect enrolled("{i}", Hardware { ..own, addresses: ["dock", "dock-2"] }).told
        == "keep new {i}"
    }
  })
}

test "a clue stops counting once other machines report it at their check-ins" {
  with_server(() => {
    docked = Hardware { ..laptop("a"), addresses: ["dock"] }
    _ = enrolled("a", docked)
    sharers = each(0, 1, 2)
    for i in 0..sharers {
      var other = enrolled("{i}", laptop("{i}"))
      other.hardware.addresses.push("dock")
      _ = other.check_in()
    }

    wait(1h)
    outcome = enrolled("b", Hardware { ..docked, disks: ["new"] }).told
    expect outcome == if sharers == 0 { "resume repaired a" } else { "keep doubtful b" }
  })
}

test "machines with one bogus serial number stay apart, and it's soon ignored" {
  with_server(reinstall_time: 0s, () => {
    for i, finding in ["new", "doubtful", "new", "new"] {
      expect enrolled("{i}", Hardware { ..laptop("{i}"), serials: ["oem"] }).told
        == "keep {finding} {i}"
    }

    expect enrolled("x", Hardware { ..laptop("2"), serials: ["oem"] }).told
      == "resume reinstalled 2"
  })
}

test "a machine that has only just checked in can't have been reinstalled" {
  with_server(() => {
    _ = enrolled("a", laptop("a"))
    pause = each(4m, 6m)
    wait(pause)
    twin = enrolled("b", laptop("a"))
    expect twin.told == if pause < 5m { "keep doubtful b" } else { "resume reinstalled a" }
  })
}

test "an exact clone, or a machine with another serial number, isn't merged" {
  with_server(() => {
    var original = enrolled("a", laptop("a"))
    var clone = copy original
    _ = original.check_in()
    wait(1h)
    if each(true, false) {
      expect clone.check_in() == "replace doubtful"
    } else {
      expect enrolled("b", Hardware { ..laptop("a"), serials: ["other"] }).told == "keep doubtful b"
    }

    expect machines().size == 2
  })
}

test "undoing a mistaken resume takes the later reinstalls of that hardware with it" {
  with_server(reinstall_time: 0s, () => {
    other = Hardware { ..laptop("a"), disks: ["other"] }
    _ = (enrolled("a", laptop("a")), enrolled("b", other), enrolled("c", other))
    _ = undo(technician().get("/machines/a/records").text_at("items.1.merge"))
    expect listed("/machines/a/records", "id") == ["a"]
    expect listed("/machines/b/records", "id") == ["b", "c"]
  })
}

// ## Merges

test "an agent resumes the machine that it's merged into, and replaces it after an undo" {
  with_server(() => {
    var a = enrolled("a", laptop("a")), b = enrolled("b", laptop("b"))
    id = merge("b", "a").text_at("id")
    expect b.check_in() == "resume unchanged" and b.machine == "a"
    expect b.check_in() == "keep unchanged" and a.check_in() == "keep unchanged"

    expect undo(id).text_at("undone.technician") == "tess"
    expect b.check_in() == "replace unchanged" and b.machine == "b"
    expect a.check_in() == "keep unchanged" and a.machine == "a"
    expect technician().get("/merges").text_at("items.0.id") == id
  })
}

test "merges can be undone in any order" {
  with_server(() => {
    var a = enrolled("a", laptop("a")), b = enrolled("b", laptop("b"))
    _ = enrolled("c", laptop("c"))
    ids = [merge("a", "b").text_at("id"), merge("b", "c").text_at("id")]
    first = each(0, 1)
    _ = undo(ids[first])
    _ = (a.check_in(), b.check_in())
    expect "{a.machine} {b.machine}" == if first == 0 { "a c" } else { "b b" }
    _ = undo(ids[1 - first])
    _ = (a.check_in(), b.check_in())
    expect a.machine == "a" and b.machine == "b"
  })
}

test "a merge that makes no sense is refused" {
  with_server(() => {
    for name in ["a", "b", "c"] { _ = enrolled(name, laptop(name)) }
    id = merge("b", "a").text_at("id")
    expect merge("a", "a").text_at("error") == "same_machine"
    expect merge("a", "b").text_at("error") == "same_machine"
    expect merge("b", "c").text_at("error") == "already_merged"
    expect merge("c", "x").status() == 404 and merge("x", "c").status() == 404
    expect undo("x").status() == 404

    // Undoing the first merge again mustn't undo a later one.
    expect undo(id).status() == 200 and merge("b", "c").status() == 201
    expect undo(id).text_at("error") == "already_undone"
  })
}

test "when two technicians merge the same machines both ways, only one succeeds" {
  with_server(() => {
    names = ["a", "b"]
    for name in names { _ = enrolled(name, laptop(name)) }
    replies = simulate(only: [], () => tasks.map_index(2, i => merge(names[i], names[1 - i])))
    expect replies.map(reply => reply.status()).sorted() == [201, 409]
  })
}

// ## The inventory

test "a machine shows its records, and what it last reported" {
  with_server(() => {
    var a = enrolled("a", laptop("a"))
    body = `{"record":"b","nonce":"n","hostname":"Reception","hardware":{"serials":[" S1"]}}`
    _ = agent_client().post("/enrollments", body)
    expect machines() == ["a", "b"]
    id = merge("b", "a").text_at("id")
    expect machines() == ["a"] and listed("/machines/a/records", "id") == ["a", "b"]
    expect technician().get("/machines/a/records").text_at("items.1.merge") == id

    shown = technician().get("/machines/b")
    expect shown.text_at("id") == "a" and shown.int_at("records") == 2
    expect shown.text_at("hostname") == "Reception" and shown.text_at("hardware.serials.0") == "s1"
    _ = a.check_in()
    expect technician().get("/machines/a").text_at("hardware.serials.0") == "serial-a"
    expect technician().get("/machines/{each("x", "x/records", "x/check-ins")}").status() == 404
  })
}

test "a merge joins two histories in order, and undoing it gives each its check-ins back" {
  with_server(() => {
    var agents = [enrolled("a", laptop("a")), enrolled("b", laptop("b"))]
    for i in [0, 1, 1, 0, 1, 0, 0, 0, 0, 0] { _ = agents[i].check_in() }
    (of_a, of_b) = (history("a"), history("b"))
    expect of_a.size == 8 and of_b.size == 4

    id = merge("b", "a").text_at("id")
    expect listed("/machines/a/check-ins", "record").join("") == "aaaaababbaba"
    expect history("a").sorted() == (of_a + of_b).sorted()

    _ = agents[1].check_in()
    while_merged = history("a")[0]
    _ = undo(id)
    expect history("a") == of_a and history("b") == [while_merged] + of_b
  })
}

test "machines are found by a clue, however it's spelled" {
  with_server(() => {
    for name in ["a", "b", "c", "d"] {
      _ = enrolled(name, Hardware { ..laptop(name), addresses: ["AA-BB-CC-00-11-22"] })
    }

    _ = merge("d", "a")
    expect listed("/sightings?kind=address&value=aabb.cc00.1122", "machine") == ["a", "b", "c", "a"]
    expect listed("/sightings?kind=serial&value=SERIAL-B", "record") == ["b"]
    expect listed("/sightings?kind=serial&value=serial", "record") == []
  })
}

// ## Cases

// Enrolls "a", and gives it a new mainboard. That could as well be a clone of its disk.
fn with_new_mainboard() -> Agent {
  var agent = enrolled("a", laptop("a"))
  wait(1h)
  agent.hardware = Hardware { ..laptop("board"), disks: agent.hardware.disks }
  expect agent.check_in() == "replace doubtful"
  agent
}

test "a case shows its evidence, and a technician may rule either way" {
  with_server(() => {
    var agent = with_new_mainboard()
    expect listed("/cases", "id") == [agent.record]
    case = technician().get("/cases/{agent.record}")
    expect case.text_at("candidates.0.machine") == "a" and case.int_at("candidates.0.score") == 40
    expect case.json_at("candidates.0.objections") == `["other_serial","copied","other_address"]`

    if each(true, false) {
      expect settle(agent.record, "a").text_at("settled.outcome") == "same"
      expect agent.check_in() == "resume unchanged" and machines() == ["a"]
      wait(1h)
      expect enrolled("later", agent.hardware).told == "resume reinstalled a"
    } else {
      expect settle(agent.record, none).text_at("settled.technician") == "tess"
      expect agent.check_in() == "keep unchanged" and machines().size == 2
    }

    expect listed("/cases", "id") == [] and listed("/cases?status=settled", "id") == [agent.record]
    expect settle(agent.record, none).text_at("error") == "already_settled"
  })
}

test "a clone that's certain needs no technician" {
  with_server(() => {
    var original = enrolled("a", laptop("a"))
    var clone = Agent { ..original, hardware: Hardware { ..original.hardware, serials: ["other"] } }
    _ = original.check_in()
    expect clone.check_in() == "replace cloned" and listed("/cases", "id") == []
  })
}

test "merging a doubtful record by hand settles its case" {
  with_server(() => {
    agent = with_new_mainboard()
    _ = merge(agent.record, "a")
    expect technician().get("/cases/{agent.record}").text_at("settled.outcome") == "same"
  })
}

test "a ruling has to fit the machines as they are now" {
  with_server(() => {
    agent = with_new_mainboard()
    _ = enrolled("b", laptop("b"))
    expect settle(agent.record, "b").text_at("error") == "not_a_candidate"
    expect settle("b", none).status() == 404
    expect technician().post("/cases/{agent.record}/settle", `{"outcome":"same"}`).status() == 400

    _ = merge("a", agent.record)
    expect settle(agent.record, none).text_at("error") == "same_machine"
    expect settle(agent.record, agent.record).status() == 200 and listed("/merges", "id").size == 1
  })
}

test "when two technicians settle a case at once, only one ruling stands" {
  with_server(() => {
    for name in ["a", "twin"] { _ = enrolled(name, laptop("a")) }
    rulings: List<Text?> = ["a", none]
    replies = simulate(only: [], () => tasks.map_index(2, i => settle("twin", rulings[i])))
    expect replies.map(reply => reply.status()).sorted() == [200, 409]
    expect machines().size == if replies[0].status() == 200 { 1 } else { 2 }
  })
}

test "a resume is questioned if the older installation checks in again" {
  with_server(() => {
    var first = enrolled("a", laptop("a"))
    wait(1h)
    var second = enrolled("b", laptop("a"))
    expect second.check_in() == "keep unchanged" and listed("/cases", "id") == []
    expect first.check_in() == "keep unchanged" and listed("/cases", "id") == ["b"]
    expect technician().get("/cases/b").text_at("overlaps") == "a"

    ruling = each("dual boot", "clone", "undo")
    reply = match ruling {
      "dual boot" => settle("b", "a")
      "clone" => settle("b", none)
      else => undo(listed("/merges", "id")[0])
    }

    expect reply.status() == 200
    expect second.check_in()
      == if ruling == "dual boot" { "keep unchanged" } else { "replace unchanged" }
    expect machines().size == if ruling == "dual boot" { 1 } else { 2 }

    // It isn't asked again.
    _ = first.check_in()
    expect listed("/cases", "id") == []
  })
}

test "only the resumes that overlap a live installation are questioned" {
  with_server(reinstall_time: 0s, () => {
    _ = enrolled("a", laptop("a"))
    var live = enrolled("b", laptop("a"))
    _ = (enrolled("c", laptop("a")), enrolled("d", laptop("a")), enrolled("e", laptop("e")))
    _ = merge("e", "a")
    _ = live.check_in()
    expect listed("/cases", "id") == ["c", "d"]
  })
}

test "a PC that also reports its chassis resumes once its new mainboard is ruled the same" {
  with_server(reinstall_time: 0s, () => {
    _ = (enrolled("a", parts("C, B1 / D / n")), enrolled("b", parts("C, B2 / D / n")))
    expect settle("b", "a").status() == 200
    for record in ["c", "d"] {
      expect enrolled(record, parts("C, B2 / D / n")).told == "resume reinstalled a"
    }

    expect listed("/merges", "into") == ["b", "b", "a"]
    expect enrolled("e", parts("C, B3 / D / n")).told == "keep doubtful e"
    expect candidates("e") == [`a 120 ["other_serial"]`]
    expect technician().get("/cases/e").text_at("candidates.0.record") == "a"
  })
}

// ## Neighbours on an imaging bench

// Enrolls records 1 to 20, each with its number in place of <i>, and expects twenty machines.
fn enroll_twenty(hardware: Str, doubtful: [Int]) {
  for i in 1..=20 {
    finding = if doubtful.has(i) { "doubtful" } else { "new" }
    expect enrolled("{i}", parts(hardware.replace("<i>", "{i}"))).told == "keep {finding} {i}"
  }

  expect machines().size == 20 and listed("/merges", "id") == []
  expect listed("/cases", "id") == doubtful.map(i => "{i}")
}

test "twenty machines that share a disk and an address stay apart" {
  hardware = each("Default string / D<i>, stick / nic<i>, dock", " / QM00001 / nic<i>, 10.0.2.15")
  with_server(reinstall_time: 0s, () => {
    enroll_twenty(hardware, doubtful: [2])
    expect candidates("2") == [`1 70 ["other_address"]`]
  })
}

test "twenty machines that share a serial number and a dock stay apart" {
  with_server(reinstall_time: 0s, () => {
    enroll_twenty("1234567890 / D<i> / nic<i>, dock", doubtful: [2, 3])
    expect candidates("2") == [`1 80 ["other_address"]`]
    expect candidates("3") == [`1 40 ["other_address"]`, `2 40 ["other_address"]`]
  })
}

test "neighbours that share a clue of every kind stay apart" {
  with_server(reinstall_time: 0s, () => {
    _ = enrolled("a", parts("1234567890 / D1, stick / nic1, dock"))
    expect enrolled("b", parts("1234567890 / D2, stick / nic2, dock")).told == "keep doubtful b"
    expect candidates("b") == [`a 120 ["other_address"]`]
  })
}

test "neighbours whose IPv6 addresses have the same digits stay apart" {
  with_server(reinstall_time: 0s, () => {
    _ = enrolled("a", parts(" / QM00001 / fd00:10:244:1::23"))
    expect enrolled("b", parts(" / QM00001 / fd00:10:244:12::3")).told == "keep doubtful b"
    expect technician().get("/machines/a").text_at("hardware.addresses.0") == "fd00:10:244:1::23"
  })
}

test "a clue that many machines share doesn't make a clone pass for a repair" {
  hardware = each("oem / D<i> / nic<i>", " / D<i>, stick / nic<i>")
  with_server(() => {
    var pcs = List.filled_by(3, i => enrolled("{i}", parts(hardware.replace("<i>", "{i}"))))
    var clone = Agent { ..pcs[2], hardware: parts(hardware.replace("<i>", "9")) }
    expect clone.check_in() == "replace cloned"
    expect pcs[2].check_in() == "keep unchanged"
  })
}

test "a laptop resumes on another dock, or with a new disk and no dock" {
  with_server(reinstall_time: 0s, () => {
    _ = enrolled("a", parts("S / D / wifi, dock1"))
    expect enrolled("b", parts("S / D / wifi, dock2")).told == "resume reinstalled a"
    expect enrolled("c", parts("S / D2 / wifi")).told == "resume repaired a"
  })
}

test "a laptop with a new disk on another dock needs a technician" {
  with_server(reinstall_time: 0s, () => {
    _ = enrolled("a", parts("S / D / wifi, dock1"))
    var b = enrolled("b", parts("S / D2 / wifi, dock2"))
    expect b.told == "keep doubtful b" and candidates("b") == [`a 80 ["other_address"]`]
    expect settle("b", "a").status() == 200
    expect b.check_in() == "resume unchanged" and b.machine == "a"
  })
}

test "just adding or dropping addresses is no objection" {
  with_server(reinstall_time: 0s, () => {
    _ = enrolled("a", parts("S / D / wifi, dock1"))
    added_or_dropped = each("wifi, dock1, dock2", "wifi")
    expect enrolled("b", parts("S / D2 / {added_or_dropped}")).told == "resume repaired a"
  })
}

test "a serial number or a disk that earns no points doesn't excuse another address" {
  (common, expected) = each(
    ("S / D<i> / nic<i>", `a 70 ["other_address"]`),
    ("S<i> / D / nic<i>", `a 80 ["other_address"]`),
  )
  with_server(reinstall_time: 0s, () => {
    _ = enrolled("a", parts("S / D / wifi, dock1"))
    for i in 0..2 { _ = enrolled("{i}", parts(common.replace("<i>", "{i}"))) }
    expect enrolled("b", parts("S / D / wifi, dock2")).told == "keep doubtful b"
    expect candidates("b") == [expected]
  })
}

test "addresses and disks are compared with what the inventory shows, whichever record matches" {
  with_server(reinstall_time: 0s, () => {
    _ = enrolled("a", parts("S / D / wifi, dock1"))
    var b = enrolled("b", parts("S / D2 / wifi"))
    expect b.told == "resume repaired a"
    b.hardware.addresses = ["wifi", "dock2"]
    expect b.check_in() == "keep unchanged"

    if each(true, false) {
      expect enrolled("c", parts("S / D / wifi, dock2")).told == "resume repaired a"
    } else {
      expect enrolled("c", parts("S / D / wifi, dock1")).told == "keep doubtful c"
      expect candidates("c") == [`a 120 ["other_address"]`]
    }
  })
}

test "another serial number is an objection, whether it's the inventory's or the matching record's" {
  (serial, score) = each(("S1", 120), ("S2", 70))
  with_server(reinstall_time: 0s, () => {
    _ = (enrolled("a", parts("S1 / D1 / nic")), enrolled("b", parts("S2 / D2 / ")), merge("b", "a"))
    expect enrolled("c", parts("{serial} / D1 / nic")).told == "keep doubtful c"
    expect candidates("c") == ["a {score} [\"other_serial\"]"]
  })
}

test "a certain clone rules out the record that it copied, and not the rest of its machine" {
  with_server(reinstall_time: 0s, () => {
    _ = enrolled("a", parts("S / D1 / nic"))
    expect enrolled("b", parts("S / D2 / nic")).told == "resume repaired a"
    (disk, outcome) = each(("D2", "replace cloned"), ("D1", "replace doubtful"))
    clone = enrolled("b", parts("S2 / {disk} / nic2"))
    expect clone.told == "{outcome} {clone.record}"
  })
}

test "machines that still look like one come to notice when the older one checks in" {
  (first, second) = each(
    (" / D1, stick / dock", " / D2, stick / dock"),
    (" / D1, stick / dock", " / D2, stick / nic2, dock"),
    ("S / D1, stick / nic1", "S / D2, stick / "),
    ("S / QM00001 / nic1", "S / QM00001 / nic2"),
  )

  with_server(reinstall_time: 0s, () => {
    var older = enrolled("a", parts(first)), newer = enrolled("b", parts(second))
    _ = newer.check_in()
    expect machines() == ["a"] and listed("/cases", "id") == []
    _ = older.check_in()
    expect listed("/cases", "id") == ["b"]
  })
}

type Jobs = List<Job> where 2 <= it.size <= 6

test "different PCs are never merged, and one with its own serial number and disk always resumes" (
  jobs: Jobs,
) {
  set_time_limit(5m)
  with_server(() => bench.work_through(jobs))
}

// ## Machines in question

test "nothing resumes a machine while one of its resumes is in question" {
  with_server(reinstall_time: 0s, () => {
    question_a_resume()
    expect enrolled("c", parts("S / D / nic3")).told == "keep doubtful c"
    expect candidates("c") == [`a 90 ["in_question"]`]
  })
}

test "a machine can be resumed again once the question is settled" {
  with_server(reinstall_time: 0s, () => {
    question_a_resume()
    expect settle("b", "a").status() == 200
    expect enrolled("c", parts("S / D / nic3")).told == "resume reinstalled a"
  })
}

test "a machine is in question until the last such case is settled, but not for other cases" {
  with_server(reinstall_time: 0s, () => {
    var a = enrolled("a", laptop("a"))
    _ = (enrolled("b", laptop("a")), enrolled("c", laptop("a")), a.check_in())
    expect settle("b", "a").status() == 200
    expect enrolled("d", parts("serial-a / / address-a")).told == "keep doubtful d"
    expect candidates("d") == [`a 80 ["in_question"]`]

    // This leaves the machine with a record whose case is open, but isn't about a resume.
    expect settle("c", "a").status() == 200 and merge("a", "d").status() == 201
    expect listed("/cases", "id") == ["d"]
    expect enrolled("e", laptop("a")).told == "resume reinstalled d"
  })
}

test "a question follows its record through a technician's merge and undo" {
  with_server(() => {
    question_a_resume()
    _ = enrolled("x", laptop("x"))
    id = merge("a", "x").text_at("id")
    is_undone = each(true, false)
    if is_undone { _ = undo(id) }
    wait(1h)
    expect enrolled("y", laptop("x")).told
      == if is_undone { "resume reinstalled x" } else { "keep doubtful y" }
  })
}

test "a copy is kept from a machine in question too, and its objections are in order" {
  with_server(() => {
    question_a_resume()
    var twin = Agent { record: "a", machine: "a", counter: 1, hardware: parts("S2 / D / nic3") }
    expect twin.check_in() == "replace doubtful"
    objections = `["other_serial","still_active","copied","other_address","in_question"]`
    expect candidates(twin.record) == ["a 40 {objections}"]
  })
}

test "an enrollment that races the older installation's check-in is questioned either way" {
  with_server(reinstall_time: 0s, () => {
    a = Agent { ..enrolled("a", laptop("a")), counter: 1 }
    _ = enrolled("b", laptop("a"))
    agents = [a, Agent { record: "c", hardware: laptop("a") }]
    answers = simulate(only: [], () => tasks.map_index(2, i => agents[i].send("n")))
    expect listed("/cases", "id").sorted() == ["b", "c"]
    was_first = answers[1].text_at("check_in") < answers[0].text_at("check_in")
    expect answers[1].text_at("action") == if was_first { "resume" } else { "keep" }
  })
}

test "a twenty-first PC stays apart once twenty that looked alike have checked in" {
  with_server(reinstall_time: 0s, () => {
    var pcs = List.filled_by(20, i => enrolled("{i + 1}", parts(" / D{i + 1}, stick / dock")))
    for edit pc in pcs { _ = pc.check_in() }
    expect machines() == ["1"] and listed("/cases", "id").size == 19
    expect enrolled("21", parts(" / D21, stick / dock")).told == "keep doubtful 21"
    expect candidates("21") == [`1 70 ["in_question"]`]
  })
}

// ## The order of rulings

test "a resume can't be ruled the same while the one that it's merged into is in question" {
  with_server(reinstall_time: 0s, () => {
    var a = enrolled("a", parts("S / D / n1"))
    for record in ["b", "c"] {
      expect enrolled(record, parts("S / D / n2")).told == "resume reinstalled a"
    }

    _ = a.check_in()
    expect_to_wait("c", "a", first: "b")
    expect listed("/cases", "id") == ["b", "c"]
    expect settle("b", none).status() == 200 and listed("/machines/b/records", "id") == ["b", "c"]
    expect settle("c", "a").text_at("error") == "not_a_candidate"
    expect settle("c", "b").status() == 200
  })
}

test "nor can a newcomer whose candidate is a resume in question" {
  with_server(reinstall_time: 0s, () => {
    question_a_resume()
    expect enrolled("c", parts("S / D / nic2")).told == "keep doubtful c"
    expect technician().get("/cases/c").text_at("candidates.0.record") == "b"
    expect_to_wait("c", "a", first: "b")
    expect settle("b", "a").status() == 200 and settle("c", "a").status() == 200
    expect machines() == ["a"]
  })
}

// Each of "y", "x", "z" and "w" resumes the one before, and then all are put in question.
fn question_a_chain() {
  var a = enrolled("a", parts("S / D / n"))
  for i, record in ["y", "x", "z", "w"] {
    wait(1h)
    _ = enrolled(record, parts("S / D / n{i}"))
    _ = Agent { record, machine: "a", counter: 1, hardware: parts("S / D / n{i + 1}") }.send("n")
  }

  _ = a.check_in()
  expect listed("/merges", "into") == ["z", "x", "y", "a"] and listed("/cases", "id").size == 4
}

test "of several cases in the way, the one under the fewest merges comes first" {
  with_server(() => {
    question_a_chain()
    for first in ["y", "x", "z"] {
      expect_to_wait("w", "a", first)
      expect settle(first, "a").status() == 200
    }

    expect settle("w", "a").status() == 200 and machines() == ["a"]
  })
}

test "the refusal has all of the longest id" {
  with_server(reinstall_time: 0s, () => {
    (a, longest) = (enrolled("a", parts("S / D / n1")), "Az_-09".pad_end(64, 'x'))
    for record in [longest, "c"] { _ = enrolled(record, parts("S / D / n2")) }
    _ = Agent { ..a, counter: 1 }.send("n")
    expect settle("c", "a").text_at("message").contains(longest)
  })
}

test "a case is in the way even if the candidate's record was merged under it by hand" {
  with_server(() => {
    question_a_resume()
    _ = (enrolled("x", laptop("x")), enrolled("y", laptop("x")))
    expect merge("x", "b").status() == 201
    expect_to_wait("y", "a", first: "b")
  })
}

test "other refusals come before that one, and it holds up nothing but a ruling of same" {
  with_server(() => {
    question_a_chain()
    expect settle("w", "z").text_at("error") == "not_a_candidate"
    expect settle("w", none).status() == 200
    expect settle("w", "a").text_at("error") == "already_settled"
    expect undo(listed("/merges", "id")[1]).status() == 200 and merge("z", "x").status() == 201
  })
}

test "a case isn't in the way if it's on another branch, or isn't about a resume" {
  with_server(() => {
    question_a_resume()
    wait(1h)
    expect enrolled("c", parts("S / D / nic1")).told == "keep doubtful c"
    expect settle("c", "a").status() == 200

    _ = (enrolled("x", laptop("x")), enrolled("y", laptop("x")), enrolled("z", laptop("x")))
    expect settle("z", "y").status() == 200 and listed("/cases", "id") == ["b", "y"]
  })
}

test "when two technicians rule at once, a ruling of same isn't overturned by the other" {
  with_server(() => {
    question_a_resume()
    wait(1h)
    _ = enrolled("c", parts("S / D / nic2"))
    rulings: List<(Text, Text?)> = [("c", "a"), ("b", none)]
    replies = simulate(only: [], () => tasks.map_index(2, i => settle(rulings[i].0, rulings[i].1)))
    expect replies.map(reply => reply.status()) == [409, 200] and machines() == ["a", "b", "c"]
  })
}

// ## Duplicates

test "a laptop that's imaged again and again gets a case each time, and resumes once they're settled" {
  with_server(reinstall_time: 1h, () => {
    hardware = parts("S / D / wifi")
    for record in ["a", "b", "c", "d", "e"] {
      finding = if record == "a" { "new" } else { "doubtful" }
      expect enrolled(record, hardware).told == "keep {finding} {record}"
    }

    expect candidates("b") == [`a 120 ["still_active"]`]
    expect candidates("c") == [`a 60 ["still_active"]`, `b 60 ["still_active"]`]
    for case in ["d", "e"] {
      expect candidates(case) == [`a 0 ["still_active"]`]
      expect technician().get("/cases/{case}").json_at("candidates.0.evidence") == "[]"
    }

    expect machines().size == 5 and listed("/cases", "id").size == 4
    expect listed("/merges", "id") == []

    for case in ["b", "c", "d", "e"] { expect settle(case, "a").status() == 200 }
    expect machines() == ["a"]
    start(["REINSTALL_TIME=0s"])
    expect enrolled("f", hardware).told == "resume reinstalled a"
  })
}

test "a virtual machine gets a case each time that it's reverted to a snapshot" {
  with_server(reinstall_time: 0s, () => {
    snapshot = enrolled("vm", parts("S / D / nic"))
    for night in 0..=9 {
      var vm = copy snapshot
      expect vm.check_in() == if night == 0 { "keep unchanged" } else { "replace doubtful" }
      if night > 2 { expect candidates(vm.record) == [`vm 0 ["copied"]`] }
    }

    expect machines().size == 10 and listed("/cases", "id").size == 9
  })
}

test "shared clues get no case if the hardware differs at all, or is of one kind" {
  with_server(reinstall_time: 1h, () => {
    for record in ["a", "b", "c"] { _ = enrolled(record, parts("S / D / wifi")) }
    expect enrolled("d", parts(each("S / D / wifi, dock", "S / D / "))).told == "keep new d"
    for i in 0..4 {
      expect enrolled("{i}", parts(" / / hub")).told == "keep new {i}"
    }

    expect listed("/cases", "id") == ["b", "c"]
  })
}

test "a duplicate's candidate is the record that was made first, whatever its id or the clock says" {
  hardware = parts(each("S / D / ", "S / / nic", " / D / nic"))
  with_server(() => {
    var first = enrolled("z", hardware)
    move_clock(each(0s, -1h))
    for record in ["y", "x"] { _ = enrolled(record, hardware) }
    _ = first.check_in()
    wait(1h)
    expect enrolled("w", hardware).told == "keep doubtful w" and candidates("w") == ["z 0 []"]
  })
}

test "a duplicate's candidate shows that hardware now, though it may be merged, and keeps its score" {
  with_server(() => {
    var a = enrolled("a", parts("S / D / wifi"))
    _ = (enrolled("b", a.hardware), enrolled("c", parts("S / D / other")), merge("b", "c"))
    _ = enrolled("d", parts("S / D / another"))
    a.hardware.addresses = ["dock"]
    _ = a.check_in()
    wait(1h)
    expect enrolled("e", parts("S / D / wifi")).told == "keep doubtful e"
    expect candidates("e") == [`c 15 ["other_address"]`]
    expect technician().get("/cases/e").text_at("candidates.0.record") == "b"
  })
}

// ## What a machine shows

test "a machine keeps the serial number and hostname that a reinstall omits, until that's undone" {
  with_server(reinstall_time: 0s, () => {
    var a = enrolled("a", parts("S / D / n1"), "ann")
    var b = enrolled("b", parts(" / D / n1"))
    expect b.told == "resume reinstalled a"
    b.hardware = parts(" / D / n2")
    expect b.check_in() == "keep unchanged"
    expect shown_machine("a") == "ann: s / d / n2" and shown_record("a", 1) == "unnamed:  / d / n2"

    expect enrolled("c", parts("S2 / D / n2")).told == "keep doubtful c"
    expect candidates("c") == [`a 70 ["other_serial"]`]
    expect technician().get("/cases/c").text_at("candidates.0.record") == "b"

    expect undo(listed("/merges", "id")[0]).status() == 200
    expect shown_machine("a") == "ann: s / d / n1" and shown_machine("b") == "unnamed:  / d / n2"
    a.hostname = ""
    expect a.check_in() == "keep unchanged" and shown_machine("a") == "ann: s / d / n1"
  })
}

test "each detail comes from the record that checked in last, of those that have it" {
  with_server(() => {
    var a = enrolled("a", parts("S1 / D1 / "), "ann")
    _ = (enrolled("b", parts("S2, S3 / / n2"), "bo"), enrolled("c", parts(" / / n3")))
    _ = (merge("b", "a"), merge("c", "b"))
    expect shown_machine("a") == "bo: s2, s3 / d1 / n3"

    // It's the record's last check-in that counts, and not when it last sent that detail.
    (a.hostname, a.hardware) = (none, Hardware {})
    _ = a.check_in()
    expect described(technician().get("/machines").json_at("items.0")) == "ann: s1 / d1 / n3"
  })
}

test "a newcomer is compared with the disks and addresses that a reinstall omitted" {
  (omitting, newcomer, outcome) = each(
    ("S / / n1", "S / D2 / n1", "resume repaired a"),
    ("S / / n1", "S / D / n2", "resume reinstalled a"),
    ("S / D, D2 / ", "S / D, D3 / n2", "keep doubtful c"),
  )

  with_server(reinstall_time: 0s, () => {
    _ = (enrolled("a", parts("S / D / n1")), enrolled("b", parts(omitting)))
    expect machines() == ["a"] and enrolled("c", parts(newcomer)).told == outcome
  })
}

test "an empty hostname is as if none was sent" {
  with_server(reinstall_time: 0s, () => {
    var a = enrolled("a", parts("S / D / n"), "ann")
    a.hostname = ""
    _ = a.check_in()
    expect shown_record("a", 0) == "ann: s / d / n"
    _ = enrolled("b", a.hardware, "")
    expect shown_machine("a") == "ann: s / d / n" and shown_record("a", 1) == "unnamed: s / d / n"
  })
}

// ## Marks

test "a mark is spelled like a reported clue, is made once, and outlasts a restart" {
  with_server(reinstall_time: 0s, () => {
    made = mark(:disk, " STICK ")
    expect made.status() == 201 and made.text_at("kind") == "disk"
    expect made.text_at("value") == "stick" and made.text_at("technician") == "tess"
    expect made.json_at("lifted") == "null" and made.int_at("open_cases") == 0
    expect technician().get("/marks/{made.text_at("id")}").body == made.body

    again = mark(:disk, "stick")
    expect again.status() == 409 and again.text_at("error") == "already_marked"
    expect mark(:serial, "stick").status() == 201
    expect mark(:address, "AA-BB-CC-00-00-01").text_at("value") == "aa:bb:cc:00:00:01"
    for bad in ["To be filled by O.E.M.", ""] { expect mark(:serial, bad).status() == 400 }

    kill()
    start([])
    expect listed("/marks", "kind") == ["address", "serial", "disk"]
    expect mark(:disk, "stick").text_at("error") == "already_marked"
  })
}

test "a mark has a reported clue's limits, and an unknown one gets 404" {
  with_server(() => {
    for bad in ["x".repeat(257), " ", "00-00-00-00-00-00"] {
      expect mark(:address, bad).status() == 400
    }

    expect technician().post("/marks", `{"kind":"hostname","value":"ann"}`).status() == 400
    expect listed("/marks", "id") == [] and mark(:disk, "x".repeat(256)).status() == 201
    expect technician().get("/marks/x").status() == 404 and lift("x").status() == 404
    expect separate("x").status() == 404
  })
}

test "an agent can't make, see, lift or separate a mark" {
  with_server(() => {
    path = "/marks/{mark(:disk, "stick").text_at("id")}"
    expect agent_client().post("/marks", `{"kind":"disk","value":"d"}`).status() == 403
    expect agent_client().get("/marks").status() == 403 and agent_client().get(path).status() == 403
    expect agent_client().post("{path}/{each("lift", "separate")}", "").status() == 403
  })
}

test "a mark is lifted once, and marking its clue again makes a new one" {
  with_server(() => {
    var ids = List<Text>()
    for _ in 0..4 {
      id = mark(:disk, "stick").text_at("id")
      expect ids.all(earlier => lift(earlier).text_at("error") == "already_lifted")
      lifted = lift(id)
      expect lifted.status() == 200 and lifted.text_at("lifted.technician") == "tess"
      expect lift(id).status() == 409
      ids.push(id)
    }

    expect listed("/marks", "id") == ids.reversed()
  })
}

test "when two technicians mark a clue at once, only one succeeds" {
  with_server(() => {
    replies = simulate(only: [], () => tasks.map_index(2, _ => mark(:disk, "stick")))
    expect replies.map(reply => reply.status()).sorted() == [201, 409]
  })
}

test "a marked stick keeps a bench's PCs apart, and is still shown and found" {
  with_server(reinstall_time: 0s, () => {
    _ = mark(:disk, "stick")
    for i in 1..=5 { expect enrolled("p{i}", bench_pc(i)).told == "keep new p{i}" }
    expect machines().size == 5 and listed("/cases", "id") == []
    expect listed("/sightings?kind=disk&value=stick", "record") == ["p1", "p2", "p3", "p4", "p5"]
    expect shown_machine("p2") == "unnamed:  / d2, stick / dock"
    expect enrolled("q", bench_pc(2)).told == "keep doubtful q" and candidates("q") == ["p2 40 []"]
  })
}

test "a marked clue doesn't make a clone pass for a repair, until it's lifted" {
  with_server(reinstall_time: 0s, () => {
    a = enrolled("a", parts(" / D1, stick / n1"))
    id = mark(:disk, "stick").text_at("id")
    var clone = Agent { ..a, hardware: parts(" / D2, stick / n2") }
    expect clone.check_in() == "replace cloned"

    expect lift(id).status() == 200
    var repaired = Agent { ..a, hardware: parts(" / D3, stick / n1") }
    expect repaired.check_in() == "keep repaired"
  })
}

test "a template's marked clues keep its machines apart, and still count in an exact match" {
  with_server(reinstall_time: 0s, () => {
    _ = (mark(:serial, "T"), mark(:disk, "Q"))
    for i in 1..=3 {
      expect enrolled("v{i}", parts("T / Q / n{i}")).told == "keep new v{i}"
    }

    expect enrolled("w", parts("T / Q / n2")).told == "keep doubtful w"
    expect candidates("w") == ["v2 30 []"]
  })
}

test "a marked clue still counts in telling whether one was replaced, and only for its own kind" {
  with_server(reinstall_time: 0s, () => {
    _ = (enrolled("a", parts("S / D / dock")), mark(:address, "dock"), mark(:serial, "D"))
    expect enrolled("b", parts("S / D2 / other")).told == "keep doubtful b"
    expect candidates("b") == [`a 50 ["other_address"]`]
    expect enrolled("c", parts(" / D / dock")).told == "keep doubtful c"
      and candidates("c") == ["a 40 []"]
  })
}

// ## The cases that a mark opens

test "marking a clue questions each resume that needed it, and moves nothing" {
  with_server(reinstall_time: 0s, () => {
    _ = merged_bench(pcs: 4)
    id = mark_stick(open_cases: 3)
    expect machines() == ["p1"] and listed("/cases", "id") == ["p2", "p3", "p4"]
    for record in ["p2", "p3", "p4"] {
      case = technician().get("/cases/{record}")
      expect case.text_at("mark") == id and case.json_at("overlaps") == "null"
      expect candidates(record) == ["p1 30 []"]
      expect case.json_at("candidates.0.evidence")
        == `[{"kind":"address","value":"dock","machines":1}]`
    }

    expect settle("p2", "p1").status() == 200 and settle("p3", none).status() == 200
    expect machines() == ["p1", "p3"] and open_cases(id) == 1
  })
}

test "marks add up, and a case outlasts them and keeps its machine in question" {
  with_server(reinstall_time: 0s, () => {
    hardware = parts("S / D / dock")
    _ = enrolled("a", hardware)
    expect enrolled("b", hardware).told == "resume reinstalled a"
    of_dock = mark(:address, "dock").text_at("id")
    expect listed("/cases", "id") == []
    of_disk = mark(:disk, "D").text_at("id")
    expect candidates("b") == ["a 50 []"] and (open_cases(of_dock), open_cases(of_disk)) == (0, 1)

    expect lift(of_dock).status() == 200 and lift(of_disk).int_at("open_cases") == 1
    expect listed("/cases", "id") == ["b"] and lift(of_disk).text_at("error") == "already_lifted"
    expect enrolled("c", hardware).told == "keep doubtful c"
    expect candidates("c") == [`a 120 ["in_question"]`]
    expect technician().get("/cases/c").json_at("mark") == "null"

    expect settle("b", "a").status() == 200
    for made in [mark(:serial, "S"), mark(:disk, "D")] {
      expect made.status() == 201 and made.int_at("open_cases") == 0
    }
  })
}

test "a mark's cases are settled in order, and a resume that still has 70 gets none" {
  with_server(reinstall_time: 0s, () => {
    _ = enrolled("a", parts("T / D1 / dock"))
    _ = (enrolled("b", parts("T / D2 / dock")), enrolled("c", parts("T / D2 / dock")))
    _ = enrolled("d", parts("T / D2 / "))
    expect machines() == ["a"] and listed("/merges", "into") == ["b", "b", "a"]
    id = mark(:serial, "T").text_at("id")
    expect listed("/cases", "id") == ["b", "d"]
    expect candidates("b") == ["a 30 []"] and candidates("d") == ["a 40 []"]

    expect_to_wait("d", "a", first: "b")
    expect settle("b", none).status() == 200 and settle("d", "b").status() == 200
    expect_nothing_to_separate(id)
    expect listed("/machines/a/records", "id") == ["a"]
    expect listed("/machines/b/records", "id") == ["b", "c", "d"]
  })
}

test "a record keeps the case that it has, whether a check-in or a mark came first" {
  with_server(reinstall_time: 0s, () => {
    var p1 = enrolled("p1", bench_pc(1))
    _ = (enrolled("p2", bench_pc(2)), p1.check_in(), enrolled("x", laptop("x")))
    overlap = technician().get("/cases/p2").body
    made = mark(:disk, "stick")
    case = technician().get("/cases/p2")
    expect case.body == overlap and case.int_at("candidates.0.score") == 70
    expect case.text_at("overlaps") == "p1" and case.json_at("mark") == "null"
    expect made.int_at("open_cases") == 1
    expect listed("/cases", "id") == ["p2"] and machines() == ["p1", "x"]

    _ = (enrolled("y", laptop("x")), mark(:serial, "serial-x"), mark(:disk, "disk-x"))
    _ = Agent { record: "x", machine: "x", counter: 1, hardware: Hardware {} }.send("n")
    expect technician().get("/cases/y").json_at("overlaps") == "null"
    expect candidates("y") == ["x 30 []"]
  })
}

test "looking back goes by the points that a clue had then" {
  (sharers_before, sharers_after, cases) = each((1, 0, 1), (0, 2, 0))
  with_server(reinstall_time: 0s, () => {
    _ = enrolled("a", parts("S / D / dock"))
    for i in 0..sharers_before { _ = enrolled("{i}", parts(" / / dock")) }
    expect enrolled("b", parts("S / D / dock")).told == "resume reinstalled a"
    for i in 0..sharers_after { _ = enrolled("{i}", parts(" / / dock")) }
    expect mark(:serial, "S").int_at("open_cases") == cases
  })
}

test "a merge that was undone, or made by hand, gets no case" {
  with_server(reinstall_time: 0s, () => {
    _ = merged_bench(pcs: 3)
    for id in listed("/merges", "id") { _ = undo(id) }
    expect merge("p3", "p1").status() == 201
    expect mark(:disk, "stick").status() == 201 and listed("/cases", "id") == []
  })
}

test "an enrollment that races a mark either stays apart or is questioned" {
  with_server(reinstall_time: 0s, () => {
    _ = enrolled("p1", bench_pc(1))
    p2 = Agent { record: "p2", hardware: bench_pc(2) }
    replies = simulate(only: [], () => tasks.map_index(2, i => if i == 0 {
      p2.send("n")
    } else {
      mark(:disk, "stick")
    }))

    is_resumed = replies[0].text_at("action") == "resume"
    expect is_resumed == (replies[0].text_at("check_in") < replies[1].text_at("id"))
    expect listed("/cases", "id").size == if is_resumed { 1 } else { 0 }
  })
}

test "whatever fails, a mark comes with all of its cases or not at all" {
  with_server(reinstall_time: 0s, () => {
    _ = merged_bench(pcs: 4)
    _ = simulate(() => mark(:disk, "stick"))
    expect listed("/cases", "id").size == 3 * listed("/marks", "id").size
  })
}

// ## Separating

test "separating gives each of a bench's PCs its own machine, even once the mark is lifted" {
  with_server(reinstall_time: 0s, () => {
    _ = merged_bench(pcs: 4)
    id = mark_stick(open_cases: 3)
    if each(true, false) { _ = lift(id) }
    separated = separate(id)
    expect separated.status() == 200 and separated.int_at("open_cases") == 0
    expect machines() == ["p1", "p2", "p3", "p4"] and machines().all(pc => history(pc).size == 1)
    expect listed("/merges", "undone.technician") == ["tess", "tess", "tess"]
    for field, value in Map.of_pairs([("outcome", "different"), ("technician", "tess")]) {
      expect listed("/cases?status=settled", "settled.{field}") == [value, value, value]
    }

    var p2 = Agent { record: "p2", machine: "p1", hardware: bench_pc(2) }
    expect p2.check_in() == "replace unchanged" and p2.machine == "p2"
    expect_nothing_to_separate(id)
  })
}

test "separating takes along what's under a resume, and leaves other cases as they are" {
  with_server(reinstall_time: 0s, () => {
    _ = enrolled("a", parts("T / D1 / dock"))
    _ = (enrolled("b", parts("T / D2 / dock")), enrolled("c", parts("T / D2 / dock")))
    _ = (enrolled("d", parts("T / D2 / ")), enrolled("x", laptop("x")), enrolled("y", laptop("x")))
    _ = (merge("x", "d"), mark(:serial, "serial-x"), mark(:disk, "disk-x"))
    id = mark(:serial, "T").text_at("id")
    _ = mark(:address, "dock")
    expect listed("/cases", "id") == ["y", "b", "d", "c"]

    expect separate(id).status() == 200 and listed("/cases", "id") == ["y", "c"]
    records = machines().map(machine => listed("/machines/{machine}/records", "id").join(" "))
    expect records == ["a", "b c", "d x y"]
  })
}

test "separating doesn't match records again, so a PC that was installed twice may become two" {
  with_server(reinstall_time: 0s, () => {
    _ = (enrolled("p1", bench_pc(1)), enrolled("p2", bench_pc(2)), enrolled("again", bench_pc(2)))
    _ = separate(mark(:disk, "stick").text_at("id"))
    expect machines() == ["again", "p1", "p2"] and listed("/cases", "id") == []
  })
}

test "a ruling of same that races a separation either stands or is refused" {
  with_server(reinstall_time: 0s, () => {
    _ = merged_bench(pcs: 4)
    id = mark_stick(open_cases: 3)
    replies = simulate(only: [], () => tasks.map_index(2, i => if i == 0 {
      settle("p3", "p1")
    } else {
      separate(id)
    }))

    expect replies[1].status() == 200 and listed("/cases", "id") == []
    if replies[0].status() == 200 {
      expect machines() == ["p1", "p2", "p4"]
    } else {
      expect replies[0].text_at("error") == "already_settled" and machines().size == 4
    }
  })
}

test "whatever fails, all of a mark's cases are separated or none is" {
  with_server(reinstall_time: 0s, () => {
    _ = merged_bench(pcs: 4, apart: 1h)
    id = mark_stick(open_cases: 3)
    _ = simulate(() => separate(id))
    expect (machines().size, open_cases(id)) is (1, 3) | (4, 0)
  })
}

// "p1" checks in, and questions nineteen wrong resumes and its own reinstall "q".
fn question_twenty_resumes() {
  var p1 = merged_bench(pcs: 20)
  expect enrolled("q", bench_pc(1)).machine == "p1"
  p1.hardware = parts(" / D1 / desk")
  expect p1.check_in() == "keep unchanged" and listed("/cases", "id").size == 20
}

test "separating also settles the cases that a check-in opened about resumes that needed the clue" {
  with_server(reinstall_time: 0s, () => {
    question_twenty_resumes()
    cases = technician().get("/cases").body
    id = mark_stick(open_cases: 19)
    expect technician().get("/cases").body == cases
    expect technician().get("/marks").int_at("items.0.open_cases") == 19

    expect separate(id).int_at("open_cases") == 0 and machines().size == 20
    expect listed("/cases", "id") == ["q"] and listed("/machines/p1/records", "id") == ["p1", "q"]
    case = technician().get("/cases/p2")
    expect case.text_at("settled.outcome") == "different" and case.json_at("mark") == "null"
    expect case.text_at("settled.technician") == "tess"
  })
}

test "a mark that's lifted, or isn't in their evidence, leaves those cases alone" {
  with_server(reinstall_time: 0s, () => {
    question_twenty_resumes()
    (stick, other) = (mark(:disk, "stick").text_at("id"), mark(:disk, "other").text_at("id"))
    expect (open_cases(stick), open_cases(other)) == (19, 0)
    expect_nothing_to_separate(other)
    expect lift(stick).int_at("open_cases") == 0
    for id in [stick, other] { expect_nothing_to_separate(id) }
    expect machines() == ["p1"] and listed("/cases", "id").size == 20

    // A new mark of the clue has them again, and the lifted one still doesn't.
    expect mark(:disk, "stick").int_at("open_cases") == 19 and open_cases(stick) == 0
  })
}

test "such a case counts for each mark in its evidence, once they add up and until it's settled" {
  with_server(reinstall_time: 0s, () => {
    var a = enrolled("a", parts("S / D / dock"))
    _ = (enrolled("b", a.hardware), enrolled("c", a.hardware), a.check_in())
    of_dock = mark(:address, "dock").text_at("id")
    expect open_cases(of_dock) == 0 and mark(:disk, "dock").int_at("open_cases") == 0
    of_disk = mark(:disk, "D").text_at("id")
    expect (open_cases(of_dock), open_cases(of_disk)) == (2, 2)

    expect settle("b", "a").status() == 200 and separate(of_dock).status() == 200
    expect machines() == ["a", "c"] and open_cases(of_disk) == 0
  })
}

// A check-in opens the cases about "p2" and "p3", and the mark opens the one about "y".
fn mark_with_both_kinds_of_case() -> Text {
  var p1 = merged_bench(pcs: 3)
  _ = p1.check_in()
  for record in ["x", "y"] { _ = enrolled(record, parts("S / stick / ")) }
  id = mark_stick(open_cases: 3)
  expect machines() == ["p1", "x"]
  id
}

test "whatever fails, a mark's own cases and a check-in's are all separated or none is" {
  with_server(reinstall_time: 0s, () => {
    id = mark_with_both_kinds_of_case()
    _ = simulate(() => separate(id))
    expect (machines().size, open_cases(id)) is (2, 3) | (5, 0)
  })
}

test "a separation that races the mark's lifting takes all of a check-in's cases or none" {
  with_server(reinstall_time: 0s, () => {
    id = mark_with_both_kinds_of_case()
    replies = simulate(only: [], () => tasks.map_index(2, i => if i == 0 {
      lift(id)
    } else {
      separate(id)
    }))

    was_lifted = replies[1].json_at("lifted") != "null"
    expect machines() == if was_lifted { ["p1", "x", "y"] } else { ["p1", "p2", "p3", "x", "y"] }
  })
}

// ## The whole service

type Steps = List<Step> where it.size <= 24

test "the server agrees with a plain model of the fleet" (steps: Steps) {
  set_time_limit(5m)
  with_server(() => model.follow(steps))
}

test "it still agrees after many merges and undos" {
  set_time_limit(5m)
  steps = model.busy_steps(each(0..16), 80)
  with_server(() => model.follow(steps))
}

test "it agrees about machines whose parts change a few at a time" {
  set_time_limit(5m)
  steps = model.lifelike_steps(each(0..24), 120)
  with_server(() => model.follow(steps))
}

test "it agrees about rulings on resumes that are merged into each other" {
  set_time_limit(5m)
  steps = model.tangled_steps(each(0..12), rounds: 2)
  with_server(() => model.follow(steps))
}

test "it agrees about a PC that gets one mainboard after another" {
  set_time_limit(5m)
  steps = model.mainboard_steps(each(0..12))
  with_server(() => model.follow(steps))
}

test "it agrees while clues are marked and lifted" {
  set_time_limit(5m)
  seed = each(0..8)
  others = each(model.lifelike_steps(seed, 80), model.tangled_steps(seed, rounds: 2))
  with_server(() => model.follow(model.with_marks(seed, others)))
}

test "it agrees that separating many cases at once is like settling them one by one" {
  set_time_limit(5m)
  steps = model.template_steps(each(0..16), is_noticed: each(false, true))
  with_server(() => model.follow(steps))
}

test "it agrees while a relay forwards check-ins out of order" {
  set_time_limit(5m)
  seed = each(0..6)
  others = each(model.lifelike_steps(seed, 50), model.tangled_steps(seed, rounds: 1))
  with_server(() => model.follow(model.with_a_relay(seed, others)))
}

// Passes through a resume, an overlap, a doubtful match, a ruling, a merge, an undo and a mark.
fn set_up_fleet(name: Str) -> Customer {
  var first = enrolled("{name}-1", laptop(name))
  wait(10m)
  _ = (enrolled("{name}-2", laptop(name)), first.check_in())
  for i in 3..=4 { _ = enrolled("{name}-{i}", laptop(name)) }
  _ = settle("{name}-3", none)
  _ = undo(merge("{name}-3", "{name}-1").text_at("id"))
  _ = merge("{name}-3", "{name}-1")
  _ = technician().get("/sightings?kind=serial&value=serial-{name}")
  _ = lift(mark(:serial, "serial-{name}").text_at("id"))
  _ = separate(mark(:disk, "disk-{name}").text_at("id"))
  Customer {
    people: [agent_client()],
    staff: [technician()],
    staff_only: ["/machines/*", "/sightings", "/merges/*", "/cases/*", "/marks/*"],
  }
}

test "only technicians can use the routes that aren't for agents" {
  set_time_limit(5m)
  access_test.run(with_server, set_up_fleet, [:shared("/enrollments"), :shared("/check-ins")])
}

test "a token that's in both lists is an agent's" {
  with_server(for_agents: technician_token, () => {
    expect technician().get("/machines").status() == 403
  })
}

test "neither an agent nor a stranger can tell what another machine has reported" {
  set_time_limit(5m)

  // Outsiders try every word and request of the first world, and an agent may learn that a guess is
  // right. So the secret is a check-in, with more clues, that only the second world has.
  theirs = Agent { record: "theirs", machine: "theirs", hardware: parts("s1 / d1 / a1") }
  with_secrets = Agent { ..theirs, counter: 1, hardware: parts("s1, s2 / d1, d2 / a1, a2") }
  two_worlds.run(with_server, worlds => {
    _ = (enrolled("mine", laptop("mine")), theirs.send("n"))
    _ = worlds.secretly_either(
      owner: technician(),
      outsiders: [agent_client(), anonymous()],
      () => theirs.send("n"),
      () => with_secrets.send("secret"),
    )

    // This evens up the counters, and leaves the last known clues in place.
    _ = Agent { ..theirs, counter: 2, hardware: Hardware {} }.send("n")
    _ = Agent { record: "mine", machine: "mine", counter: 1, hardware: laptop("mine") }.send("m")
    _ = Agent { record: "theirs", hardware: laptop("guess") }.send("guess")
  })
}

test "no sequence of requests breaks a rule" (seed: request_search.Seed) {
  set_time_limit(5m)
  request_search.run(with_server, seed, set_up_fleet)
}
