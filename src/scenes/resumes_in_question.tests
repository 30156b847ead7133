// Resumes that an older installation's check-in has put in question.
import tasks
import server/scenarios { wait }
import ./helpers/fleet { Agent, enrolled, laptop, parts }
import ./helpers/server { with_server }
import ./helpers/setups { question_a_resume }
import ./helpers/technician { candidates, listed, machines, merge, settle, technician, undo }

with scenarios

test "a resume is questioned if the older installation checks in again" {
  with_server(() => {
    var first = enrolled("a", laptop("a"))
    wait(1h)
    var second = enrolled("b", laptop("a"))
    expect second.check_in() == "keep unchanged" and listed("/cases", "id") == []
    expect first.check_in() == "keep unchanged" and listed("/cases", "id") == ["b"]
    expect technician().get("/cases/b").text_at("overlaps") == "a"

    ruling = each("dual boot", "clone", "undo")
    reply = match ruling {
      "dual boot" => settle("b", "a")
      "clone" => settle("b", none)
      else => undo(listed("/merges", "id")[0])
    }

    expect reply.status() == 200
    expect second.check_in()
      == if ruling == "dual boot" { "keep unchanged" } else { "replace unchanged" }
    expect machines().size == if ruling == "dual boot" { 1 } else { 2 }

    // It isn't asked again.
    _ = first.check_in()
    expect listed("/cases", "id") == []
  })
}

test "only the resumes that overlap a live installation are questioned" {
  with_server(reinstall_time: 0s, () => {
    _ = enrolled("a", laptop("a"))
    var live = enrolled("b", laptop("a"))
    _ = (enrolled("c", laptop("a")), enrolled("d", laptop("a")), enrolled("e", laptop("e")))
    _ = merge("e", "a")
    _ = live.check_in()
    expect listed("/cases", "id") == ["c", "d"]
  })
}

test "nothing resumes a machine while one of its resumes is in question" {
  with_server(reinstall_time: 0s, () => {
    question_a_resume()
    expect enrolled("c", parts("S / D / nic3")).told == "keep doubtful c"
    expect candidates("c") == [`a 90 ["in_question"]`]
  })
}

test "a machine can be resumed again once the question is settled" {
  with_server(reinstall_time: 0s, () => {
    question_a_resume()
    expect settle("b", "a").status() == 200
    expect enrolled("c", parts("S / D / nic3")).told == "resume reinstalled a"
  })
}

test "a machine is in question until the last such case is settled, but not for other cases" {
  with_server(reinstall_time: 0s, () => {
    var a = enrolled("a", laptop("a"))
    _ = (enrolled("b", laptop("a")), enrolled("c", laptop("a")), a.check_in())
    expect settle("b", "a").status() == 200
    expect enrolled("d", parts("serial-a / / address-a")).told == "keep doubtful d"
    expect candidates("d") == [`a 80 ["in_question"]`]

    // This leaves the machine with a record whose case is open, but isn't about a resume.
    expect settle("c", "a").status() == 200 and merge("a", "d").status() == 201
    expect listed("/cases", "id") == ["d"]
    expect enrolled("e", laptop("a")).told == "resume reinstalled d"
  })
}

test "a question follows its record through a technician's merge and undo" {
  with_server(() => {
    question_a_resume()
    _ = enrolled("x", laptop("x"))
    id = merge("a", "x").text_at("id")
    is_undone = each(true, false)
    if is_undone { _ = undo(id) }
    wait(1h)
    expect enrolled("y", laptop("x")).told
      == if is_undone { "resume reinstalled x" } else { "keep doubtful y" }
  })
}

test "a copy is kept from a machine in question too, and its objections are in order" {
  with_server(() => {
    question_a_resume()
    var twin = Agent { record: "a", machine: "a", counter: 1, hardware: parts("S2 / D / nic3") }
    expect twin.check_in() == "replace doubtful"
    objections = `["other_serial","still_active","copied","other_address","in_question"]`
    expect candidates(twin.record) == ["a 40 {objections}"]
  })
}

test "an enrollment that races the older installation's check-in is questioned either way" {
  with_server(reinstall_time: 0s, () => {
    a = Agent { ..enrolled("a", laptop("a")), counter: 1 }
    _ = enrolled("b", laptop("a"))
    agents = [a, Agent { record: "c", hardware: laptop("a") }]
    answers = simulate(only: [], () => tasks.map_index(2, i => agents[i].send("n")))
    expect listed("/cases", "id").sorted() == ["b", "c"]
    was_first = answers[1].text_at("check_in") < answers[0].text_at("check_in")
    expect answers[1].text_at("action") == if was_first { "resume" } else { "keep" }
  })
}

test "a twenty-first PC stays apart once twenty that looked alike have checked in" {
  with_server(reinstall_time: 0s, () => {
    var pcs = List.filled_by(20, i => enrolled("{i + 1}", parts(" / D{i + 1}, stick / dock")))
    for edit pc in pcs { _ = pc.check_in() }
    expect machines() == ["1"] and listed("/cases", "id").size == 19
    expect enrolled("21", parts(" / D21, stick / dock")).told == "keep doubtful 21"
    expect candidates("21") == [`1 70 ["in_question"]`]
  })
}

test "a ruling of same is never questioned again, and its case still says so after an undo" {
  with_server(reinstall_time: 0s, () => {
    var z = enrolled("z", parts("S / D / n")), b = enrolled("b", z.hardware)
    expect b.told == "resume reinstalled z"
    _ = z.check_in()
    expect settle("b", "z").status() == 200 and listed("/machines/z/records", "id") == ["b", "z"]
    for _ in 0..2 {
      expect b.check_in() == "keep unchanged" and z.check_in() == "keep unchanged"
      expect listed("/cases", "id") == []
    }

    expect undo(listed("/merges", "id")[0]).status() == 200 and machines() == ["b", "z"]
    expect technician().get("/cases/b").text_at("settled.outcome") == "same"
  })
}
