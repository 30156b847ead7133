// Doubtful cases, and technicians' rulings on them.
import tasks
import server/scenarios { wait }
import /src/clues { Hardware }
import ./helpers/fleet { Agent, enrolled, laptop, parts }
import ./helpers/server { with_server }
import ./helpers/setups { question_a_resume }
import ./helpers/technician {
  candidates, expect_to_wait, listed, machines, merge, settle, technician, undo,
}

with scenarios

// Enrolls "a", and gives it a new mainboard. That could as well be a clone of its disk.
fn with_new_mainboard() -> Agent {
  var agent = enrolled("a", laptop("a"))
  wait(1h)
  agent.hardware = Hardware { ..laptop("board"), disks: agent.hardware.disks }
  expect agent.check_in() == "replace doubtful"
  agent
}

// Each of "y", "x", "z" and "w" resumes the one before, and then all are put in question.
fn question_a_chain() {
  var a = enrolled("a", parts("S / D / n"))
  for i, record in ["y", "x", "z", "w"] {
    wait(1h)
    _ = enrolled(record, parts("S / D / n{i}"))
    _ = Agent { record, machine: "a", counter: 1, hardware: parts("S / D / n{i + 1}") }.send("n")
  }

  _ = a.check_in()
  expect listed("/merges", "into") == ["z", "x", "y", "a"] and listed("/cases", "id").size == 4
}

test "a case shows its evidence, and a technician may rule either way" {
  with_server(() => {
    var agent = with_new_mainboard()
    expect listed("/cases", "id") == [agent.record]
    case = technician().get("/cases/{agent.record}")
    expect case.text_at("candidates.0.machine") == "a" and case.int_at("candidates.0.score") == 40
    expect case.json_at("candidates.0.objections") == `["other_serial","copied","other_address"]`

    if each(true, false) {
      expect settle(agent.record, "a").text_at("settled.outcome") == "same"
      expect agent.check_in() == "resume unchanged" and machines() == ["a"]
      wait(1h)
      expect enrolled("later", agent.hardware).told == "resume reinstalled a"
    } else {
      expect settle(agent.record, none).text_at("settled.technician") == "tess"
      expect agent.check_in() == "keep unchanged" and machines().size == 2
    }

    expect listed("/cases", "id") == [] and listed("/cases?status=settled", "id") == [agent.record]
    expect settle(agent.record, none).text_at("error") == "already_settled"
  })
}

test "a clone that's certain needs no technician" {
  with_server(() => {
    var original = enrolled("a", laptop("a"))
    var clone = Agent { ..original, hardware: Hardware { ..original.hardware, serials: ["other"] } }
    _ = original.check_in()
    expect clone.check_in() == "replace cloned" and listed("/cases", "id") == []
  })
}

test "merging a doubtful record by hand settles its case" {
  with_server(() => {
    agent = with_new_mainboard()
    _ = merge(agent.record, "a")
    expect technician().get("/cases/{agent.record}").text_at("settled.outcome") == "same"
  })
}

test "a ruling has to fit the machines as they are now" {
  with_server(() => {
    agent = with_new_mainboard()
    _ = enrolled("b", laptop("b"))
    expect settle(agent.record, "b").text_at("error") == "not_a_candidate"
    expect settle("b", none).status() == 404
    expect technician().post("/cases/{agent.record}/settle", `{"outcome":"same"}`).status() == 400

    _ = merge("a", agent.record)
    expect settle(agent.record, none).text_at("error") == "same_machine"
    expect settle(agent.record, agent.record).status() == 200 and listed("/merges", "id").size == 1
  })
}

test "when two technicians settle a case at once, only one ruling stands" {
  with_server(() => {
    for name in ["a", "twin"] { _ = enrolled(name, laptop("a")) }
    rulings: List<Text?> = ["a", none]
    replies = simulate(only: [], () => tasks.map_index(2, i => settle("twin", rulings[i])))
    expect replies.map(reply => reply.status()).sorted() == [200, 409]
    expect machines().size == if replies[0].status() == 200 { 1 } else { 2 }
  })
}

test "if several candidates are now one machine, a ruling of same chooses the first that's listed" {
  with_server(reinstall_time: 0s, () => {
    _ = (enrolled("a", parts(" / D / ")), enrolled("b", parts("S / / ")))
    expect enrolled("c", parts("S / D / ")).told == "keep doubtful c"
    expect candidates("c") == ["b 50 []", "a 40 []"]
    expect merge("b", "a").status() == 201 and settle("c", "a").status() == 200
    expect (listed("/merges", "from")[0], listed("/merges", "into")[0]) == ("c", "b")
  })
}

// ## The order of rulings

test "a resume can't be ruled the same while the one that it's merged into is in question" {
  with_server(reinstall_time: 0s, () => {
    var a = enrolled("a", parts("S / D / n1"))
    for record in ["b", "c"] {
      expect enrolled(record, parts("S / D / n2")).told == "resume reinstalled a"
    }

    _ = a.check_in()
    expect_to_wait("c", "a", first: "b")
    expect listed("/cases", "id") == ["b", "c"]
    expect settle("b", none).status() == 200 and listed("/machines/b/records", "id") == ["b", "c"]
    expect settle("c", "a").text_at("error") == "not_a_candidate"
    expect settle("c", "b").status() == 200
  })
}

test "nor can a newcomer whose candidate is a resume in question" {
  with_server(reinstall_time: 0s, () => {
    question_a_resume()
    expect enrolled("c", parts("S / D / nic2")).told == "keep doubtful c"
    expect technician().get("/cases/c").text_at("candidates.0.record") == "b"
    expect_to_wait("c", "a", first: "b")
    expect settle("b", "a").status() == 200 and settle("c", "a").status() == 200
    expect machines() == ["a"]
  })
}

test "of several cases in the way, the one under the fewest merges comes first" {
  with_server(() => {
    question_a_chain()
    for first in ["y", "x", "z"] {
      expect_to_wait("w", "a", first)
      expect settle(first, "a").status() == 200
    }

    expect settle("w", "a").status() == 200 and machines() == ["a"]
  })
}

test "the refusal has all of the longest id" {
  with_server(reinstall_time: 0s, () => {
    (a, longest) = (enrolled("a", parts("S / D / n1")), "Az_-09".pad_end(64, 'x'))
    for record in [longest, "c"] { _ = enrolled(record, parts("S / D / n2")) }
    _ = Agent { ..a, counter: 1 }.send("n")
    expect settle("c", "a").text_at("message").contains(longest)
  })
}

test "a case is in the way even if the candidate's record was merged under it by hand" {
  with_server(() => {
    question_a_resume()
    _ = (enrolled("x", laptop("x")), enrolled("y", laptop("x")))
    expect merge("x", "b").status() == 201
    expect_to_wait("y", "a", first: "b")
  })
}

test "other refusals come before that one, and it holds up nothing but a ruling of same" {
  with_server(() => {
    question_a_chain()
    expect settle("w", "z").text_at("error") == "not_a_candidate"
    expect settle("w", none).status() == 200
    expect settle("w", "a").text_at("error") == "already_settled"
    expect undo(listed("/merges", "id")[1]).status() == 200 and merge("z", "x").status() == 201
  })
}

test "a case isn't in the way if it's on another branch, or isn't about a resume" {
  with_server(() => {
    question_a_resume()
    wait(1h)
    expect enrolled("c", parts("S / D / nic1")).told == "keep doubtful c"
    expect settle("c", "a").status() == 200

    _ = (enrolled("x", laptop("x")), enrolled("y", laptop("x")), enrolled("z", laptop("x")))
    expect settle("z", "y").status() == 200 and listed("/cases", "id") == ["b", "y"]
  })
}

test "when two technicians rule at once, a ruling of same isn't overturned by the other" {
  with_server(() => {
    question_a_resume()
    wait(1h)
    _ = enrolled("c", parts("S / D / nic2"))
    rulings: List<(Text, Text?)> = [("c", "a"), ("b", none)]
    replies = simulate(only: [], () => tasks.map_index(2, i => settle(rulings[i].0, rulings[i].1)))
    expect replies.map(reply => reply.status()) == [409, 200] and machines() == ["a", "b", "c"]
  })
}
