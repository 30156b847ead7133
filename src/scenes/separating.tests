// Settling all of a mark's cases at once.
import tasks
import server/scenarios
import ./helpers/fleet { Agent, bench_pc, enrolled, laptop, parts }
import ./helpers/server { with_server }
import ./helpers/setups { mark_stick, merged_bench }
import ./helpers/technician {
  expect_nothing_to_separate, history, lift, listed, machines, mark, merge, open_cases, separate,
  settle, technician,
}

with scenarios

// "p1" checks in, and questions nineteen wrong resumes and its own reinstall "q".
fn question_twenty_resumes() {
  var p1 = merged_bench(pcs: 20)
  expect enrolled("q", bench_pc(1)).machine == "p1"
  p1.hardware = parts(" / D1 / desk")
  expect p1.check_in() == "keep unchanged" and listed("/cases", "id").size == 20
}

// A check-in opens the cases about "p2" and "p3", and the mark opens the one about "y".
fn mark_with_both_kinds_of_case() -> Text {
  var p1 = merged_bench(pcs: 3)
  _ = p1.check_in()
  for record in ["x", "y"] { _ = enrolled(record, parts("S / stick / ")) }
  id = mark_stick(open_cases: 3)
  expect machines() == ["p1", "x"]
  id
}

test "separating gives each of a bench's PCs its own machine, even once the mark is lifted" {
  with_server(reinstall_time: 0s, () => {
    _ = merged_bench(pcs: 4)
    id = mark_stick(open_cases: 3)
    if each(true, false) { _ = lift(id) }
    separated = separate(id)
    expect separated.status() == 200 and separated.int_at("open_cases") == 0
    expect machines() == ["p1", "p2", "p3", "p4"] and machines().all(pc => history(pc).size == 1)
    expect listed("/merges", "undone.technician") == ["tess", "tess", "tess"]
    for field, value in Map.of_pairs([("outcome", "different"), ("technician", "tess")]) {
      expect listed("/cases?status=settled", "settled.{field}") == [value, value, value]
    }

    var p2 = Agent { record: "p2", machine: "p1", hardware: bench_pc(2) }
    expect p2.check_in() == "replace unchanged" and p2.machine == "p2"
    expect_nothing_to_separate(id)
  })
}

test "separating takes along what's under a resume, and leaves other cases as they are" {
  with_server(reinstall_time: 0s, () => {
    _ = enrolled("a", parts("T / D1 / dock"))
    _ = (enrolled("b", parts("T / D2 / dock")), enrolled("c", parts("T / D2 / dock")))
    _ = (enrolled("d", parts("T / D2 / ")), enrolled("x", laptop("x")), enrolled("y", laptop("x")))
    _ = (merge("x", "d"), mark(:serial, "serial-x"), mark(:disk, "disk-x"))
    id = mark(:serial, "T").text_at("id")
    _ = mark(:address, "dock")
    expect listed("/cases", "id") == ["y", "b", "d", "c"]

    expect separate(id).status() == 200 and listed("/cases", "id") == ["y", "c"]
    records = machines().map(machine => listed("/machines/{machine}/records", "id").join(" "))
    expect records == ["a", "b c", "d x y"]
  })
}

test "separating doesn't match records again, so a PC that was installed twice may become two" {
  with_server(reinstall_time: 0s, () => {
    _ = (enrolled("p1", bench_pc(1)), enrolled("p2", bench_pc(2)), enrolled("again", bench_pc(2)))
    _ = separate(mark(:disk, "stick").text_at("id"))
    expect machines() == ["again", "p1", "p2"] and listed("/cases", "id") == []
  })
}

test "a ruling of same that races a separation either stands or is refused" {
  with_server(reinstall_time: 0s, () => {
    _ = merged_bench(pcs: 4)
    id = mark_stick(open_cases: 3)
    replies = simulate(only: [], () => tasks.map_index(2, i => if i == 0 {
      settle("p3", "p1")
    } else {
      separate(id)
    }))

    expect replies[1].status() == 200 and listed("/cases", "id") == []
    if replies[0].status() == 200 {
      expect machines() == ["p1", "p2", "p4"]
    } else {
      expect replies[0].text_at("error") == "already_settled" and machines().size == 4
    }
  })
}

test "whatever fails, all of a mark's cases are separated or none is" {
  with_server(reinstall_time: 0s, () => {
    _ = merged_bench(pcs: 4, apart: 1h)
    id = mark_stick(open_cases: 3)
    _ = simulate(() => separate(id))
    expect (machines().size, open_cases(id)) is (1, 3) | (4, 0)
  })
}

test "separating also settles the cases that a check-in opened about resumes that needed the clue" {
  with_server(reinstall_time: 0s, () => {
    question_twenty_resumes()
    cases = technician().get("/cases").body
    id = mark_stick(open_cases: 19)
    expect technician().get("/cases").body == cases
    expect technician().get("/marks").int_at("items.0.open_cases") == 19

    expect separate(id).int_at("open_cases") == 0 and machines().size == 20
    expect listed("/cases", "id") == ["q"] and listed("/machines/p1/records", "id") == ["p1", "q"]
    case = technician().get("/cases/p2")
    expect case.text_at("settled.outcome") == "different" and case.json_at("mark") == "null"
    expect case.text_at("settled.technician") == "tess"
  })
}

test "a mark that's lifted, or isn't in their evidence, leaves those cases alone" {
  with_server(reinstall_time: 0s, () => {
    question_twenty_resumes()
    (stick, other) = (mark(:disk, "stick").text_at("id"), mark(:disk, "other").text_at("id"))
    expect (open_cases(stick), open_cases(other)) == (19, 0)
    expect_nothing_to_separate(other)
    expect lift(stick).int_at("open_cases") == 0
    for id in [stick, other] { expect_nothing_to_separate(id) }
    expect machines() == ["p1"] and listed("/cases", "id").size == 20

    // A new mark of the clue has them again, and the lifted one still doesn't.
    expect mark(:disk, "stick").int_at("open_cases") == 19 and open_cases(stick) == 0
  })
}

test "such a case counts for each mark in its evidence, once they add up and until it's settled" {
  with_server(reinstall_time: 0s, () => {
    var a = enrolled("a", parts("S / D / dock"))
    _ = (enrolled("b", a.hardware), enrolled("c", a.hardware), a.check_in())
    of_dock = mark(:address, "dock").text_at("id")
    expect open_cases(of_dock) == 0 and mark(:disk, "dock").int_at("open_cases") == 0
    of_disk = mark(:disk, "D").text_at("id")
    expect (open_cases(of_dock), open_cases(of_disk)) == (2, 2)

    expect settle("b", "a").status() == 200 and separate(of_dock).status() == 200
    expect machines() == ["a", "c"] and open_cases(of_disk) == 0
  })
}

test "whatever fails, a mark's own cases and a check-in's are all separated or none is" {
  with_server(reinstall_time: 0s, () => {
    id = mark_with_both_kinds_of_case()
    _ = simulate(() => separate(id))
    expect (machines().size, open_cases(id)) is (2, 3) | (5, 0)
  })
}

test "a separation that races the mark's lifting takes all of a check-in's cases or none" {
  with_server(reinstall_time: 0s, () => {
    id = mark_with_both_kinds_of_case()
    replies = simulate(only: [], () => tasks.map_index(2, i => if i == 0 {
      lift(id)
    } else {
      separate(id)
    }))

    was_lifted = replies[1].json_at("lifted") != "null"
    expect machines() == if was_lifted { ["p1", "x", "y"] } else { ["p1", "p2", "p3", "x", "y"] }
  })
}
