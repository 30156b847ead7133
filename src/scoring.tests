fn candidate(record: Str, clues: [(Kind, Int)]) -> Candidate {
  evidence = clues.map(((kind, machines)) => Evidence { kind, value: "x", machines })
  Candidate { record, evidence }
}

fn outcome(candidates: [Candidate]) -> Text {
  match decide(candidates) {
    :new => "new"
    :resume(chosen) => "resume {chosen.record}"
    :doubtful(plausible) => "doubt {plausible.map(one => one.record).join(" ")}"
  }
}

fn alone(clues: [(Kind, Int)]) -> Text { outcome([candidate("a", clues)]) }

test "any two kinds of clue resume a machine" {
  expect alone([(:serial, 1), (:disk, 1)]) == "resume a"
  expect alone([(:serial, 1), (:address, 1)]) == "resume a"
  expect alone([(:disk, 1), (:address, 1)]) == "resume a"
}

test "one kind of clue never does, however many of it match" {
  expect outcome([]) == "new"
  expect alone([(:address, 1), (:address, 1), (:address, 1)]) == "new"
  expect alone([(:disk, 1), (:disk, 1)]) == "doubt a"
  expect alone([(:serial, 1), (:serial, 1)]) == "doubt a"
}

test "a clue counts for half if two machines have it, and for nothing if three do" {
  expect candidate("a", [(:serial, 2), (:disk, 2), (:address, 2)]).score() == 60
  expect candidate("a", [(:serial, 3), (:disk, 3), (:address, 3)]).score() == 0
  expect candidate("a", [(:address, 3), (:address, 1), (:address, 2)]).score() == 30
  expect alone([(:serial, 1), (:address, each(2, 3))]) == "doubt a"
}

test "an objection leaves it to a technician" {
  perfect = candidate("a", [(:serial, 1), (:disk, 1), (:address, 1)])
  expect outcome([Candidate { ..perfect, objections: [each(Objection.all)] }]) == "doubt a"
}

test "the best candidate needs a clear lead" {
  (by_serial, by_disk) = (candidate("s", [(:serial, 1)]), candidate("d", [(:disk, 1)]))
  seventy = candidate("a", [(:disk, 1), (:address, 1)])
  expect outcome([by_disk, seventy]) == "resume a"
  expect outcome([by_serial, candidate("w", [(:address, 1)]), seventy]) == "doubt a s"
  expect outcome([seventy, Candidate { ..seventy, record: "b" }]) == "doubt a b"
}
