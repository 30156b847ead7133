// These tests break each rule in `State.rules` on purpose. The routes never do, so nothing else
// would notice if a rule were weakened or removed.

fn sample_record(counter: Int) -> Record {
  Record {
    hostname: none,
    hardware: Hardware {},
    copied_from: none,
    counter,
    first_seen: Moment.epoch(),
    last_seen: Moment.epoch(),
    last_check_in: "c{counter}",
  }
}

fn sample_check_in(counter: Int, nonce: Str = "n") -> CheckIn {
  CheckIn { at: Moment.epoch(), sent_as: "a", counter, nonce, hardware: Hardware {}, finding: :new }
}

fn sample_merge(is_undone: Bool) -> Merge {
  signature = Signature { at: Moment.epoch(), technician: "tess" }
  undone = if is_undone { some(signature) } else { none }
  Merge { from: "b", into: "a", at: Moment.epoch(), technician: "tess", undone }
}

fn sample_case(is_settled: Bool) -> Case {
  settlement = Settlement { outcome: :same, at: Moment.epoch(), technician: "tess" }
  Case {
    opened: Moment.epoch(),
    candidates: [],
    overlaps: "a",
    settled: if is_settled { some(settlement) } else { none },
  }
}

fn sample_mark(is_lifted: Bool) -> Mark {
  signature = Signature { at: Moment.epoch(), technician: "tess" }
  lifted = if is_lifted { some(signature) } else { none }
  Mark { kind: :disk, value: "d", at: Moment.epoch(), technician: "tess", lifted }
}

// Returns the name of the rule that this edit breaks, if any.
fn broken_by(make_edit: fn(edit State), role: Int = 0) -> Text? {
  var before = State {}
  before.records.insert("a", sample_record(1))
  before.records.insert("b", Record { ..sample_record(1), ancestors: ["a"] })
  before.check_ins.insert(("a", "c1"), sample_check_in(1))
  before.records.insert("gappy", sample_record(3))
  for counter in [1, 3] {
    before.check_ins.insert(("gappy", "c{counter}"), sample_check_in(counter, "gappy"))
  }

  before.sightings.insert(("disk", "d", "a"), Moment.epoch())
  before.merges.insert("standing", sample_merge(is_undone: false))
  before.merges.insert("undone", sample_merge(is_undone: true))
  before.cases.insert("open", sample_case(is_settled: false))
  before.cases.insert("settled", sample_case(is_settled: true))
  before.marks.insert("standing", sample_mark(is_lifted: false))
  before.marks.insert("lifted", sample_mark(is_lifted: true))
  var after = copy before, tx = saved_state.fake_tx("someone", Moment.epoch(), role)
  make_edit(edit after)
  saved_state.run_rules(before, after, edit tx)
  tx.broken_rule.map(rule => "{rule.text()}")
}

test "a record is never removed" {
  expect broken_by(state => state.records.remove("a")) == "a record is never removed"
}

test "a check-in is never changed, moved or removed" {
  rule = "a check-in is never changed, moved or removed"
  expect broken_by(state => state.check_ins.remove(("a", "c1"))) == rule
  expect broken_by(state => state.check_ins.put(("a", "c1"), sample_check_in(1, "m"))) == rule
}

test "a new check-in is the latest of its record" {
  rule = "a new check-in is the latest of its record"
  expect broken_by(state => state.check_ins.put(("x", "c2"), sample_check_in(2))) == rule
  expect broken_by(state => state.check_ins.put(("a", "c2"), sample_check_in(1, "m"))) == rule
  expect broken_by(state => {
    state.records.put("a", sample_record(2))
    state.check_ins.put(("a", "c2"), sample_check_in(2))
  }) is none
}

test "a record never accepts a used counter" {
  rule = "a record never accepts a used counter"
  expect broken_by(state => state.records.put("a", sample_record(0))) == rule
  expect broken_by(state => {
    state.records.put("a", Record { ..sample_record(1), last_check_in: "c2" })
    state.check_ins.put(("a", "c2"), sample_check_in(1, "m"))
  }) == rule
}

// Files a late check-in under the record "gappy", which then becomes `record`.
fn file_late(edit state: State, counter: Int, record: Record = sample_record(3)) {
  state.records.put("gappy", Record { ..record, last_check_in: "c4" })
  late = CheckIn { ..sample_check_in(counter, "late"), finding: :late }
  state.check_ins.put(("gappy", "c4"), late)
}

test "a late check-in has a counter that its record skipped" {
  rule = "a late check-in has a counter that its record skipped"
  expect broken_by(state => file_late(edit state, each(1, 3, 4))) == rule
  expect broken_by(state => file_late(edit state, 2)) is none
}

test "a late check-in never changes its record's counter, hostname or hardware" {
  changed = each(
    sample_record(4),
    Record { ..sample_record(3), hostname: "old" },
    Record { ..sample_record(3), hardware: Hardware { addresses: ["old"] } },
  )

  broken = broken_by(state => file_late(edit state, 2, changed))
  expect broken == "a late check-in never changes its record's counter, hostname or hardware"
}

test "a sighting is never changed or removed" {
  rule = "a sighting is never changed or removed"
  key = ("disk", "d", "a")
  expect broken_by(state => state.sightings.remove(key)) == rule
  expect broken_by(state => state.sightings.put(key, Moment.epoch() + 1s)) == rule
  expect broken_by(state => state.sightings.put(("disk", "d", "b"), Moment.epoch())) is none
}

test "a merge can only be undone, and only once" {
  rule = "a merge can only be undone, and only once"
  (standing, redirected) = (sample_merge(false), Merge { ..sample_merge(false), into: "c" })
  expect broken_by(state => state.merges.remove("standing"), technician_role) == rule
  expect broken_by(state => state.merges.put("standing", redirected), technician_role) == rule
  expect broken_by(state => state.merges.put("undone", standing), technician_role) == rule
}

test "a record is merged just when there's a merge to undo" {
  rule = "a record is merged just when there's a merge to undo"
  (merged, undone) = (Record { ..sample_record(1), ancestors: ["a"] }, sample_merge(true))
  expect broken_by(state => state.records.put("c", merged), technician_role) == rule
  expect broken_by(state => state.records.put("b", sample_record(1)), technician_role) == rule
  expect broken_by(state => state.merges.put("standing", undone), technician_role) == rule
}

test "a case is settled only once, and never removed" {
  rule = "a case is settled only once, and never removed"
  expect broken_by(state => state.cases.remove("open"), technician_role) == rule
  expect broken_by(state => state.cases.put("settled", sample_case(false)), technician_role) == rule
}

test "a case only changes by being settled" {
  case = sample_case(is_settled: each(false, true))
  changed = each(
    Case { ..case, overlaps: none },
    Case { ..case, mark: "standing" },
    Case { ..case, opened: Moment.epoch() + 1s },
    Case { ..case, candidates: [Candidate { record: "a", evidence: [] }] },
  )

  broken = broken_by(state => state.cases.put("open", changed), technician_role)
  expect broken == "a case only changes by being settled"
}

test "only a technician merges by hand, undoes or settles" {
  action = each(0..3)
  role = each(0, technician_role)
  broken = broken_by(
    state => match action {
      0 => {
        state.merges.put("standing", sample_merge(is_undone: true))
        state.records.put("b", sample_record(1))
      }
      1 => {
        state.merges.put("another", Merge { ..sample_merge(is_undone: false), from: "c" })
        state.records.put("c", Record { ..sample_record(1), ancestors: ["a"] })
      }
      else => state.cases.put("open", sample_case(is_settled: true))
    },
    role,
  )

  rule = "only a technician merges by hand, undoes or settles"
  expect if role == technician_role { broken is none } else { broken == rule }
}

test "a mark can only be lifted, and only once" {
  rule = "a mark can only be lifted, and only once"
  reworded = Mark { ..sample_mark(false), value: "e" }
  relifted = Mark { ..sample_mark(true), lifted: Signature { at: Moment.epoch(), technician: "x" } }
  expect broken_by(state => state.marks.remove("standing"), technician_role) == rule
  expect broken_by(state => state.marks.put("standing", reworded), technician_role) == rule
  expect broken_by(state => state.marks.put("lifted", relifted), technician_role) == rule
}

test "marking and lifting change no record" {
  id = each("another", "standing")
  broken = broken_by(state => {
    state.marks.put(id, sample_mark(is_lifted: true))
    state.merges.put("standing", sample_merge(is_undone: true))
    state.records.put("b", sample_record(1))
  }, technician_role)

  expect broken == "marking and lifting change no record"
}

test "only a technician marks or lifts" {
  (id, mark) = each(
    ("another", Mark { ..sample_mark(is_lifted: false), value: "e" }),
    ("standing", sample_mark(is_lifted: true)),
  )

  expect broken_by(state => state.marks.put(id, mark)) == "only a technician marks or lifts"
  expect broken_by(state => state.marks.put(id, mark), technician_role) is none
}
