// Records form trees, and each tree is one machine, named for the record at its top. A merge hangs
// one tree under a record of another, and undoing it cuts that one link. Check-ins stay with the
// record that made them, so neither has any to move.
import ./state { Record, Records }

// A record's ancestors all exist, and agree with it about what's above them.
pub spec fn is_forest(records: Records) -> Bool {
  every id: Text {
    if records.row(id) is some(record) {
      every at in 0..record.ancestors.size {
        records.row(record.ancestors[at]) is some(above)
          and above.ancestors == record.ancestors[at + 1..]
      }
    }
  }
}

// The machine that owns the check-ins of the record `id`.
pub spec fn owner(records: Records, id: Text) -> Text? {
  record = try records.row(id)
  if record.ancestors.size == 0 { id } else { record.ancestors[record.ancestors.size - 1] }
}

// Whether the record `id` is `top`, or is merged into it directly or through others.
pub spec fn is_under(records: Records, id: Text, top: Text) -> Bool {
  records.row(id) is some(record) and (id == top or record.ancestors.has(top))
}

// Whether `now` is `was` but for its ancestors, which are these.
spec fn is_relinked(now: Record?, was: Record, ancestors: [Text]) -> Bool {
  now is some(record)
    and record.ancestors == ancestors
    and Record { ..record, ancestors: was.ancestors } == was
}

pub spec fn is_attached(after: Records, before: Records, from: Text, into: Text) -> Bool {
  before.row(into) is some(target) and every id: Text {
    if before.row(id) is some(was) and owner(before, id) == from {
      is_relinked(after.row(id), was, was.ancestors + ([into] + target.ancestors))
    } else {
      after.row(id) == before.row(id)
    }
  }
}

// Hangs the machine `from` under the record `into`.
pub fn attach(edit records: Records, from: Text, into: Text) {
  claim is_attached(records, old records, from, into)

  target = records.get(into) else panic("a record is never removed")
  path: List<Text> = [into] + target.ancestors
  ids = records.all_with_key(it => it.machine, from).keys()
  prove every id: Text { ids.has(id) == (owner(records, id) == from) }
  for done, id in ids {
    invariant every other: Text {
      if (old records).row(other) is some(was) and ids[..done].has(other) {
        is_relinked(records.row(other), was, was.ancestors + path)
      } else {
        records.row(other) == (old records).row(other)
      }
    }

    _ = records.update(id, record => record.ancestors += path)
  }
}

spec fn ancestors_through(record: Record, id: Text, top: Text) -> [Text] {
  if id == top { return [] }
  if record.ancestors.find(top) is some(at) { record.ancestors[..at + 1] } else { record.ancestors }
}

pub spec fn is_detached(after: Records, before: Records, from: Text) -> Bool {
  before.row(from) is not none and every id: Text {
    if before.row(id) is some(was) and owner(before, id) == owner(before, from) {
      is_relinked(after.row(id), was, ancestors_through(was, id, from))
    } else {
      after.row(id) == before.row(id)
    }
  }
}

// Whether the record `id` is one of `tops`, or is merged into one directly or through others.
pub spec fn is_under_any(records: Records, id: Text, tops: [Text]) -> Bool {
  any top in tops { is_under(records, id, top) }
}

spec fn ancestors_through_nearest(record: Record, id: Text, tops: [Text]) -> [Text] {
  if tops.has(id) { return [] }
  nearest = record.ancestors.find_where(above => tops.has(above))
  if nearest is some(at) { record.ancestors[..at + 1] } else { record.ancestors }
}

spec fn is_in_machine_of_any(records: Records, id: Text, tops: [Text]) -> Bool {
  any top in tops { owner(records, id) == owner(records, top) }
}

pub spec fn are_detached(after: Records, before: Records, tops: [Text]) -> Bool {
  (every top in tops { before.row(top) is not none }) and every id: Text {
    if before.row(id) is some(was) and is_in_machine_of_any(before, id, tops) {
      is_relinked(after.row(id), was, ancestors_through_nearest(was, id, tops))
    } else {
      after.row(id) == before.row(id)
    }
  }
}

// Makes each of `tops` a machine again. A record that's under some of them goes with the nearest.
// It reads each machine once, since thousands of them may be leaving the same one.
pub fn detach(edit records: Records, tops: [Text]) {
  claim are_detached(records, old records, tops)
  claim if is_forest(old records) { is_forest(records) }

  // One change can only write so much, so it leaves the rest of a machine's rows alone.
  claim before Records.update(_, id, _) { is_under_any(old records, id, tops) }

  leaving = Set.of(tops)
  ids = machine_members(records, tops).filter(id => {
    leaving.has(id) or records.read(id, row => row.ancestors.any(up => leaving.has(up))) == true
  })

  prove every id: Text {
    ids.has(id) == (is_in_machine_of_any(records, id, tops) and is_under_any(records, id, tops))
  }

  for done, id in ids {
    invariant every other: Text {
      if (old records).row(other) is some(was) and ids[..done].has(other) {
        is_relinked(records.row(other), was, ancestors_through_nearest(was, other, tops))
      } else {
        records.row(other) == (old records).row(other)
      }
    }

    _ = records.update(id, record => cut_above(edit record, id, leaving))
  }

  proof if is_forest(old records) { detaching_several_keeps_a_forest(records, old records, tops) }
}

// Returns every record of the machines that these are part of.
fn machine_members(records: Records, ids: [Text]) -> List<Text> {
  claim every id in ids { records.row(id) is not none }
  claim every id: Text { result.has(id) == is_in_machine_of_any(records, id, ids) }

  var machines = Set<Text>(), members = List<Text>()
  for id in ids {
    invariant every one: Text {
      members.has(one) == (owner(records, one) is some(top) and machines.has(top))
    }

    machine = records.read(id, row => row.machine(id)) else panic("a record is never removed")
    if machines.has(machine) { continue }
    machines.add(machine)
    found = records.all_with_key(it => it.machine, machine).keys()
    prove every one: Text { found.has(one) == (owner(records, one) == machine) }
    members += found
  }

  members
}

fn cut_above(edit record: Record, id: Text, tops: Set<Text>) {
  if tops.has(id) {
    record.ancestors.clear()
  } else if record.ancestors.find_where(above => tops.has(above)) is some(at) {
    record.ancestors.truncate(at + 1)
  }
}

// ## What follows from those

// Every record is part of a machine that exists, and isn't itself part of another.
pub proof fn each_record_has_one_machine(records: Records, id: Text) {
  require is_forest(records), records.row(id) is not none
  claim owner(records, id) is some(machine) and owner(records, machine) == machine
}

pub spec fn can_attach(records: Records, from: Text, into: Text) -> Bool {
  owner(records, from) == from and owner(records, into) != from
}

pub proof fn attaching_keeps_a_forest(after: Records, before: Records, from: Text, into: Text) {
  require is_forest(before), can_attach(before, from, into), is_attached(after, before, from, into)
  claim is_forest(after)
}

pub proof fn detaching_keeps_a_forest(after: Records, before: Records, from: Text) {
  require is_forest(before), is_detached(after, before, from)
  claim is_forest(after)
}

pub proof fn detaching_several_keeps_a_forest(after: Records, before: Records, tops: [Text]) {
  require is_forest(before), are_detached(after, before, tops)
  claim is_forest(after)
}

// Detaching several at once comes to the same as detaching them one by one, in any order.
pub proof fn detaching_one_more(
  last: Records,
  middle: Records,
  first: Records,
  tops: [Text],
  from: Text,
  all: [Text],
) {
  require is_forest(first), are_detached(middle, first, tops), is_detached(last, middle, from)
  require every id: Text { all.has(id) == (tops.has(id) or id == from) }
  claim are_detached(last, first, all)
}

// A merge leaves all of the machine's records under `from`, and no later merge takes one out.
pub proof fn attaching_keeps_subtrees(
  after: Records,
  before: Records,
  from: Text,
  into: Text,
  id: Text,
  top: Text,
) {
  require is_attached(after, before, from, into)
  claim if owner(before, id) == from { is_under(after, id, from) }
  claim if is_under(before, id, top) { is_under(after, id, top) }
}

// Whatever has happened since the merge, just the records under `from` go back to it.
pub proof fn detaching_moves_one_subtree(after: Records, before: Records, from: Text, id: Text) {
  require is_forest(before), is_detached(after, before, from)
  claim owner(after, id) == if is_under(before, id, from) { some(from) } else { owner(before, id) }
}

pub proof fn undo_restores_every_record(
  first: Records,
  merged: Records,
  undone: Records,
  from: Text,
  into: Text,
  id: Text,
) {
  require is_forest(first), can_attach(first, from, into)
  require is_attached(merged, first, from, into), is_detached(undone, merged, from)
  claim undone.row(id) == first.row(id)
}
