// Records form trees, and each tree is one machine, named for the record at its top. A merge hangs
// one tree under a record of another, and undoing it cuts that one link. Check-ins stay with the
// record that made them, so neither has any to move.
import ./state { Record, Records }

// Hangs the machine `from` under the record `into`.
pub fn attach(edit records: Records, from: Text, into: Text) {
  target = records.get(into) else panic("a record is never removed")
  path: List<Text> = [into] + target.ancestors
  for id in records.all_with_key(it => it.machine, from).keys() {
    _ = records.update(id, record => record.ancestors += path)
  }
}

// Makes `from` a machine again, along with every record under it.
pub fn detach(edit records: Records, from: Text) {
  top = records.get(from) else panic("a record is never removed")
  for id in records.all_with_key(it => it.machine, top.machine(from)).keys() {
    _ = records.update(id, record => cut_above(edit record, id, from))
  }
}

fn cut_above(edit record: Record, id: Text, top: Text) {
  if id == top {
    record.ancestors.clear()
  } else if record.ancestors.find(top) is some(at) {
    record.ancestors.truncate(at + 1)
  }
}
