// Earlier builds didn't note in a record that its last check-in was late. This does so from the
// history, once, before any request is served. If it's cut short, the next start does it again.
import server/rules
import server/store
import /src/promises
import /src/state { State, database }

// A change may write 64 MiB, and rewrites the whole of each record.
const records_per_change = 100

pub fn run() {
  if database.state().is_upgraded { return }
  behind = store.read_state(database.state(), state => {
    ids = state.records.all().keys()
    ids.filter(id => state.record(id).last_on_time() != last_on_time_on_file(state, id))
  })

  for ids in behind.chunks(records_per_change) {
    database.change(rules.no_caller(), (state, _) => {
      for id in ids { note_last_on_time(edit state, id) }
    })
  }

  database.change(rules.no_caller(), (state, _) => state.is_upgraded = true)
}

fn note_last_on_time(edit state: State, id: Text) {
  on_time = last_on_time_on_file(state, id)
  _ = state.records.update(id, record => record.last_before_late = on_time)
}

// At most ten late check-ins come in a row, so this doesn't read far.
fn last_on_time_on_file(state: State, record: Text) -> Text {
  claim promises.is_last_on_time(state, record, result)

  for row in state.check_ins.all().under(record).reversed() {
    (_, id) = row.key()
    if row.value().finding != :late { return id }
  }

  panic("the check-in that made a record wasn't late")
}
