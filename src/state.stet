// The stored data, and the rules that every change to it has to follow.
import server/saved_state { Tx }
import server/store
import ./clues { Hardware }

// One installation of the agent.
pub data Record { hardware: Hardware, first_seen: Moment }

pub type State { pub records: store.Table<Text, Record> = store.Table() }
pub State is store.Tables

pub const database = saved_state.Database<State>.new()

pub State is saved_state.Stored {
  fn rules(before: State, after: State, edit tx: Tx) {
    State { records } = after

    records_stay = records.all_changes(before.records, (_, _, record) => record is not none)
    kept_records_stay = tx.keeps_rule("a record is never removed", records_stay)
    proved require kept_records_stay
  }
}
