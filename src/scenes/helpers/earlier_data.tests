// Data as an earlier build saved it.
import server/rules
import server/saved_state
import server/saved_state_disk
import /src/clues { Hardware }
import /src/intake { Policy, Report }
import /src/state { database }

// Files a report with its clues spelled just as they're given.
fn file(record: Text, counter: Int, hardware: Hardware, hostname: Text? = none) {
  report = Report { record, machine: record, counter, nonce: "n", hostname, hardware }

  database.change(rules.no_caller(), (state, tx) => {
    _ = intake.receive(edit state, edit tx, report, Policy { reinstall_time: 0s })
  })
}

// This is more than the upgrade takes in one change.
pub const repaired = 101

// It does nothing if there's data already.
pub fn save_data() {
  with saved_state.Store = saved_state_disk.open(database) {
    if database.state().records.size() > 0 { return }

    // The second differed only by an unset id, and was taken for a copy.
    file("unset", 0, Hardware { serials: ["u"], disks: ["eui.0000", "u1"] })
    file("unset", 0, Hardware { serials: ["u"], disks: ["u1"] })

    file("switch", 0, Hardware { addresses: ["3c22fb-104e01", "aa:bb:cc:00:11:22"] })

    // Each of these machines was repaired and reinstalled, and then had two late check-ins.
    for i in 0..repaired {
      was = Hardware { serials: ["s{i}"], disks: ["d{i}"], addresses: ["n{i}"] }
      for counter in [0, 3] { file("old-{i}", counter, was, "old") }
      file("new-{i}", 0, Hardware { ..was, disks: ["e{i}"] }, "new")
      for counter in [1, 2] { file("old-{i}", counter, was, "old") }
    }

    database.change(rules.no_caller(), (state, _) => {
      for id in state.records.all().keys() {
        _ = state.records.update(id, record => record.last_before_late = none)
      }
    })
  }
}
