// The rules that every change to the stored data has to follow.
part of state

pub State is saved_state.Stored {
  // `guard_rule` and `keeps_rule` check a rule on each change, and a `proved require` has it proved
  // of every route. That only works here, and not in a function that this calls.
  fn rules(before: State, after: State, edit tx: Tx) {
    // A new table has to be named here, so that it isn't left without rules by mistake.
    State { records, merges: _, cases: _, marks: _, check_ins: _, sightings: _, is_upgraded: _ } =
      after

    kept_records_stay = tx.keeps_rule("a record is never removed", removes_no_record(before, after))
    proved require kept_records_stay

    // So each record, and each check-in with it, always belongs to exactly one machine.
    if not tx.skips_proof {
      proved require if lineage.is_forest(before.records) { lineage.is_forest(records) }
    }

    kept_history = tx.keeps_rule(
      "a check-in is never changed, moved or removed",
      edits_no_check_in(before, after),
    )
    proved require kept_history

    kept_filed = tx.keeps_rule(
      "a new check-in is the latest of its record",
      new_check_ins_are_latest(before, after),
    )
    proved require kept_filed

    kept_counters =
      tx.keeps_rule("a record never accepts a used counter", counters_only_rise(before, after))
    proved require kept_counters

    were_skipped = late_counters_were_skipped(before, after)
    tx.guard_rule("a late check-in has a counter that its record skipped", were_skipped)
    if not tx.skips_proof {
      proved require if promises.is_valid(before) { were_skipped }
    }

    kept_details = tx.keeps_rule(
      "a late check-in never changes its record's counter, hostname or hardware",
      late_check_ins_leave_details(before, after),
    )
    proved require kept_details

    kept_sightings =
      tx.keeps_rule("a sighting is never changed or removed", edits_no_sighting(before, after))
    proved require kept_sightings

    // So a clue can't look rarer than it is, or be credited to a record that never reported it.
    if not tx.skips_proof {
      proved require if sightings.match_check_ins(before) { sightings.match_check_ins(after) }
    }

    kept_merges =
      tx.keeps_rule("a merge can only be undone, and only once", only_undoes_merges(before, after))
    proved require kept_merges

    tx.guard_rule(
      "a record is merged just when there's a merge to undo",
      merges_match_records(before, after),
    )

    kept_settled = tx.keeps_rule(
      "a case is settled only once, and never removed",
      only_edits_open_cases(before, after),
    )
    proved require kept_settled

    kept_cases =
      tx.keeps_rule("a case only changes by being settled", only_settles_cases(before, after))
    proved require kept_cases

    kept_marks =
      tx.keeps_rule("a mark can only be lifted, and only once", only_lifts_marks(before, after))
    proved require kept_marks

    kept_in_place =
      tx.keeps_rule("marking and lifting change no record", marks_change_no_record(before, after))
    proved require kept_in_place

    if not tx.skips_proof {
      proved require if promises.is_valid(before) { promises.is_valid(after) }
      proved require if promises.is_valid(before) { promises.resumes_are_safe(before, after) }
      proved require if promises.is_valid(before) {
        promises.overlaps_are_questioned(before, after)
      }

      proved require if promises.is_valid(before) { promises.duplicates_are_noticed(before, after) }
      proved require promises.late_check_ins_are_not_shown(before, after)
    }

    if tx.role < technician_role {
      tx.guard_rule(
        "only a technician merges by hand, undoes or settles",
        is_automatic(before, after),
      )
      tx.guard_rule("only a technician marks or lifts", has_same_marks(before, after))
    }
  }
}

// ## Records and sightings

pub proof fn new_state_is_a_forest() { claim lineage.is_forest(State {}.records) }

fn removes_no_record(before: State, after: State) -> Bool {
  after.records.all_changes(before.records, (_, _, record) => record is not none)
}

fn edits_no_sighting(before: State, after: State) -> Bool {
  after.sightings.all_old_rows(before.sightings, _ => false)
}

// ## Check-ins

fn edits_no_check_in(before: State, after: State) -> Bool {
  after.check_ins.all_old_rows(before.check_ins, _ => false)
}

fn new_check_ins_are_latest(before: State, after: State) -> Bool {
  after.check_ins.all_changes(before.check_ins, ((record_id, id), _, check_in) => {
    after.records.get(record_id) is some(record)
      and record.last_check_in == id
      and (check_in?.counter == record.counter or check_in?.finding == :late)
  })
}

// `new_check_ins_are_latest` makes a record's counter the highest that it has accepted, so any
// that's above it is unused. A late check-in's is left to `late_counters_were_skipped`.
fn counters_only_rise(before: State, after: State) -> Bool {
  are_above = after.check_ins.all_changes(before.check_ins, ((record_id, _), _, new_row) => {
    (some(record), some(check_in)) = (before.records.get(record_id), new_row) else return true
    check_in.counter > record.counter or check_in.finding == :late
  })

  are_above and after.records.all_changes(before.records, (_, old_record, new_record) => {
    (some(was), some(now)) = (old_record, new_record) else return true
    now.counter >= was.counter
  })
}

fn late_counters_were_skipped(before: State, after: State) -> Bool {
  after.check_ins.all_changes(before.check_ins, ((record_id, _), _, new_row) => {
    some(CheckIn { finding: :late, counter, .. }) = new_row else return true
    before.records.get(record_id) is some(record)
      and counter < record.counter
      and not before.has_used_counter(record_id, counter)
  })
}

fn late_check_ins_leave_details(before: State, after: State) -> Bool {
  after.check_ins.all_changes(before.check_ins, ((record_id, _), _, check_in) => {
    if check_in?.finding != :late { return true }
    before.records.get(record_id) is some(was)
      and after.records.get(record_id) is some(now)
      and now.counter == was.counter
      and now.hostname == was.hostname
      and now.hardware == was.hardware
  })
}

// ## Merges and cases

fn only_undoes_merges(before: State, after: State) -> Bool {
  after.merges.all_changes(before.merges, (_, old_merge, new_merge) => {
    was = old_merge else return true
    was.undone is none and new_merge is some(now) and Merge { ..now, undone: none } == was
  })
}

fn merges_match_records(before: State, after: State) -> Bool {
  after.records.all_changes(before.records, (id, _, _) => after.link_matches_merge(id))
    and after.merges.all_changes(before.merges, (_, _, merge) => {
      merge is some(changed) and after.link_matches_merge(changed.from)
    })
}

fn State.link_matches_merge(self, id: Text) -> Bool {
  record = @records.get(id) else return false
  standing = @merges.all_with_key(it => it.standing, id).values()
  standing.map(merge => merge.into) == record.ancestors.first_items(1)
}

fn only_edits_open_cases(before: State, after: State) -> Bool {
  after.cases.all_changes(before.cases, (_, old_case, new_case) => {
    new_case is not none and (old_case?.settled is none)
  })
}

// Otherwise a machine could stop being in question without a ruling.
fn only_settles_cases(before: State, after: State) -> Bool {
  after.cases.all_changes(before.cases, (_, old_case, new_case) => {
    (some(was), some(now)) = (old_case, new_case) else return true
    Case { ..now, settled: was.settled } == was
  })
}

// Whether it does no more to merges and cases than the service may do on its own.
fn is_automatic(before: State, after: State) -> Bool {
  State { merges, cases, .. } = after
  merges.all_old_rows(before.merges, _ => false)
    and merges.all_new_values(before.merges, merge => merge.technician, name => name is none)
    and cases.all_new_values(before.cases, case => case.settled, settled => settled is none)
}

// ## Marks

fn only_lifts_marks(before: State, after: State) -> Bool {
  after.marks.all_changes(before.marks, (_, old_mark, new_mark) => {
    was = old_mark else return true
    was.lifted is none and new_mark is some(now) and Mark { ..now, lifted: none } == was
  })
}

// A check-in never leaves its record, so that stays in its machine too.
fn marks_change_no_record(before: State, after: State) -> Bool {
  has_same_marks(before, after) or after.records.all_changes(before.records, (_, _, _) => false)
}

fn has_same_marks(before: State, after: State) -> Bool {
  after.marks.all_changes(before.marks, (_, _, _) => false)
}
