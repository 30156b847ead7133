// The rules that every change to the stored data has to follow.
part of state

fn State.link_matches_merge(self, id: Text) -> Bool {
  record = @records.get(id) else return false
  standing = @merges.all_with_key(it => it.standing, id).values()
  standing.map(merge => merge.into) == record.ancestors.first_items(1)
}

pub proof fn new_state_is_a_forest() { claim lineage.is_forest(State {}.records) }

pub State is saved_state.Stored {
  fn rules(before: State, after: State, edit tx: Tx) {
    State { records, merges, cases, marks, check_ins, sightings: _, is_upgraded: _ } = after

    records_stay = records.all_changes(before.records, (_, _, record) => record is not none)
    kept_records_stay = tx.keeps_rule("a record is never removed", records_stay)
    proved require kept_records_stay

    // So each record, and each check-in with it, always belongs to exactly one machine.
    if not tx.skips_proof {
      proved require if lineage.is_forest(before.records) { lineage.is_forest(records) }
    }

    history_is_fixed = check_ins.all_old_rows(before.check_ins, _ => false)
    kept_history = tx.keeps_rule("a check-in is never changed, moved or removed", history_is_fixed)
    proved require kept_history

    are_filed = check_ins.all_changes(before.check_ins, ((record_id, id), _, check_in) => {
      records.get(record_id) is some(record)
        and record.last_check_in == id
        and (check_in?.counter == record.counter or check_in?.finding == :late)
    })

    kept_filed = tx.keeps_rule("a new check-in is the latest of its record", are_filed)
    proved require kept_filed

    // With the rules above and below, this means that a record never has two check-ins with one
    // counter.
    are_fresh = check_ins.all_changes(before.check_ins, ((record_id, _), _, new_row) => {
      (some(record), some(check_in)) = (before.records.get(record_id), new_row) else return true
      check_in.counter > record.counter or check_in.finding == :late
    })

    none_fall = records.all_changes(before.records, (_, old_record, new_record) => {
      (some(was), some(now)) = (old_record, new_record) else return true
      now.counter >= was.counter
    })

    kept_counters = tx.keeps_rule("a record never accepts a used counter", are_fresh and none_fall)
    proved require kept_counters

    fill_gaps = check_ins.all_changes(before.check_ins, ((record_id, _), _, new_row) => {
      some(CheckIn { finding: :late, counter, .. }) = new_row else return true
      before.records.get(record_id) is some(record)
        and counter < record.counter
        and not before.has_used_counter(record_id, counter)
    })

    tx.guard_rule("a late check-in has a counter that its record skipped", fill_gaps)
    if not tx.skips_proof {
      proved require if promises.is_valid(before) { fill_gaps }
    }

    are_old_news = check_ins.all_changes(before.check_ins, ((record_id, _), _, check_in) => {
      if check_in?.finding != :late { return true }
      before.records.get(record_id) is some(was)
        and records.get(record_id) is some(now)
        and now.counter == was.counter
        and now.hostname == was.hostname
        and now.hardware == was.hardware
    })

    kept_details = tx.keeps_rule(
      "a late check-in never changes its record's counter, hostname or hardware",
      are_old_news,
    )

    proved require kept_details

    sightings_stay = after.sightings.all_old_rows(before.sightings, _ => false)
    kept_sightings = tx.keeps_rule("a sighting is never changed or removed", sightings_stay)
    proved require kept_sightings

    // So a clue can't look rarer than it is, or be credited to a record that never reported it.
    if not tx.skips_proof {
      proved require if sightings.match_check_ins(before) { sightings.match_check_ins(after) }
    }

    merges_stay = merges.all_changes(before.merges, (_, old_merge, new_merge) => {
      was = old_merge else return true
      was.undone is none and new_merge is some(now) and Merge { ..now, undone: none } == was
    })

    kept_merges = tx.keeps_rule("a merge can only be undone, and only once", merges_stay)
    proved require kept_merges

    are_noted = records.all_changes(before.records, (id, _, _) => after.link_matches_merge(id))
      and merges.all_changes(before.merges, (_, _, merge) => {
        merge is some(changed) and after.link_matches_merge(changed.from)
      })

    tx.guard_rule("a record is merged just when there's a merge to undo", are_noted)

    stay_settled = cases.all_changes(before.cases, (_, old_case, new_case) => {
      new_case is not none and (old_case?.settled is none)
    })

    kept_settled = tx.keeps_rule("a case is settled only once, and never removed", stay_settled)
    proved require kept_settled

    // Otherwise a machine could stop being in question without a ruling.
    cases_are_fixed = cases.all_changes(before.cases, (_, old_case, new_case) => {
      (some(was), some(now)) = (old_case, new_case) else return true
      Case { ..now, settled: was.settled } == was
    })

    kept_cases = tx.keeps_rule("a case only changes by being settled", cases_are_fixed)
    proved require kept_cases

    marks_stay = marks.all_changes(before.marks, (_, old_mark, new_mark) => {
      was = old_mark else return true
      was.lifted is none and new_mark is some(now) and Mark { ..now, lifted: none } == was
    })

    kept_marks = tx.keeps_rule("a mark can only be lifted, and only once", marks_stay)
    proved require kept_marks

    // A check-in never leaves its record, so that stays in its machine too.
    has_same_marks = marks.all_changes(before.marks, (_, _, _) => false)
    nothing_moves = has_same_marks or records.all_changes(before.records, (_, _, _) => false)
    kept_in_place = tx.keeps_rule("marking and lifting change no record", nothing_moves)
    proved require kept_in_place

    if not tx.skips_proof {
      proved require if promises.is_valid(before) { promises.is_valid(after) }
      proved require if promises.is_valid(before) { promises.resumes_are_safe(before, after) }
      proved require if promises.is_valid(before) {
        promises.overlaps_are_questioned(before, after)
      }

      proved require if promises.is_valid(before) { promises.duplicates_are_noticed(before, after) }
      proved require promises.old_news_is_not_shown(before, after)
    }

    if tx.role < technician_role {
      is_automatic = merges.all_old_rows(before.merges, _ => false)
        and merges.all_new_values(before.merges, merge => merge.technician, name => name is none)
        and cases.all_new_values(before.cases, case => case.settled, settled => settled is none)
      tx.guard_rule("only a technician merges by hand, undoes or settles", is_automatic)
      tx.guard_rule("only a technician marks or lifts", has_same_marks)
    }
  }
}
