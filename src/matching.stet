// Finds the known machines that a newcomer may be, and tells a repair from other hardware.
import ./clues { Clue, Hardware, Kind }
import ./lineage
import ./rulebook {
  counts, has_right_count, has_right_objections, is_contested, is_exact, is_in_question, is_shared,
  is_sound, mentions, is_eligible, is_fair, is_same_machine, score,
}
import ./scoring { Candidate, Decision, Evidence, Objection }
import ./sightings { is_sighted }
import ./state { State }

// An installation that has just been given a new record.
pub data Newcomer {
  record: Text,
  hardware: Hardware,
  copied_from: Text? = none,  // the record whose identity it came with
  is_clone: Bool = false,  // whether it's certain to be on other hardware than that record
  quiet_since: Moment,  // A machine that has checked in since then can't have been reinstalled.
}

pub fn identify(state: State, newcomer: Newcomer) -> Decision {
  claim rulebook.is_right(result, state, newcomer)
  claim if result is :resume(chosen) {
    scoring.has_two_kinds(chosen.evidence)
      and is_sound(state, newcomer.hardware, chosen.record, chosen.evidence)
      and not is_in_question(state, chosen.record)
      and rulebook.score_left(state.marks, chosen.evidence) >= 70
  }

  all = candidates(state, newcomer)
  prove every one in all {
    scoring.wins(one, all) == rulebook.is_due_to_resume(state, newcomer, one)
  } by {
    the_winner_is_due(state, newcomer, all, one)
  }

  decision = scoring.decide(all)
  proof if decision is :resume(chosen) {
    rulebook.what_is_left_gives_the_score(state.marks, chosen.evidence, chosen)
  }

  // A machine's duplicates make its own clues look shared, so the next one may score nothing.
  if decision is :new and first_twin(state, newcomer) is some(twin) { return :doubtful([twin]) }
  decision
}

// Of the known records that show exactly the newcomer's hardware, returns the one made first.
fn first_twin(state: State, newcomer: Newcomer) -> Candidate? {
  claim if result is some(twin) {
    rulebook.is_first_twin(state, newcomer, twin)
  } else {
    not rulebook.has_twin(state, newcomer)
  }

  if not newcomer.hardware.has_several_kinds() { return none }
  twins = state.records_showing(newcomer.hardware).filter(id => id != newcomer.record)
  prove every id: Text { twins.has(id) == rulebook.is_twin(state, newcomer, id) }
  record = try state.made_first(twins)
  evidence = evidence_by_record(state, newcomer.hardware).get(record) else []
  with_objections(state, newcomer, Candidate { record, evidence })
}

// Whether there's a fair candidate for each machine that scores at all, and only one.
spec fn are_the_candidates(state: State, newcomer: Newcomer, all: [Candidate]) -> Bool {
  (every one in all {
    is_fair(state, newcomer, one) and one.score() == score(state, newcomer.hardware, one.record)
  })
    and (every one in all {
      every other in all {
        if is_same_machine(state, one.record, other.record) { one.record == other.record }
      }
    })
    and every record: Text {
      if is_eligible(newcomer, record) and score(state, newcomer.hardware, record) > 0 {
        any one in all { is_same_machine(state, record, one.record) }
      }
    }
}

proof fn the_winner_is_due(state: State, newcomer: Newcomer, all: [Candidate], one: Candidate) {
  require are_the_candidates(state, newcomer, all), all.has(one)
  claim scoring.wins(one, all) == rulebook.is_due_to_resume(state, newcomer, one)
}

fn candidates(state: State, newcomer: Newcomer) -> List<Candidate> {
  claim are_the_candidates(state, newcomer, result)

  best = best_by_machine(state, newcomer)
  best.values().map(kept => with_objections(state, newcomer, kept.candidate))
}

type Rank = (Int, Bool, Int)
data Ranked { candidate: Candidate, rank: Rank }

fn best_by_machine(state: State, newcomer: Newcomer) -> Map<Text, Ranked> {
  claim every machine, kept in result { stands_for(state, newcomer, kept.candidate, machine) }
  claim every record: Text {
    score(state, newcomer.hardware, record) == 0 or is_considered(state, newcomer, result, record)
  }

  var best = Map<Text, Ranked>()
  found = evidence_by_record(state, newcomer.hardware)
  for record, evidence in found {
    invariant every machine, kept in best { stands_for(state, newcomer, kept.candidate, machine) }
    invariant every _, kept in best {
      kept.rank == rank_of(state, newcomer.hardware, kept.candidate)
    }

    invariant every id: Text {
      if found.has(id) and not _rest.has(id) { is_considered(state, newcomer, best, id) }
    }

    if newcomer.is_clone and newcomer.copied_from == record { continue }
    candidate = Candidate { record, evidence }
    proof rulebook.exact_evidence_gives_the_score(state, newcomer.hardware, candidate)
    machine = state.machine_of(record)
    rank = rank_of(state, newcomer.hardware, candidate)
    if best.get(machine) is some(rival) and rank <= rival.rank { continue }
    best[machine] = Ranked { candidate, rank }
  }

  best
}

spec fn stands_for(state: State, newcomer: Newcomer, candidate: Candidate, machine: Text) -> Bool {
  lineage.owner(state.records, candidate.record) == machine
    and is_eligible(newcomer, candidate.record)
    and is_exact(state, newcomer.hardware, candidate.record, candidate.evidence)
    and candidate.score() == score(state, newcomer.hardware, candidate.record)
}

// Whether the record is ruled out, or its machine has a candidate that matches at least as well.
spec fn is_considered(
  state: State,
  newcomer: Newcomer,
  best: Map<Text, Ranked>,
  record: Text,
) -> Bool {
  if is_eligible(newcomer, record) {
    lineage.owner(state.records, record) is some(machine)
      and best.get(machine) is some(kept)
      and rulebook.matches_as_well(state, newcomer.hardware, kept.candidate.record, record)
  }
}

// Of a machine's records, the one with the highest rank is its candidate. In a tie, one from before
// a new mainboard would object to it for ever. After that it goes to the record that's nearer the
// top, so that a machine that's reinstalled every night doesn't grow a long chain of records.
fn rank_of(state: State, sent: Hardware, candidate: Candidate) -> Rank {
  // This runs for each of a machine's records, so it doesn't copy the row.
  state.records.read(candidate.record, record => {
    (candidate.score(), not record.hardware.has_other_serial(sent), -record.ancestors.size)
  }) else panic("a record is never removed")
}

fn evidence_by_record(state: State, hardware: Hardware) -> Map<Text, List<Evidence>> {
  claim every record, evidence in result { is_exact(state, hardware, record, evidence) }
  claim every record: Text { result.has(record) or is_exact(state, hardware, record, []) }

  var found = Map<Text, List<Evidence>>()
  sent = hardware.clues()
  for done, clue in sent {
    invariant every record, evidence in found {
      is_sound(state, hardware, record, evidence)
        and every one in evidence { has_right_count(state, one) }
    }

    invariant every record: Text {
      every earlier in sent[..done] {
        if counts(state, hardware, record, earlier.kind, earlier.value) {
          is_credited(found, record, earlier)
        }
      }
    }

    holders = holders_unless_shared(state, clue) else continue
    evidence = Evidence { kind: clue.kind, value: clue.value, machines: holders.machines.size }
    spec before = found
    for at, record in holders.records {
      invariant every id in holders.records[..at] { is_credited(found, id, clue) }
      invariant every id: Text {
        every other: Clue {
          if is_credited(before, id, other) { is_credited(found, id, other) }
        }
      }

      found.get_or_insert(record, []).push(evidence)
    }
  }

  found
}

spec fn is_credited(found: Map<Text, List<Evidence>>, record: Text, clue: Clue) -> Bool {
  found.get(record) is some(evidence) and mentions(evidence, clue.kind, clue.value)
}

data Holders { records: List<Text> = [], machines: List<Text> = [] }

// Returns all who have ever reported this clue, or none if many machines have or it's marked.
fn holders_unless_shared(state: State, clue: Clue) -> Holders? {
  claim (result is none) == is_shared(state, clue.kind, clue.value)
  claim if result is some(found) {
    every record: Text {
      found.records.has(record) == is_sighted(state, record, clue.kind, clue.value)
    }
  }

  claim if result is some(found) and found.records.size > 0 {
    found.machines.size == if is_contested(state, clue.kind, clue.value) { 2 } else { 1 }
  }

  if state.is_marked(clue.kind, clue.value) { return none }

  var holders = Holders {}
  for row in state.sightings.all().under((clue.kind.name, clue.value)) {
    invariant holders.machines.size < 3
    invariant if holders.machines.size == 2 { holders.machines[0] != holders.machines[1] }
    invariant every machine in holders.machines {
      any id in holders.records { lineage.owner(state.records, id) == machine }
    }

    invariant every id in holders.records {
      is_sighted(state, id, clue.kind, clue.value)
        and lineage.owner(state.records, id) is some(machine)
        and holders.machines.has(machine)
    }

    invariant every id: Text {
      if is_sighted(state, id, clue.kind, clue.value)
          and _rest.rows_left().get((clue.kind.name, clue.value, id)) is none {
        holders.records.has(id)
      }
    }

    (_, _, record) = row.key()
    holders.records.push(record)
    holders.machines.push_unique(state.machine_of(record))
    if holders.machines.size >= scoring.many {
      proof three_holders_share(state, clue, holders)
      return none
    }
  }

  // These keep the search for the count's proof short.
  prove if holders.machines.size == 2 { is_contested(state, clue.kind, clue.value) }
  prove if holders.machines.size < 2 { not is_contested(state, clue.kind, clue.value) }
  holders
}

proof fn three_holders_share(state: State, clue: Clue, holders: Holders) {
  require holders.machines.size == 3
  require holders.machines[0] != holders.machines[1],
    holders.machines[0] != holders.machines[2],
    holders.machines[1] != holders.machines[2]
  require every machine in holders.machines {
    any id: Text {
      is_sighted(state, id, clue.kind, clue.value) and lineage.owner(state.records, id) == machine
    }
  }

  claim is_shared(state, clue.kind, clue.value)
}

fn with_objections(state: State, newcomer: Newcomer, candidate: Candidate) -> Candidate {
  claim result.record == candidate.record and result.evidence == candidate.evidence
  claim has_right_objections(state, newcomer, result)

  machine = state.machine_of(candidate.record)
  (latest, shown) = (state.latest_record(machine), state.shown_hardware(machine))
  objections = Objection.all.filter(objection => match objection {
    :other_serial => shown.has_other_serial(newcomer.hardware)
      or state.record(candidate.record).hardware.has_other_serial(newcomer.hardware)
    :still_active => latest.last_seen > newcomer.quiet_since
    :copied => newcomer.copied_from is some(original) and state.machine_of(original) == machine
    :other_address => shown.has_other_address(newcomer.hardware)
      and not has_same_serial_and_disks(candidate, shown, newcomer.hardware)
    :in_question => has_questioned_resume(state, candidate.record)
  })

  prove every objection: Objection {
    objections.has(objection)
      == rulebook.applies(objection, state, newcomer, candidate, latest, shown)
  }

  Candidate { ..candidate, objections }
}

fn has_questioned_resume(state: State, record: Text) -> Bool {
  claim result == is_in_question(state, record)

  machine = state.machine_of(record)
  ids = state.records.all_with_key(it => it.machine, machine).keys()
  prove every id: Text { ids.has(id) == (lineage.owner(state.records, id) == machine) }
  ids.any(id => state.cases.read(id, case => case.questions_a_resume()) == true)
}

// A disk in common isn't enough if another was replaced, since it may be a bench's USB stick.
fn has_same_serial_and_disks(candidate: Candidate, known: Hardware, reported: Hardware) -> Bool {
  candidate.earns_points_for(:serial)
    and candidate.earns_points_for(:disk)
    and not known.has_other_disk(reported)
}

pub type Comparison = same | repaired | different

// Addresses are left out, since they change with every dock and network.
pub fn compare(state: State, known: Hardware, reported: Hardware) -> Comparison {
  claim (result == :different) == rulebook.is_different(state, known, reported)

  if known.has_other_serial(reported) { return :different }
  if not known.has_other_disk(reported) { return :same }
  is_vouched_for = keeps_rare_clue(state, :serial, known.serials, reported.serials)
    or keeps_rare_clue(state, :disk, known.disks, reported.disks)
  if is_vouched_for { :repaired } else { :different }
}

fn keeps_rare_clue(state: State, kind: Kind, known: [Text], reported: [Text]) -> Bool {
  claim result == rulebook.has_rare_in_common(state, kind, known, reported)

  for value in known {
    if reported.has(value) and holders_unless_shared(state, Clue { kind, value }) is not none {
      return true
    }
  }

  false
}
