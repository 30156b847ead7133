// Weighs the evidence that a newcomer is a machine that's already known.
import json { Json }
import ./clues { Kind }

// A clue that this many machines have reported says nothing about any of them.
pub const many = 3

// No one clue is worth enough to resume a machine, since it may be shared with machines that
// haven't enrolled yet. If they were merged, it would never be seen to be shared.
pub const points_to_resume = 70
const points_to_doubt = 40
const lead_to_resume = 30

type Points = Int where 0 <= it <= 50

table full_points(kind: Kind) -> Points {
  :serial  => 50
  :disk    => 40
  :address => 30
}

// A clue that the newcomer has in common with a record, and how many machines have reported it.
pub data Evidence is Json { kind: Kind, value: Text, machines: Int }

pub fn Evidence.points(self) -> Points {
  if @machines >= many { return 0 }
  if @machines == 1 { full_points(@kind) } else { full_points(@kind) / 2 }
}

// A reason not to merge without a technician, however high the score.
pub type Objection =
  | other_serial   // The machine shows another serial number, or its best matching record does.
  | still_active   // It checked in too recently to have been reinstalled, or has done so since.
  | copied         // The newcomer came with a copy of one of its identities.
  | other_address  // An address was replaced, so it may be the next machine on the same bench.
  | in_question    // One of its resumes has an open case, so it may really be several machines.

// The record that matches best in one machine, or else the first with just the newcomer's hardware.
pub data Candidate { record: Text, evidence: List<Evidence>, objections: List<Objection> = [] }

// Only the best clue of each kind counts, so a dock with several addresses is still one clue.
pub fn Candidate.score(self) -> Int {
  claim 0 <= result <= 120
  claim if result >= points_to_resume { has_two_kinds(@evidence) }

  best_points(@evidence, :serial) + best_points(@evidence, :disk) + best_points(@evidence, :address)
}

pub fn Candidate.earns_points_for(self, kind: Kind) -> Bool { best_points(@evidence, kind) > 0 }

fn best_points(evidence: [Evidence], kind: Kind) -> Points {
  claim every clue in evidence {
    if clue.kind == kind { clue.points() <= result }
  }

  claim result == 0 or any clue in evidence { clue.kind == kind and clue.points() == result }

  var best: Points = 0
  for clue in evidence {
    if clue.kind == kind { best = max(best, clue.points()) }
  }

  best
}

// Whether there are clues of two kinds that many machines don't share.
pub spec fn has_two_kinds(evidence: [Evidence]) -> Bool {
  any a in evidence {
    any b in evidence { a.kind != b.kind and a.machines < 3 and b.machines < 3 }
  }
}

pub type Decision = new | resume(Candidate) | doubtful(List<Candidate>)

pub spec fn wins(candidate: Candidate, all: [Candidate]) -> Bool {
  candidate.score() >= 70 and candidate.objections.is_empty() and every rival in all {
    rival.record == candidate.record or rival.score() + 30 <= candidate.score()
  }
}

// Each candidate has to be from a different machine.
pub fn decide(candidates: [Candidate]) -> Decision {
  claim if result is :resume(chosen) {
    candidates.has(chosen) and has_two_kinds(chosen.evidence) and wins(chosen, candidates)
  }

  claim if result is :doubtful(listed) {
    (every candidate in listed { candidates.has(candidate) and candidate.score() >= 40 })
      and every candidate in candidates { candidate.score() < 40 or listed.has(candidate) }
  }

  claim (result is :resume(_)) == any candidate in candidates { wins(candidate, candidates) }
  claim (result is :new) == candidates.all(candidate => candidate.score() < 40)

  if candidates.first_where(candidate => is_convincing(candidate, candidates)) is some(chosen) {
    return :resume(chosen)
  }

  plausible = candidates.filter(candidate => candidate.score() >= points_to_doubt)
  if plausible.is_empty() { return :new }
  :doubtful(plausible.sorted_by(candidate => -candidate.score()))
}

fn is_convincing(candidate: Candidate, all: [Candidate]) -> Bool {
  claim result == wins(candidate, all)

  score = candidate.score()
  score >= points_to_resume
    and candidate.objections.is_empty()
    and all.all(
      rival => rival.record == candidate.record or rival.score() <= score - lead_to_resume
    )
}
