// The cases that a mark has. A resume is weakened if its evidence scores under 70 without marked
// clues. A new mark opens a case about each resume that it weakens, and those are its own. While it
// stands, it also adopts the cases that check-ins opened about weakened resumes that used its clue.
import server/store
import ./promises
import ./rulebook { is_adopted_by, is_opened_by, is_weakened }
import ./scoring { Candidate }
import ./state { Case, Merge, State }

// If this record's resume is weakened, returns it, with what's left of its evidence.
fn weakened_resume(state: State, record: Text) -> (Merge, Candidate)? {
  claim (result is not none) == rulebook.has_weakened_resume(state, record)
  claim if result is some((resume, left)) {
    is_weakened(state.marks, resume)
      and rulebook.is_remainder(state.marks, resume, left)
      and resume.from == record
      and any id: Text { state.merges.row(id) == resume }
  }

  // It's the record's only standing merge.
  claim every id: Text {
    if result is some((resume, _))
        and state.merges.row(id) is some(merge)
        and merge.from == record
        and merge.undone is none {
      merge == resume
    }
  }

  claim if result is not none { not promises.is_merged_by_hand(state, record) }

  (_, merge) = try state.standing_merge(record)
  if merge.technician is not none { return none }
  evidence = merge.evidence.filter(clue => not state.is_marked(clue.kind, clue.value))
  left = Candidate { record: merge.into, evidence }
  proof rulebook.what_is_left_gives_the_score(state.marks, merge.evidence, left)
  if left.score() < scoring.points_to_resume { (merge, left) } else { none }
}

// ## A mark's own cases

// Opens a case about each of these records whose resume is weakened, unless it has one.
pub fn open(edit state: State, mark: Text, records: [Text], now: Moment) {
  claim every id: Text {
    if (old state.cases).row(id) is none
        and records.has(id)
        and rulebook.has_weakened_resume(old state, id) {
      is_opened_by(state, mark, id)
    } else {
      state.cases.row(id) == (old state.cases).row(id)
    }
  }

  claim if promises.questions_are_about_resumes(old state) {
    promises.questions_are_about_resumes(state)
  }

  for record in records {
    if state.cases.has(record) { continue }
    (_, left) = weakened_resume(state, record) else continue
    state.cases.insert(record, Case { opened: now, candidates: [left], mark })
  }
}

// ## Adopted cases

// The records whose cases each mark has adopted.
pub type Adoptions = Map<Text, List<Text>>

// Finds what these marks have adopted. It's one pass for all of them, since a page may list 200.
pub fn adoptions(state: State, marks: [Text]) -> Adoptions {
  claim every mark in marks {
    every record: Text {
      is_listed(result, mark, record) == is_adopted_by(state, mark, record)
    }
  }

  var found = Adoptions()

  // The pass may be long, and a lifted mark adopts nothing.
  if not marks.any(id => state.marks.read(id, mark => mark.lifted is none) == true) { return found }

  records = state.cases.all_by(it => it.open_by_overlap).keys()
  prove every id: Text { records.has(id) == rulebook.is_open_overlap(state, id) }
  for done, record in records {
    invariant every mark: Text {
      every id: Text {
        is_listed(found, mark, id) == (records[..done].has(id) and is_adopted_by(state, mark, id))
      }
    }

    spec before = found
    adopting = adopters(state, record)
    for at, mark in adopting {
      invariant every other: Text {
        every id: Text {
          is_listed(found, other, id)
            == (is_listed(before, other, id) or (id == record and adopting[..at].has(other)))
        }
      }

      found.get_or_insert(mark, []).push(record)
    }
  }

  found
}

spec fn is_listed(found: Adoptions, mark: Text, record: Text) -> Bool {
  found.get(mark) is some(records) and records.has(record)
}

// Returns the marks that adopt this record's case.
fn adopters(state: State, record: Text) -> List<Text> {
  proved require rulebook.is_open_overlap(state, record)
  claim every mark: Text { result.has(mark) == is_adopted_by(state, mark, record) }

  (resume, _) = weakened_resume(state, record) else return []
  resume.evidence.filter_map(clue => state.standing_mark(clue.kind, clue.value))
}

// ## Both together

// The open cases of one mark, which separating would settle.
pub type OpenCases {
  own: store.Iter<Text, Case, store.InMemory, store.ByIndex<Text>>,
  adopted: [Text],
}

pub fn of(state: State, mark: Text, adopted: Adoptions) -> OpenCases {
  OpenCases {
    own: state.cases.all_with_key(it => it.open_by_mark, mark),
    adopted: adopted.get(mark) else [],
  }
}

// This doesn't have to read the mark's own cases.
pub fn OpenCases.count(take self) -> Int { (take @own).count() + @adopted.size }

pub fn OpenCases.records(take self) -> List<Text> { (take @own).keys() + @adopted }
