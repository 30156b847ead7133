// The routes by which technicians mark a clue as shared, and take back what it merged.
import error
import json { Json }
import server/http { Created, Reply, Request, Response, Staff }
import server/saved_state { Tx }
import server/verbs { Verbs }
import ./clues { Kind, Reported }
import ./lineage
import ./merging
import ./paging { Listing, Wanted }
import ./promises
import ./rulebook
import ./scoring { Candidate }
import ./sightings
import ./state { Case, Mark, Signature, State, database }

pub fn add_routes(edit router: http.Router<Text>) {
  router.read("GET /marks", list)
  router.read("GET /marks/:id", show)
  router.write("POST /marks/:id/lift", lift)

  // Each of these is one change, however many records it's about, and may take ten seconds.
  router.with(http.Options { cpu: 10s }, group => {
    group.write("POST /marks", add)
    group.write("POST /marks/:id/separate", separate)
  })
}

data MarkView {
  id: Text,
  kind: Kind,
  value: Text,
  at: Moment,
  technician: Text,
  lifted: Signature?,
  open_cases: Int,
}

MarkView is Json { writes_null = true }

fn view(state: State, id: Text, mark: Mark, overlaps: ByMark) -> MarkView {
  MarkView {
    id,
    kind: mark.kind,
    value: mark.value,
    at: mark.at,
    technician: mark.technician,
    lifted: mark.lifted,
    open_cases: state.cases.count_by(it => it.open_by_mark, id) + (overlaps.get(id)?.size else 0),
  }
}

fn find(state: State, id: Text) -> MarkView {
  mark = error.found(state.marks.get(id))
  view(state, id, mark, if mark.lifted is none { weakened_overlaps(state) } else { ByMark() })
}

fn list(_: Staff<Text>, request: Request, wanted: Wanted) -> Listing<MarkView> {
  database.read(request, state => {
    (newest_first, overlaps) = (state.marks.all().reversed(), weakened_overlaps(state))
    page =
      newest_first.page(wanted.cursor, wanted.limit, (id, mark) => view(state, id, mark, overlaps))
    paging.listing(page)
  })
}

fn show(_: Staff<Text>, request: Request, id: Text) -> MarkView {
  database.read(request, state => find(state, id))
}

data NewMark is Json { kind: Kind, value: Reported }

fn add(caller: Staff<Text>, request: Request, new: NewMark) -> Response {
  cleaned = clues.cleaned_value(new.kind, new.value)
  value = error.check_field("value", cleaned, "must not be blank or a placeholder")
  database.write(request, caller, (state, tx) => {
    id = mark_clue(edit state, edit tx, new.kind, value)
    Created(find(state, id)).respond()
  })
}

// Returns the new mark's id.
fn mark_clue(edit state: State, edit tx: Tx, kind: Kind, value: Text) -> Text {
  claim succeeds == not rulebook.is_marked(old state.marks, kind, value)
  claim if succeeds { rulebook.is_marked(state.marks, kind, value) }
  claim if succeeds and promises.is_valid(old state) { promises.weakened_resumes_have_cases(state) }
  claim if promises.is_valid(old state) { promises.questions_are_about_resumes(state) }

  // It opens no case but those, and leaves each earlier one as it was.
  claim every record: Text {
    state.cases.row(record) == (old state.cases).row(record)
      or (succeeds and (old state.cases).row(record) is none and is_question(state, record, result))
  }

  if state.is_marked(kind, value) {
    fail error.conflict("That clue is already marked.", code: "already_marked")
  }

  id = tx.new_id()
  state.marks.insert(id, Mark { kind, value, at: tx.now, technician: tx.user_id })

  // A resume's evidence is all from its own record's first report, so no other loses any points.
  reporters = sightings.reporters(state, kind, value)
  prove every made: Text {
    if state.merges.row(made) is some(merge)
        and merge.technician is none
        and promises.evidence_is_sighted(old state)
        and not reporters.has(merge.from) {
      rulebook.score_left(state.marks, merge.evidence)
        >= rulebook.score_left(old state.marks, merge.evidence)
    }
  }

  question_resumes(edit state, reporters, id, tx.now)
  id
}

// Whether the record has an open case from this mark, about a resume that needs a marked clue.
spec fn is_question(state: State, record: Text, mark: Text) -> Bool {
  state.cases.row(record) is some(case)
    and case.mark == mark
    and case.overlaps is none
    and case.settled is none
    and case.candidates.size == 1
    and is_weakened_to(state, record, case.candidates[0])
}

spec fn is_weakened_to(state: State, record: Text, candidate: Candidate) -> Bool {
  any id: Text {
    state.merges.row(id) is some(merge)
      and merge.from == record
      and rulebook.is_weakened(state.marks, merge)
      and rulebook.is_remainder(state.marks, merge, candidate)
  }
}

spec fn is_weakened(state: State, record: Text) -> Bool {
  any id: Text {
    state.merges.row(id) is some(merge)
      and merge.from == record
      and rulebook.is_weakened(state.marks, merge)
  }
}

// Opens a case about each of these records whose resume needs a marked clue, unless it has one.
fn question_resumes(edit state: State, records: [Text], mark: Text, now: Moment) {
  claim every id: Text {
    if (old state.cases).row(id) is none and records.has(id) and is_weakened(old state, id) {
      is_question(state, id, mark)
    } else {
      state.cases.row(id) == (old state.cases).row(id)
    }
  }

  claim if promises.questions_are_about_resumes(old state) {
    promises.questions_are_about_resumes(state)
  }

  for record in records {
    if state.cases.has(record) { continue }
    candidate = weakened_resume(state, record) else continue
    state.cases.insert(record, Case { opened: now, candidates: [candidate], mark })
  }
}

// If the service resumed this record, returns what's left of its evidence, unless that's enough.
fn weakened_resume(state: State, record: Text) -> Candidate? {
  claim if result is some(left) {
    is_weakened_to(state, record, left)
  } else {
    not is_weakened(state, record)
  }

  claim if result is not none { not promises.is_merged_by_hand(state, record) }

  (_, merge) = try state.standing_merge(record)
  spec recorded = merge.evidence
  if merge.technician is not none { return none }
  evidence = merge.evidence.filter(clue => not state.is_marked(clue.kind, clue.value))
  candidate = Candidate { record: merge.into, evidence }
  proof rulebook.what_is_left_gives_the_score(state.marks, recorded, candidate)
  if candidate.score() < scoring.points_to_resume { candidate } else { none }
}

type ByMark = Map<Text, List<Text>>

// Returns the open cases that check-ins opened about resumes that need a marked clue, under each
// standing mark in their evidence. It's one pass for all marks, since a page may list 200.
fn weakened_overlaps(state: State) -> ByMark {
  claim every mark: Text {
    every record: Text {
      is_listed(result, mark, record)
        == (rulebook.is_open_overlap(state, record)
          and rulebook.is_weakened_by(state, mark, record))
    }
  }

  var found = ByMark()
  records = state.cases.all_by(it => it.open_by_overlap).keys()
  prove every id: Text { records.has(id) == rulebook.is_open_overlap(state, id) }
  for done, record in records {
    invariant every mark: Text {
      every id: Text {
        is_listed(found, mark, id)
          == (records[..done].has(id) and rulebook.is_weakened_by(state, mark, id))
      }
    }

    spec before = found
    marks = weakening_marks(state, record)
    for at, mark in marks {
      invariant every other: Text {
        every id: Text {
          is_listed(found, other, id)
            == (is_listed(before, other, id) or (id == record and marks[..at].has(other)))
        }
      }

      found.get_or_insert(mark, []).push(record)
    }
  }

  found
}

spec fn is_listed(found: ByMark, mark: Text, record: Text) -> Bool {
  found.get(mark) is some(records) and records.has(record)
}

// If this record's resume needs a marked clue, returns the standing marks of its evidence.
fn weakening_marks(state: State, record: Text) -> List<Text> {
  claim every mark: Text {
    result.has(mark) == rulebook.is_weakened_by(state, mark, record)
  }

  if weakened_resume(state, record) is none { return [] }
  (_, resume) = state.standing_merge(record) else panic("a weakened resume stands")
  resume.evidence.filter_map(clue => state.standing_mark(clue.kind, clue.value))
}

fn lift(caller: Staff<Text>, request: Request, id: Text) -> Response {
  database.write(request, caller, (state, tx) => {
    lift_mark(edit state, tx, id)
    http.json_of(200, find(state, id))
  })
}

fn lift_mark(edit state: State, tx: Tx, id: Text) {
  claim if promises.weakened_resumes_have_cases(old state) {
    promises.weakened_resumes_have_cases(state)
  }

  mark = error.found(state.marks.get(id))
  if mark.lifted is not none {
    fail error.conflict("That mark has already been lifted.", code: "already_lifted")
  }

  state.marks.put(id, Mark { ..mark, lifted: Signature { at: tx.now, technician: tx.user_id } })
}

fn separate(caller: Staff<Text>, request: Request, id: Text) -> Response {
  database.write(request, caller, (state, tx) => {
    separate_by(edit state, tx, id)
    http.json_of(200, find(state, id))
  })
}

fn separate_by(edit state: State, tx: Tx, id: Text) {
  claim any undone: List<Text> {
    (every record: Text {
      undone.has(record) == rulebook.is_separable(old state, id, record)
    })
      and lineage.are_detached(state.records, old state.records, undone)
      and merging.have_been_undone(old state, state, tx, undone)
  }

  // It never undoes a merge by hand, or a resume that has no open case.
  claim if promises.questions_are_about_resumes(old state) {
    every made: Text {
      if (old state.merges).row(made) is some(was) and state.merges.row(made) != was {
        was.technician is none and rulebook.is_questioned(old state, was.from)
      }
    }
  }

  // Undoing a resume settles its case as `different`, so each open one still has its resume.
  own = state.cases.all_with_key(it => it.open_by_mark, id).keys()
  questioned = own + (weakened_overlaps(state).get(id) else [])
  merging.undo_all(edit state, tx, questioned)
}
