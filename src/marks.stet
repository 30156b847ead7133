// The routes by which technicians mark a clue as shared, and take back what it merged.
import error
import json { Json }
import server/http { Created, Reply, Request, Response, Staff }
import server/saved_state { Tx }
import server/verbs { Verbs }
import ./clues { Kind, Reported }
import ./lineage
import ./mark_cases
import ./merging
import ./paging { Listing, Wanted }
import ./promises
import ./rulebook
import ./sightings
import ./state { Mark, Signature, State, database }

pub fn add_routes(edit router: http.Router<Text>) {
  router.read("GET /marks", list)
  router.read("GET /marks/:id", show)
  router.write("POST /marks/:id/lift", lift)

  // Each of these is one change, however many records it's about, and may take ten seconds.
  router.with(http.Options { cpu: 10s }, group => {
    group.write("POST /marks", add)
    group.write("POST /marks/:id/separate", separate)
  })
}

data MarkView {
  id: Text,
  kind: Kind,
  value: Text,
  at: Moment,
  technician: Text,
  lifted: Signature?,
  open_cases: Int,
}

MarkView is Json { writes_null = true }

fn views(state: State, ids: [Text]) -> List<MarkView> {
  adoptions = mark_cases.adoptions(state, ids)
  ids.map(id => {
    Mark { kind, value, at, technician, lifted } = error.found(state.marks.get(id))
    open_cases = mark_cases.of(state, id, adoptions).count()
    MarkView { id, kind, value, at, technician, lifted, open_cases }
  })
}

fn find(state: State, id: Text) -> MarkView { views(state, [id])[0] }

fn list(_: Staff<Text>, request: Request, wanted: Wanted) -> Listing<MarkView> {
  database.read(request, state => {
    page = state.marks.all().reversed().page(wanted.cursor, wanted.limit, (id, _) => id)
    Listing { items: views(state, page.items), next: page.next }
  })
}

fn show(_: Staff<Text>, request: Request, id: Text) -> MarkView {
  database.read(request, state => find(state, id))
}

data NewMark is Json { kind: Kind, value: Reported }

fn add(caller: Staff<Text>, request: Request, new: NewMark) -> Response {
  cleaned = clues.cleaned_value(new.kind, new.value)
  value = error.check_field("value", cleaned, "must not be blank or a placeholder")
  database.write(request, caller, (state, tx) => {
    id = mark_clue(edit state, edit tx, new.kind, value)
    Created(find(state, id)).respond()
  })
}

// Returns the new mark's id.
fn mark_clue(edit state: State, edit tx: Tx, kind: Kind, value: Text) -> Text {
  claim succeeds == not rulebook.is_marked(old state.marks, kind, value)
  claim if succeeds { rulebook.is_marked(state.marks, kind, value) }
  claim if succeeds and promises.is_valid(old state) { promises.weakened_resumes_have_cases(state) }
  claim if promises.is_valid(old state) { promises.questions_are_about_resumes(state) }

  // It opens no case but those, and leaves each earlier one as it was.
  claim every record: Text {
    state.cases.row(record) == (old state.cases).row(record)
      or (succeeds
        and (old state.cases).row(record) is none
        and rulebook.is_opened_by(state, result, record))
  }

  if state.is_marked(kind, value) {
    fail error.conflict("That clue is already marked.", code: "already_marked")
  }

  id = tx.new_id()
  state.marks.insert(id, Mark { kind, value, at: tx.now, technician: tx.user_id })

  // A resume's evidence is all from its own record's first report, so no other loses any points.
  reporters = sightings.reporters(state, kind, value)
  prove every made: Text {
    if state.merges.row(made) is some(merge)
        and merge.technician is none
        and promises.evidence_is_sighted(old state)
        and not reporters.has(merge.from) {
      rulebook.score_left(state.marks, merge.evidence)
        >= rulebook.score_left(old state.marks, merge.evidence)
    }
  }

  mark_cases.open(edit state, id, reporters, tx.now)
  id
}

fn lift(caller: Staff<Text>, request: Request, id: Text) -> Response {
  database.write(request, caller, (state, tx) => {
    lift_mark(edit state, tx, id)
    http.json_of(200, find(state, id))
  })
}

fn lift_mark(edit state: State, tx: Tx, id: Text) {
  claim if promises.weakened_resumes_have_cases(old state) {
    promises.weakened_resumes_have_cases(state)
  }

  mark = error.found(state.marks.get(id))
  if mark.lifted is not none {
    fail error.conflict("That mark has already been lifted.", code: "already_lifted")
  }

  state.marks.put(id, Mark { ..mark, lifted: Signature { at: tx.now, technician: tx.user_id } })
}

fn separate(caller: Staff<Text>, request: Request, id: Text) -> Response {
  database.write(request, caller, (state, tx) => {
    separate_by(edit state, tx, id)
    http.json_of(200, find(state, id))
  })
}

fn separate_by(edit state: State, tx: Tx, id: Text) {
  claim any undone: List<Text> {
    (every record: Text {
      undone.has(record) == rulebook.is_separable(old state, id, record)
    })
      and lineage.are_detached(state.records, old state.records, undone)
      and merging.have_been_undone(old state, state, tx, undone)
  }

  // It never undoes a merge by hand, or a resume that has no open case.
  claim if promises.questions_are_about_resumes(old state) {
    every made: Text {
      if (old state.merges).row(made) is some(was) and state.merges.row(made) != was {
        was.technician is none and rulebook.is_questioned(old state, was.from)
      }
    }
  }

  // Undoing a resume settles its case as `different`, so each open one still has its resume.
  cases = mark_cases.of(state, id, mark_cases.adoptions(state, [id])).records()
  merging.undo_all(edit state, tx, cases)
}
