// The routes by which technicians settle doubtful cases.
import error
import json { Json }
import server/http { Request, Response, Staff }
import server/saved_state { Tx }
import server/verbs { Verbs }
import ./lineage
import ./merging
import ./paging { Listing, PageSize }
import ./rulebook
import ./scoring { Candidate, Evidence, Objection }
import ./state { Case, Settlement, State, database }

pub fn add_routes(edit router: http.Router<Text>) {
  router.read("GET /cases", list)
  router.read("GET /cases/:id", show)
  router.write("POST /cases/:id/settle", settle)
}

data CandidateView is Json {
  machine: Text,
  record: Text,
  last_seen: Moment,
  score: Int,
  evidence: List<Evidence>,
  objections: List<Objection>,
}

fn candidate_view(state: State, candidate: Candidate) -> CandidateView {
  CandidateView {
    machine: state.machine_of(candidate.record),
    record: candidate.record,
    last_seen: state.record(candidate.record).last_seen,
    score: candidate.score(),
    evidence: candidate.evidence,
    objections: candidate.objections,
  }
}

data CaseView {
  id: Text,
  opened: Moment,
  candidates: List<CandidateView>,
  overlaps: Text?,
  mark: Text?,
  settled: Settlement?,
}

CaseView is Json { writes_null = true }

fn view(state: State, id: Text, case: Case) -> CaseView {
  candidates = case.candidates.map(candidate => candidate_view(state, candidate))
  CaseView {
    id,
    opened: case.opened,
    candidates,
    overlaps: case.overlaps,
    mark: case.mark,
    settled: case.settled,
  }
}

fn find(state: State, id: Text) -> CaseView { view(state, id, error.found(state.cases.get(id))) }

type Status = open | settled
data Wanted is http.Query { status: Status = :open, cursor: Text = "", limit: PageSize = 50 }

fn list(_: Staff<Text>, request: Request, wanted: Wanted) -> Listing<CaseView> {
  database.read(request, state => {
    cases = state.cases.all_by(it => it.queue).under(wanted.status == :open)
    paging.listing(cases.page(wanted.cursor, wanted.limit, (id, case) => view(state, id, case)))
  })
}

fn show(_: Staff<Text>, request: Request, id: Text) -> CaseView {
  database.read(request, state => find(state, id))
}

data Choice { machine: Text }
type Ruling = same(Choice) | different
Ruling is Json { tag = :member("outcome") }

fn settle(caller: Staff<Text>, request: Request, id: Text, ruling: Ruling) -> Response {
  database.write(request, caller, (state, tx) => {
    case = error.found(state.cases.get(id))
    if not case.is_open() {
      fail error.conflict("That case has already been settled.", code: "already_settled")
    }

    match ruling {
      :same(choice) => settle_as_same(edit state, edit tx, id, case, choice.machine)
      :different => settle_as_different(edit state, tx, id, case)
    }

    http.json_of(200, find(state, id))
  })
}

fn settle_as_same(edit state: State, edit tx: Tx, id: Text, case: Case, machine: Text) {
  // It's accepted just when no case that's open could take the chosen candidate away.
  spec named = case.candidates.first_where(
    candidate => lineage.owner(old state.records, candidate.record) == machine
  )
  claim if succeeds {
    named is some(one) and not rulebook.may_be_ruled_out(old state, one.record)
  }

  claim if named is some(one)
      and not rulebook.may_be_ruled_out(old state, one.record)
      and (old state.records).row(id) is some(record)
      and (record.is_machine() or record.machine(id) == machine) {
    succeeds
  }

  chosen = case.candidates.first_where(candidate => state.machine_of(candidate.record) == machine)
    else fail error.conflict("That machine isn't one of the candidates.", code: "not_a_candidate")
  if case_in_the_way(state, chosen.record) is some(first) {
    // An agent chose that id, but it has only letters, digits, - and _.
    fail error.conflict(error.any_text("Settle case {first} first."), code: "settle_first")
  }

  if state.machine_of(id) != machine { _ = merging.merge(edit state, edit tx, id, chosen.record) }
  state.close_case(tx, id, :same)
}

// Of the questioned resumes that this record is or is merged into, returns the one nearest the top.
// Ruling it `different` would take the record out of its machine.
fn case_in_the_way(state: State, record: Text) -> Text? {
  claim (result is not none) == rulebook.may_be_ruled_out(state, record)

  path: List<Text> = [record] + state.record(record).ancestors
  path.last_where(id => state.cases.read(id, case => case.questions_a_resume()) == true)
}

fn settle_as_different(edit state: State, tx: Tx, id: Text, case: Case) {
  // A merge by hand would have settled the case, so this is the resume that's in question.
  if state.standing_merge(id) is some((merge_id, _)) {
    return merging.undo(edit state, tx, merge_id)
  }

  if case.candidates.any(candidate => state.machine_of(candidate.record) == state.machine_of(id)) {
    fail error.conflict("They've been merged since. Undo that first.", code: "same_machine")
  }

  state.close_case(tx, id, :different)
}
