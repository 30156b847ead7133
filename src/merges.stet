// The routes by which technicians review, make and undo merges.
import error
import json { Json }
import server/http { Created, Reply, Request, Response, Staff }
import server/verbs { Verbs }
import ./merging
import ./paging { Listing, Wanted }
import ./scoring { Evidence }
import ./state { Merge, Signature, State, database }

pub fn add_routes(edit router: http.Router<Text>) {
  router.read("GET /merges", list)
  router.read("GET /merges/:id", show)
  router.write("POST /merges", add)
  router.write("POST /merges/:id/undo", undo)
}

data MergeView {
  id: Text,
  from: Text,
  into: Text,
  at: Moment,
  technician: Text?,
  evidence: List<Evidence>,
  undone: Signature?,
}

MergeView is Json { writes_null = true }

fn view(id: Text, merge: Merge) -> MergeView {
  MergeView {
    id,
    from: merge.from,
    into: merge.into,
    at: merge.at,
    technician: merge.technician,
    evidence: merge.evidence,
    undone: merge.undone,
  }
}

fn find(state: State, id: Text) -> MergeView { view(id, error.found(state.merges.get(id))) }

fn list(_: Staff<Text>, request: Request, wanted: Wanted) -> Listing<MergeView> {
  database.read(request, state => {
    newest_first = state.merges.all().reversed()
    paging.listing(newest_first.page(wanted.cursor, wanted.limit, (id, merge) => view(id, merge)))
  })
}

fn show(_: Staff<Text>, request: Request, id: Text) -> MergeView {
  database.read(request, state => find(state, id))
}

data NewMerge is Json { from: Text, into: Text }

fn add(caller: Staff<Text>, request: Request, new: NewMerge) -> Response {
  database.write(request, caller, (state, tx) => {
    id = merging.merge(edit state, edit tx, new.from, new.into)
    Created(find(state, id)).respond()
  })
}

fn undo(caller: Staff<Text>, request: Request, id: Text) -> Response {
  database.write(request, caller, (state, tx) => {
    merging.undo(edit state, tx, id)
    http.json_of(200, find(state, id))
  })
}
