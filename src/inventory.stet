// The routes by which technicians look at machines and their histories.
import error
import json { Json }
import server/http { Request, Staff }
import server/verbs { Verbs }
import ./clues { Hardware, Kind, Reported }
import ./paging { Listing, PageSize, Wanted }
import ./rulebook
import ./state { Finding, Record, State, database }

pub fn add_routes(edit router: http.Router<Text>) {
  router.read("GET /machines", list)
  router.read("GET /machines/:id", show)
  router.read("GET /machines/:id/records", list_records)
  router.read("GET /machines/:id/check-ins", list_check_ins)
  router.read("GET /sightings", list_sightings)
}

// The id of a merged record leads to the machine that it's now part of.
fn find_machine(state: State, id: Text) -> Text { error.found(state.records.get(id)).machine(id) }

data MachineView { id: Text, hostname: Text?, hardware: Hardware, last_seen: Moment, records: Int }
MachineView is Json { writes_null = true }

fn machine_view(state: State, id: Text) -> MachineView {
  claim rulebook.shows_hostname(state.records, id, result.hostname)
  claim rulebook.shows_hardware(state.records, id, result.hardware)

  MachineView {
    id,
    hostname: state.shown_hostname(id),
    hardware: state.shown_hardware(id),
    last_seen: state.latest_record(id).last_seen,
    records: state.records.count_by(it => it.machine, id),
  }
}

fn list(_: Staff<Text>, request: Request, wanted: Wanted) -> Listing<MachineView> {
  database.read(request, state => {
    machines = state.records.all_with_key(it => it.is_machine, true)
    paging.listing(machines.page(wanted.cursor, wanted.limit, (id, _) => machine_view(state, id)))
  })
}

fn show(_: Staff<Text>, request: Request, id: Text) -> MachineView {
  database.read(request, state => machine_view(state, find_machine(state, id)))
}

data RecordView {
  id: Text,
  hostname: Text?,
  hardware: Hardware,
  first_seen: Moment,
  last_seen: Moment,
  counter: Int,
  copied_from: Text?,
  merged_into: Text?,
  merge: Text?,
}

RecordView is Json { writes_null = true }

fn record_view(state: State, id: Text, record: Record) -> RecordView {
  RecordView {
    id,
    hostname: record.known_hostname(),
    hardware: record.hardware,
    first_seen: record.first_seen,
    last_seen: record.last_seen,
    counter: record.counter,
    copied_from: record.copied_from,
    merged_into: record.ancestors.first(),
    merge: state.standing_merge(id).map(((merge_id, _)) => merge_id),
  }
}

fn list_records(_: Staff<Text>, request: Request, id: Text, wanted: Wanted) -> Listing<RecordView> {
  database.read(request, state => {
    records = state.records.all_with_key(it => it.machine, find_machine(state, id))
    page = records.page(wanted.cursor, wanted.limit, (key, row) => record_view(state, key, row))
    paging.listing(page)
  })
}

data CheckInView is Json {
  id: Text,
  record: Text,
  at: Moment,
  counter: Int,
  finding: Finding,
  hardware: Hardware,
}

fn check_in_view(state: State, record: Text, id: Text) -> CheckInView {
  row = state.check_ins.get((record, id)) else panic("a check-in is never removed")
  CheckInView {
    id,
    record,
    at: row.at,
    counter: row.counter,
    finding: row.finding,
    hardware: row.hardware,
  }
}

// Returns the keys of a machine's `count` latest check-ins before `cursor`, newest first.
fn latest_check_ins(state: State, machine: Text, cursor: Text, count: Size) -> List<(Text, Text)> {
  var keys = List<(Text, Text)>()
  for row in state.records.all_by(it => it.activity).under(machine).reversed() {
    // The remaining records all went quiet before the oldest check-in that's wanted.
    if keys.size == count
        and keys.last() is some((_, oldest))
        and row.value().last_check_in < oldest {
      break
    }

    before = if cursor == "" { none } else { some((row.key(), cursor)) }
    keys += state.check_ins.all().under(row.key()).before(before).reversed().limit(count).keys()
    keys.sort_with((a, b) => a.1 > b.1)
    keys.truncate(count)
  }

  keys
}

fn list_check_ins(
  _: Staff<Text>,
  request: Request,
  id: Text,
  wanted: Wanted,
) -> Listing<CheckInView> {
  database.read(request, state => {
    keys = latest_check_ins(state, find_machine(state, id), wanted.cursor, wanted.limit + 1)
    items = keys.first_items(wanted.limit).map(key => check_in_view(state, key.0, key.1))
    Listing { next: if keys.size > items.size { items.last()?.id } else { none }, items }
  })
}

data Search is http.Query { kind: Kind, value: Reported, cursor: Text = "", limit: PageSize = 50 }
data SightingView is Json { machine: Text, record: Text, first_seen: Moment }

// Lists the records that have ever reported a clue.
fn list_sightings(_: Staff<Text>, request: Request, search: Search) -> Listing<SightingView> {
  value = clues.standard_spelling(search.kind, search.value)
  database.read(request, state => {
    sightings = state.sightings.all().under((search.kind.name, value))
    page = sightings.page(search.cursor, search.limit, ((_, _, record), first_seen) => {
      SightingView { machine: state.machine_of(record), record, first_seen }
    })

    paging.listing(page)
  })
}
