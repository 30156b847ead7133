// The routes that agents call.
import error
import json { Json }
import settings
import server/http { Request, Response, SignedIn }
import server/rules
import server/verbs { Verbs }
import ./clues { RawHardware }
import ./earlier/retries
import ./intake { Policy, Report }
import ./state { database }

pub fn add_routes(edit router: http.Router<Text>) {
  router.write("POST /enrollments", enroll)
  router.write("POST /check-ins", check_in)
}

const id_letters = ascii_set_where(c => c is 'a'..='z' | 'A'..='Z' | '0'..='9' | '-' | '_')

fn is_id(text: Str) -> Bool {
  1 <= text.size <= 64 and text.bytes.all(c => id_letters.has(c))
}

type Id = Text where is_id(it), "must be 1 to 64 letters, digits, - or _"
type Hostname = Text where it.size <= 255, "must be at most 255 bytes"

// Any JSON reader can hold these exactly.
type Counter = Int where 1 <= it <= 9_007_199_254_740_991

// An enrollment has just these, and a check-in has a machine and a counter too.
data Sent is Json { record: Id, nonce: Id, hostname: Hostname?, hardware: RawHardware }

fn enroll(caller: SignedIn<Text>, request: Request, sent: Sent) -> Response {
  receive(caller, request, sent, machine: sent.record, counter: 0)
}

data NewCheckIn is Json {
  record: Id,
  machine: Id,
  counter: Counter,
  nonce: Id,
  hostname: Hostname?,
  hardware: RawHardware,
}

fn check_in(caller: SignedIn<Text>, request: Request, take new: NewCheckIn) -> Response {
  NewCheckIn { record, machine, counter, nonce, hostname, hardware } = take new
  receive(caller, request, Sent { record, nonce, hostname, hardware }, machine, counter)
}

// A retry is known by its nonce, and not by an idempotency key. Those expire while a laptop may
// still be asleep, and every agent that shares a token would share one set of them.
fn receive(
  caller: SignedIn<Text>,
  request: Request,
  sent: Sent,
  machine: Text,
  counter: Int,
) -> Response {
  report = Report {
    record: sent.record,
    machine,
    counter,
    nonce: sent.nonce,
    hostname: sent.hostname,
    hardware: sent.hardware.cleaned(),
  }

  respelled = retries.respelled(report, sent.hardware)
  policy = settings.Given<Policy>.get()
  database.write(request, rules.caller(caller).ignore_idempotency_key(), (state, tx) => {
    if report.counter > 0 and not state.records.has(report.record) {
      fail error.new(404, "Enroll before you check in.", code: "not_enrolled")
    }

    answer =
      retries.answer(state, respelled) else intake.receive(edit state, edit tx, report, policy)
    http.json_of(200, answer)
  })
}
