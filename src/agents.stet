// The routes that agents call.
import json { Json }
import server/http { Request, Response, SignedIn }
import server/verbs { Verbs }
import ./clues { RawHardware }
import ./state { Record, database }

pub fn add_routes(edit router: http.Router<Text>) { router.write("POST /enrollments", enroll) }

const id_letters = ascii_set_where(c => c is 'a'..='z' | 'A'..='Z' | '0'..='9' | '-' | '_')

type Id = Text
  where 1 <= it.size <= 64 and it.bytes.all(c => id_letters.has(c)),
    "must be 1 to 64 letters, digits, - or _"

data Enrollment is Json { record: Id, hardware: RawHardware }

type Action = keep | replace
data Answer is Json { action: Action, record: Text }

fn enroll(caller: SignedIn<Text>, request: Request, sent: Enrollment) -> Response {
  database.write(request, caller, (state, tx) => {
    is_taken = state.records.has(sent.record)
    id: Text = if is_taken { tx.new_id() } else { sent.record }
    state.records.insert(id, Record { hardware: sent.hardware.cleaned(), first_seen: tx.now })
    http.json_of(200, Answer { action: if is_taken { :replace } else { :keep }, record: id })
  })
}
