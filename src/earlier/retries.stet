// Recognizes the retry of a report that an earlier build filed with its clues spelled another way.
import /src/clues { RawHardware }
import /src/intake { Answer, Report }
import /src/state { State }
import ./frozen_spelling

// Returns the report as an earlier build would have filed it, or none if that's the same as today.
pub fn respelled(report: Report, sent: RawHardware) -> Report? {
  hardware = frozen_spelling.cleaned(sent)
  if hardware == report.hardware { none } else { Report { ..report, hardware } }
}

// Ask this before looking for today's spelling. Two reports that an earlier build told apart may be
// alike today, and each has its own answer.
pub fn answer(state: State, respelled_report: Report?) -> Answer? {
  intake.answer_retry(state, try respelled_report)
}
