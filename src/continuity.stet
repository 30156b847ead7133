// Judges whether a report comes from the installation that the record it names is about, by its
// counter and its hardware. A check-in that does is late if a higher counter got here first, and
// otherwise it's on time.
import ./intake { Report }
import ./matching { Comparison }
import ./promises
import ./rulebook
import ./state { Finding, Record, State }

pub fn judge(state: State, report: Report, named: Record) -> Continuity {
  continuity(timing(state, report, named), matching.compare(state, named.hardware, report.hardware))
}

pub type Continuity = stays(Finding) | replayed | moved | cloned

table continuity(counter: Timing, hardware: Comparison) -> Continuity {
  :fresh          | :same              => :stays(:unchanged)
  :fresh          | :repaired          => :stays(:repaired)
  :fresh          | :different         => :moved  // a new mainboard, or a clone that's first
  :late           | :same or :repaired => :stays(:late)
  :stale          | :same or :repaired => :replayed  // a restored backup, or an exact clone
  :late or :stale | :different         => :cloned
}

// How far a late check-in's counter may be below its record's.
const max_lateness = 10

// How a report's counter stands to those that its record has.
type Timing = fresh | late | stale

fn timing(state: State, report: Report, named: Record) -> Timing {
  claim (result == :fresh) == (report.counter > named.counter)
  claim if promises.counters_are_in_order(state) {
    (result == :late) == rulebook.has_late_counter(state, report, named)
  }

  if report.counter > named.counter { return :fresh }
  is_just_behind = 1 <= named.counter - report.counter <= max_lateness
  if report.counter == 0 or not is_just_behind { return :stale }

  // A clone mustn't pass for late by reusing a counter.
  if state.has_used_counter(report.record, report.counter) { :stale } else { :late }
}
