// Situations that the scenes of several topics start from.
import server/scenarios { wait }
import ./fleet { Agent, bench_pc, enrolled, parts }
import ./technician { listed, mark }

// "b" resumes "a", which then checks in again.
pub fn question_a_resume() {
  var a = enrolled("a", parts("S / D / nic1"))
  wait(1h)
  expect enrolled("b", parts("S / D / nic2")).told == "resume reinstalled a"
  expect a.check_in() == "keep unchanged" and listed("/cases", "id") == ["b"]
}

// "p1", "p2" and so on enroll from one bench, and each wrongly resumes "p1". Returns that agent.
// If they enroll hours `apart`, a simulation that follows has more faults to try.
pub fn merged_bench(pcs: Int, apart: Duration = 0s) -> Agent {
  first = enrolled("p1", bench_pc(1))
  expect first.told == "keep new p1"
  for i in 2..=pcs {
    wait(apart)
    expect enrolled("p{i}", bench_pc(i)).told == "resume repaired p1"
  }

  first
}

// Marks the bench's stick, expects that many open cases, and returns the mark's id.
pub fn mark_stick(open_cases: Int) -> Text {
  made = mark(:disk, "stick")
  expect made.int_at("open_cases") == open_cases
  made.text_at("id")
}
