// The server and the plain version in src/ledger.tests take the same steps, and have to agree.
import server/scenarios
import /src/model { Step }
import ./helpers/server { with_server }

with scenarios

type Steps = List<Step> where it.size <= 24

test "the server agrees with a plain model of the fleet" (steps: Steps) {
  set_time_limit(5m)
  with_server(() => model.follow(steps))
}

test "it still agrees after many merges and undos" {
  set_time_limit(5m)
  steps = model.busy_steps(each(0..16), 80)
  with_server(() => model.follow(steps))
}

test "it agrees about machines whose parts change a few at a time" {
  set_time_limit(5m)
  steps = model.lifelike_steps(each(0..24), 120)
  with_server(() => model.follow(steps))
}

test "it agrees about rulings on resumes that are merged into each other" {
  set_time_limit(5m)
  steps = model.tangled_steps(each(0..12), rounds: 2)
  with_server(() => model.follow(steps))
}

test "it agrees about a PC that gets one mainboard after another" {
  set_time_limit(5m)
  steps = model.mainboard_steps(each(0..12))
  with_server(() => model.follow(steps))
}

test "it agrees while clues are marked and lifted" {
  set_time_limit(5m)
  seed = each(0..8)
  others = each(model.lifelike_steps(seed, 80), model.tangled_steps(seed, rounds: 2))
  with_server(() => model.follow(model.with_marks(seed, others)))
}

test "it agrees that separating many cases at once is like settling them one by one" {
  set_time_limit(5m)
  steps = model.template_steps(each(0..16), is_noticed: each(false, true))
  with_server(() => model.follow(steps))
}

test "it agrees while a relay forwards check-ins out of order" {
  set_time_limit(5m)
  seed = each(0..6)
  others = each(model.lifelike_steps(seed, 50), model.tangled_steps(seed, rounds: 1))
  with_server(() => model.follow(model.with_a_relay(seed, others)))
}
