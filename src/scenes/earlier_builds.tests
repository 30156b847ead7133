// Data that an earlier build saved.
import server/scenarios { kill, start }
import /src/main
import ./helpers/earlier_data
import ./helpers/fleet { Agent, arrive, parts }
import ./helpers/server { server_settings }
import ./helpers/technician { history, machines, shown_machine }

with scenarios

fn main_after_an_earlier_build() -> u8 {
  earlier_data.save_data() catch _ { return 1 }
  main.main()
}

fn with_earlier_data(scene: fn()) {
  scenarios.run(main_after_an_earlier_build, settings: server_settings(reinstall_time: 0s), scene)
}

test "a report that was filed with an unset id is still a retry, and has its own answer" {
  with_earlier_data(() => {
    before = machines()
    original = Agent { record: "unset", hardware: parts("U / U1, EUI.0000 / ") }
    expect original.send("n").text_at("finding") == "new"
    expect Agent { ..original, hardware: parts("U / U1 / ") }.send("n").text_at("action")
      == "replace"
    expect machines() == before and history("unset").size == 1
  })
}

test "so is one with a MAC address that's now spelled another way" {
  formerly_known = each("AA-BB-CC-00-11-22", "aa:bb:cc:00:11:22", "aabb.cc00.1122", "aabbcc001122")
  with_earlier_data(() => {
    var agent = Agent { record: "switch", hardware: parts(" / / 3C22FB-104E01, {formerly_known}") }
    expect agent.obey(agent.send("n")) == "keep new" and history("switch").size == 1
    expect agent.check_in() == "keep unchanged"
    expect shown_machine("switch") == "unnamed:  /  / 3c:22:fb:10:4e:01, aa:bb:cc:00:11:22"
  })
}

test "a late check-in that an earlier build filed doesn't decide what its machine shows" {
  with_earlier_data(() => {
    for _ in 0..2 {
      for i in 0..earlier_data.repaired {
        expect shown_machine("old-{i}") == "new: s{i} / e{i} / n{i}"
      }

      kill()
      start([])
    }

    first = Agent { record: "old-0", machine: "old-0", hardware: parts("s0 / d0 / n0") }
    expect arrive(first, 4) == "keep unchanged old-0"
      and shown_machine("old-0") == "old: s0 / d0 / n0"
  })
}
