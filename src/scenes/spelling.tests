// How clues are spelled in reports, marks and searches.
import server/scenarios
import /src/clues { Hardware }
import ./helpers/fleet { Agent, enrolled, parts }
import ./helpers/server { with_server }
import ./helpers/technician { candidates, history, listed, mark, shown_machine }

with scenarios

test "an unset disk id doesn't merge two PCs, and can't be marked" {
  unset = each(
    "eui.0000000000000000",
    "0x0000000000000000",
    "NAA.0000000000000000",
    "0xFFFFFFFF",
    `{00000000-0000-0000-0000-000000000000}`,
  )

  with_server(reinstall_time: 0s, () => {
    _ = enrolled("p1", parts(" / D1, {unset} / dock"))
    expect enrolled("p2", parts(" / D2, {unset} / dock")).told == "keep new p2"
    expect shown_machine("p2") == "unnamed:  / d2 / dock" and mark(:disk, unset).status() == 400
  })
}

test "a report with an unset id is a retry if it's sent again" {
  with_server(() => {
    agent = Agent { record: "a", hardware: parts("S / D, eui.0000 / n") }
    first = agent.send("n")
    expect agent.send("n").body == first.body and history("a").size == 1
  })
}

test "a disk id that's nearly all zeros still counts" {
  with_server(reinstall_time: 0s, () => {
    _ = enrolled("p1", parts(" / D1, eui.0000000000000001 / dock"))
    expect enrolled("p2", parts(" / D2, eui.0000000000000001 / dock")).told == "resume repaired p1"
  })
}

test "a marked MAC address doesn't help a newcomer, however either is spelled" {
  with_server(reinstall_time: 0s, () => {
    expect mark(:address, "3c22fb-104e01").text_at("value") == "3c:22:fb:10:4e:01"
    for again in ["3C22-FB10-4E01", "3c 22 fb 10 4e 01"] {
      refusal = mark(:address, again)
      expect refusal.status() == 409 and refusal.text_at("error") == "already_marked"
    }

    spelling = each("3c:22:fb:10:4e:01", "3c22fb.104e01")
    _ = enrolled("p1", parts(" / D1, stick / {spelling}"))
    expect enrolled("p2", parts(" / D2, stick / {spelling}")).told == "keep doubtful p2"
    expect candidates("p2") == ["p1 40 []"]
    expect listed("/sightings?kind=address&value=3c22-fb10-4e01", "record") == ["p1", "p2"]

    _ = enrolled("p3", parts(" / / 192.168.100.200"))
    expect shown_machine("p3") == "unnamed:  /  / 192.168.100.200"
  })
}

test "only ASCII letters and spaces are evened out, and a bare prefix or braces is dropped" {
  with_server(reinstall_time: 0s, () => {
    _ = enrolled("a", Hardware {
      serials: ["ÄB1", "äb1"],
      disks: ["0x", "eui.", "naa.", `{}`, "D"],
    })

    expect shown_machine("a") == "unnamed: Äb1, äb1 / d / "
    expect mark(:disk, "0x").status() == 400
    expect mark(:disk, "D\u{a0}").status() == 201 and mark(:disk, "D ").status() == 201
  })
}
