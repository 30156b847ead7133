// What technicians see of machines, records and sightings.
import server/scenarios
import /src/clues { Hardware }
import ./helpers/fleet { agent_client, enrolled, laptop, parts }
import ./helpers/server { with_server }
import ./helpers/technician {
  candidates, described, listed, machines, merge, shown_machine, shown_record, technician, undo,
}

with scenarios

test "a machine shows its records, and what it last reported" {
  with_server(() => {
    var a = enrolled("a", laptop("a"))
    body = `{"record":"b","nonce":"n","hostname":"Reception","hardware":{"serials":[" S1"]}}`
    _ = agent_client().post("/enrollments", body)
    expect machines() == ["a", "b"]
    id = merge("b", "a").text_at("id")
    expect machines() == ["a"] and listed("/machines/a/records", "id") == ["a", "b"]
    expect technician().get("/machines/a/records").text_at("items.1.merge") == id

    shown = technician().get("/machines/b")
    expect shown.text_at("id") == "a" and shown.int_at("records") == 2
    expect shown.text_at("hostname") == "Reception" and shown.text_at("hardware.serials.0") == "s1"
    _ = a.check_in()
    expect technician().get("/machines/a").text_at("hardware.serials.0") == "serial-a"
    expect technician().get("/machines/{each("x", "x/records", "x/check-ins")}").status() == 404
  })
}

test "machines are found by a clue, however it's spelled" {
  with_server(() => {
    for name in ["a", "b", "c", "d"] {
      _ = enrolled(name, Hardware { ..laptop(name), addresses: ["AA-BB-CC-00-11-22"] })
    }

    _ = merge("d", "a")
    expect listed("/sightings?kind=address&value=aabb.cc00.1122", "machine") == ["a", "b", "c", "a"]
    expect listed("/sightings?kind=serial&value=SERIAL-B", "record") == ["b"]
    expect listed("/sightings?kind=serial&value=serial", "record") == []
  })
}

// ## What a machine shows

test "a machine keeps the serial number and hostname that a reinstall omits, until that's undone" {
  with_server(reinstall_time: 0s, () => {
    var a = enrolled("a", parts("S / D / n1"), "ann")
    var b = enrolled("b", parts(" / D / n1"))
    expect b.told == "resume reinstalled a"
    b.hardware = parts(" / D / n2")
    expect b.check_in() == "keep unchanged"
    expect shown_machine("a") == "ann: s / d / n2" and shown_record("a", 1) == "unnamed:  / d / n2"

    expect enrolled("c", parts("S2 / D / n2")).told == "keep doubtful c"
    expect candidates("c") == [`a 70 ["other_serial"]`]
    expect technician().get("/cases/c").text_at("candidates.0.record") == "b"

    expect undo(listed("/merges", "id")[0]).status() == 200
    expect shown_machine("a") == "ann: s / d / n1" and shown_machine("b") == "unnamed:  / d / n2"
    a.hostname = ""
    expect a.check_in() == "keep unchanged" and shown_machine("a") == "ann: s / d / n1"
  })
}

test "each detail comes from the record that checked in last, of those that have it" {
  with_server(() => {
    var a = enrolled("a", parts("S1 / D1 / "), "ann")
    _ = (enrolled("b", parts("S2, S3 / / n2"), "bo"), enrolled("c", parts(" / / n3")))
    _ = (merge("b", "a"), merge("c", "b"))
    expect shown_machine("a") == "bo: s2, s3 / d1 / n3"

    // It's the record's last check-in that counts, and not when it last sent that detail.
    (a.hostname, a.hardware) = (none, Hardware {})
    _ = a.check_in()
    expect described(technician().get("/machines").json_at("items.0")) == "ann: s1 / d1 / n3"
  })
}

test "a newcomer is compared with the disks and addresses that a reinstall omitted" {
  (omitting, newcomer, outcome) = each(
    ("S / / n1", "S / D2 / n1", "resume repaired a"),
    ("S / / n1", "S / D / n2", "resume reinstalled a"),
    ("S / D, D2 / ", "S / D, D3 / n2", "keep doubtful c"),
  )

  with_server(reinstall_time: 0s, () => {
    _ = (enrolled("a", parts("S / D / n1")), enrolled("b", parts(omitting)))
    expect machines() == ["a"] and enrolled("c", parts(newcomer)).told == outcome
  })
}

test "an empty hostname is as if none was sent" {
  with_server(reinstall_time: 0s, () => {
    var a = enrolled("a", parts("S / D / n"), "ann")
    a.hostname = ""
    _ = a.check_in()
    expect shown_record("a", 0) == "ann: s / d / n"
    _ = enrolled("b", a.hardware, "")
    expect shown_machine("a") == "ann: s / d / n" and shown_record("a", 1) == "unnamed: s / d / n"
  })
}

// ## Pages

test "a list has 50 items to a page, unless it's given a limit of 1 to 200" {
  with_server(reinstall_time: 0s, () => {
    for i in 1..=51 { _ = enrolled("p{i}", parts("S{i} / / ")) }
    first = technician().get("/machines")
    expect first.int_at("items.size") == 50
    last = technician().get("/machines?cursor={first.text_at("next")}")
    expect last.int_at("items.size") == 1 and last.text_at("items.0.id") == "p9"
    expect last.json_at("next") == "null"

    for path in ["/machines?", "/cases?", "/sightings?kind=serial&value=S1&"] {
      statuses = [200, 0, 201].map(limit => technician().get("{path}limit={limit}").status())
      expect statuses == [200, 400, 400]
    }
  })
}
