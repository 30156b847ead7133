test "an empty hostname that an earlier build saved counts as none" {
  named = Record {
    hostname: "ann",
    hardware: Hardware {},
    copied_from: none,
    counter: 0,
    first_seen: Moment.epoch(),
    last_seen: Moment.epoch(),
    last_check_in: "1",
  }

  blank = Record { ..named, hostname: "", last_check_in: "2", ancestors: ["a"] }
  var state = State {}
  state.records.insert("a", named)
  state.records.insert("b", blank)
  expect machine_view(state, "a").hostname == "ann"
  expect record_view(state, "b", blank).hostname is none
}
