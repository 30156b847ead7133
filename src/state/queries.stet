// What the rest of the program looks up in the stored data.
part of state

// ## Records

// Returns the record with an id that was read from the store.
pub fn State.record(self, id: Str) -> Record {
  @records.get(id) else panic("a record is never removed")
}

// Matching calls this for each sighting, so it doesn't copy the row.
pub fn State.machine_of(self, id: Text) -> Text {
  claim lineage.owner(@records, id) == result

  @records.read(id, record => record.machine(id)) else panic("a record is never removed")
}

// Returns the record of this machine that checked in last.
pub fn State.latest_record(self, machine: Text) -> Record {
  claim rulebook.is_latest(@records, machine, result)

  latest = @records.all_by(it => it.activity).under(machine).reversed().limit(1).values()
  prove every id: Text {
    if latest.size > 0
        and @records.row(id) is some(other)
        and lineage.owner(@records, id) == machine {
      other.last_check_in <= latest[0].last_check_in
    }
  }

  latest.first() else panic("a machine has at least its own record")
}

// Returns the records of this machine that have checked in after `check_in`.
pub fn State.records_active_since(self, machine: Text, check_in: Text) -> List<Text> {
  claim every id: Text {
    result.has(id)
      == (lineage.owner(@records, id) == machine
        and @records.row(id) is some(record)
        and record.last_check_in > check_in)
  }

  ids = @records.all_by(it => it.activity).under(machine).after((machine, check_in)).keys()
  prove every id in ids { lineage.owner(@records, id) == machine }
  prove every id in ids {
    @records.row(id) is some(record) and record.last_check_in >= check_in
  }

  prove every id in ids {
    @records.row(id) is some(record) and record.last_check_in != check_in
  }

  prove every id: Text {
    if lineage.owner(@records, id) == machine
        and @records.row(id) is some(record)
        and record.last_check_in > check_in {
      ids.has(id)
    }
  }

  ids
}

// Returns the records that show exactly this hardware.
pub fn State.records_showing(self, hardware: Hardware) -> List<Text> {
  claim every id: Text { result.has(id) == (@records.row(id)?.hardware == hardware) }

  ids = @records.all_with_key(it => it.hardware, fingerprint(hardware)).keys()
  ids.filter(id => @records.read(id, record => record.hardware == hardware) == true)
}

// ## What a machine shows

// What a report, and so a record, may be without.
pub type Detail = hostname | serials | disks | addresses

fn Record.values_of(self, detail: Detail) -> List<Text> {
  match detail {
    :hostname => if @known_hostname() is some(name) { [name] } else { [] }
    :serials => @hardware.serials
    :disks => @hardware.disks
    :addresses => @hardware.addresses
  }
}

// Returns what's in this machine's record that last checked in on time, of those that have any.
fn State.shown(self, machine: Text, detail: Detail) -> List<Text> {
  claim rulebook.shows(@records, machine, detail, result)

  latest = match detail {
    :hostname => @latest_with_hostname(machine)
    :serials => @latest_with_serials(machine)
    :disks => @latest_with_disks(machine)
    :addresses => @latest_with_addresses(machine)
  }

  source = latest.first() else return []
  source.values_of(detail)
}

// Each index is read by a function of its own, since one proof about all four is too long to find.
fn State.latest_with_hostname(self, machine: Text) -> List<Record> {
  claim has_member(@records, machine, :hostname, result)
  claim none_is_newer(@records, machine, :hostname, result)

  @records.all_by(it => it.with_hostname).under(machine).reversed().limit(1).values()
}

fn State.latest_with_serials(self, machine: Text) -> List<Record> {
  claim has_member(@records, machine, :serials, result)
  claim none_is_newer(@records, machine, :serials, result)

  @records.all_by(it => it.with_serials).under(machine).reversed().limit(1).values()
}

fn State.latest_with_disks(self, machine: Text) -> List<Record> {
  claim has_member(@records, machine, :disks, result)
  claim none_is_newer(@records, machine, :disks, result)

  @records.all_by(it => it.with_disks).under(machine).reversed().limit(1).values()
}

fn State.latest_with_addresses(self, machine: Text) -> List<Record> {
  claim has_member(@records, machine, :addresses, result)
  claim none_is_newer(@records, machine, :addresses, result)

  @records.all_by(it => it.with_addresses).under(machine).reversed().limit(1).values()
}

spec fn is_indexed(record: Record, detail: Detail) -> Bool {
  match detail {
    :hostname => record.known_hostname() is not none
    :serials => record.hardware.serials.size > 0
    :disks => record.hardware.disks.size > 0
    :addresses => record.hardware.addresses.size > 0
  }
}

// Whether the record that was found, if any, is this machine's and has the detail.
spec fn has_member(records: Records, machine: Text, detail: Detail, found: [Record]) -> Bool {
  if found.size > 0 {
    is_indexed(found[0], detail) and any id: Text {
      records.row(id) == found[0] and lineage.owner(records, id) == machine
    }
  }
}

spec fn none_is_newer(records: Records, machine: Text, detail: Detail, found: [Record]) -> Bool {
  every id: Text {
    if records.row(id) is some(other)
        and lineage.owner(records, id) == machine
        and is_indexed(other, detail) {
      found.size > 0 and rulebook.last_on_time(other) <= rulebook.last_on_time(found[0])
    }
  }
}

pub fn State.shown_hostname(self, machine: Text) -> Text? {
  claim rulebook.shows_hostname(@records, machine, result)

  @shown(machine, :hostname).first()
}

pub fn State.shown_hardware(self, machine: Text) -> Hardware {
  claim rulebook.shows_hardware(@records, machine, result)

  Hardware {
    serials: @shown(machine, :serials),
    disks: @shown(machine, :disks),
    addresses: @shown(machine, :addresses),
  }
}

// ## Check-ins

// Goes by the ids of check-ins, since times may tie or go back.
pub fn State.made_first(self, records: [Text]) -> Text? {
  claim if result is some(first) {
    records.has(first) and every other in records { rulebook.is_no_newer(self, first, other) }
  } else {
    records.size == 0
  }

  starts = records.map(id => @first_check_in(id))
  at = try starts.find_min_by(start => start[..])
  records[at]
}

// Returns the id of the check-in that made this record.
fn State.first_check_in(self, record: Text) -> Text {
  claim @check_ins.row((record, result)) is not none
  claim every id: Text {
    if @check_ins.row((record, id)) is not none { result <= id }
  }

  keys = @check_ins.all().under(record).limit(1).keys()
  (_, id) = keys.first() else panic("a record is made by a check-in")
  id
}

// Whether one of this record's check-ins has this counter. It reads back only as far as it has to.
pub fn State.has_used_counter(self, record: Text, counter: Int) -> Bool {
  claim if promises.counters_are_in_order(self) {
    result == rulebook.is_used(self, record, counter)
  }

  for row in @check_ins.all().under(record).reversed() {
    invariant every id: Text {
      if @check_ins.row((record, id)) is some(seen)
          and _rest.rows_left().get((record, id)) is none {
        seen.counter != counter
      }
    }

    check_in = row.value()
    if check_in.counter == counter { return true }

    // Unless it was late, a check-in has a higher counter than all that came before it.
    if check_in.counter < counter and check_in.finding != :late { return false }
  }

  false
}

// ## Merges and marks

// Returns the merge that made this record part of another machine, with its id.
pub fn State.standing_merge(self, record: Text) -> (Text, Merge)? {
  claim if result is some((id, merge)) {
    @merges.row(id) == merge and merge.from == record and merge.undone is none
  }

  claim every id: Text {
    if @merges.row(id) is some(merge) and merge.from == record and merge.undone is none {
      result is some((found, _)) and found == id
    }
  }

  @merges.find(it => it.standing, record)
}

pub fn State.is_marked(self, kind: Kind, value: Text) -> Bool {
  claim result == rulebook.is_marked(@marks, kind, value)

  @standing_mark(kind, value) is not none
}

// Returns the id of this clue's mark, unless it has none or that's been lifted.
pub fn State.standing_mark(self, kind: Kind, value: Text) -> Text? {
  claim every id: Text {
    (result == id)
      == (@marks.row(id) is some(mark)
        and mark.kind == kind
        and mark.value == value
        and mark.lifted is none)
  }

  @marks.find(it => it.standing, (kind.name, value)).map(((id, _)) => id)
}
