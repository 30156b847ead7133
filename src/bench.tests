// PCs on an imaging bench. The service only sees clues, but this knows which PC is which, so it can
// tell a wrong merge from a right one without knowing the rules for matching.
import server/scenarios { wait }
import ./clues { Hardware }
import ./scenes/helpers/fleet { enrolled }

// Which clues of one kind a PC reports. The shared one is the same for the whole bench, like a
// bogus serial number or a USB stick.
pub type Fitted = neither | own | shared | both

fn Fitted.has_own(self) -> Bool { self is :own | :both }
fn Fitted.has_shared(self) -> Bool { self is :shared | :both }

fn Fitted.clues(self, pc: Int) -> List<Text> {
  var values = List<Text>()
  if @has_own() { values.push("own-{pc}") }
  if @has_shared() { values.push("shared") }
  values
}

// Every PC also has an address of its own. One with the shared serial number and only the shared
// disk is left out, since it looks like its neighbour on another dock, as README.md says.
pub data Pc { serials: Fitted, disks: Fitted } where not (serials.has_shared() and disks == :shared)

pub type Dock = undocked | left | right

// A PC is installed on one dock, and perhaps again on another once all the others have been.
pub data Job { pc: Pc, dock: Dock, redone_on: Dock? }

fn install(record: Text, number: Int, pc: Pc, dock: Dock) -> Text {
  wait(10m)
  var addresses: List<Text> = ["nic-{number}"]
  if dock != :undocked { addresses.push(dock.name) }
  hardware = Hardware {
    serials: pc.serials.clues(number),
    disks: pc.disks.clues(number),
    addresses,
  }

  enrolled(record, hardware).machine
}

pub fn work_through(jobs: [Job]) {
  for number, job in jobs {
    expect install("pc-{number}", number, job.pc, job.dock) == "pc-{number}"
  }

  for number, job in jobs {
    dock = job.redone_on else continue
    machine = install("again-{number}", number, job.pc, dock)
    if job.pc.serials.has_own() and job.pc.disks.has_own() {
      expect machine == "pc-{number}"
    } else {
      expect machine == "pc-{number}" or machine == "again-{number}"
    }
  }
}
