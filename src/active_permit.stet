// The permit that's in force. The contractor switches it by replacing the permit file, so nothing
// that arrives over the network can.
import settings
import ./permits { Permit }

const check_interval = 1s

pub shared port ActivePermit = Slot { get, set }

pub type Slot { permit: Frozen<Permit> }

pub fn Slot.new(take permit: Permit) -> Slot {
  claim result.permit.value == permit

  Slot { permit: Frozen.of(permit) }
}

fn Slot.get(self) -> Frozen<Permit> {
  claim result == @permit

  @permit
}

fn Slot.set(edit self, take permit: Frozen<Permit>) {
  claim @permit == permit

  @permit = permit
}

// Runs until it's canceled. If the file has a mistake, that's logged and the last permit stays.
pub fn follow_file(path: Path) {
  settings.on_reload(
    [path],
    check_interval,
    _ => permits.check(permits.read(path)),
    permit => {
      claim ActivePermit.set.calls.size == 1
      claim before ActivePermit.set(active) { active.value == permit }

      Log.line("the active permit is {permit.name}")
      ActivePermit.set(Frozen.of(permit))
    },
  )
}
