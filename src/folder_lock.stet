// Keeps other panels off a folder that has a relay. The lock ends with the process, however it
// ends.
import io

pub data Taken {}

pub Taken is Shown {
  fn text(self) -> LogLine { "another panel is running on this folder" }
}

// The screen copies its state for each event, and a lock can't be copied, so it's kept here.
shared port Held = Holder { keep, is_on }

default Held = Holder {}

type Holder { lock: io.Lock? = none, folder: io.Stat? = none }

fn Holder.keep(edit self, take lock: io.Lock, folder: io.Stat) { (@lock, @folder) = (lock, folder) }

fn Holder.is_on(self, folder: io.Stat) -> Bool {
  @folder is some(locked) and locked.is_same_file(folder)
}

// Takes the lock, unless this panel has it already. A folder that was removed and made again needs
// a new one. Panels without a relay share theirs, so they keep out only one with a relay, which
// would otherwise take up their minutes from the lamp record.
pub fn hold(folder: Path, has_relay: Bool) {
  if io.stat(folder) is none { io.make_folders(folder) }
  found = io.stat(folder) else fail io.error(folder, :missing)
  if Held.is_on(found) { return }

  lock = io.lock("{folder}/", 0s, shared: not has_relay) catch io.Error { reason: :busy, .. } {
    fail Taken {}
  }

  Held.keep(lock, found)
}
