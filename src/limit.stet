// The limit command: it sets how many labels each step may show.
import io
import ./labels { Labels, Limit }
import ./store { Store, labels_name }
import ./stored_files { load, save }

pub data InDoubt { cause: io.Error }

pub InDoubt is Shown {
  fn text(self) -> LogLine { "{@cause}. The store may have the old limit or the new" }
}

// It takes its turn with `init`, and with the writers that give places.
pub fn run(path: Path, limit: Limit) {
  claim before set_in_turn(target, passed, turn) {
    passed == limit and any io.Folder.lock(folder, _, is_shared) returned lock {
      identical(lock, turn) and identical(folder, target.folder) and not is_shared
    }
  }

  claim if succeeds { set_in_turn returned _ }

  opened = store.open_to_edit(path)
  set_in_turn(opened, limit, opened.folder.lock())
}

// It borrows the turn, so that the lock can't be dropped between loading the labels and saving
// them.
fn set_in_turn(opened: Store, limit: Limit, _turn: io.Lock) {
  // No label gains or loses a place, no step is left over its limit, and no other file is saved.
  claim before save<Labels>(_, name, saved) {
    name == "labels"
      and last Store.load_labels returned loaded
      and identical(saved.by_step, loaded.by_step)
      and (saved.limit == limit or saved.limit == loaded.limit)
      and every _, names in loaded.by_step { names.size <= saved.limit }
  }

  claim save<Labels>.calls.size == save.calls.size

  // Success means that the new limit is on the disk.
  claim if succeeds {
    last save<Labels>(_, _, saved) returned _ and saved.limit == limit
  }

  loaded = opened.load_labels()
  labels = loaded.with_limit(limit)
  save(opened.folder, labels_name, labels) catch e {
    // A save can fail at its last sync, when the new file already has the name.
    restore_labels(opened, loaded) catch _ { fail InDoubt { cause: e } }
    fail e
  }
}

// Undoes a save that failed. Most fail before they replace the file, as on a full disk. Another
// save would then be likely to fail too, and put in doubt a limit that never changed. So this
// compares the limits first, since nothing else can differ.
fn restore_labels(opened: Store, earlier: Labels) {
  if load<Labels>(opened.folder, labels_name).limit != earlier.limit {
    save(opened.folder, labels_name, earlier)
  }
}
