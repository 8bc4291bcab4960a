// The init command: it makes a store, or finishes one whose making was interrupted.
//
// The total comes first, and the writers' folder last. Once that folder is there, a missing file
// has been lost, and an empty one in its place would hide that.
import io
import ./fixed_settings { FixedSettings }
import ./labels { Labels, Limit }
import ./store { labels_name, ranges_name, total_name, writers_name }
import ./stored_files { load, load_if_present, save }
import ./total { Total }
import ./writers_folder

pub type Refusal = other_settings(folder: Text) | begun_otherwise(folder: Text)

pub Refusal is Shown {
  fn text(self) -> LogLine {
    match self {
      :other_settings(folder) => "{folder} is already a store, with other settings"
      :begun_otherwise(folder) => {
        "{folder} was begun with other settings. Run `counters init` with those to finish it"
      }
    }
  }
}

// It leaves a whole store as it is.
pub fn run(path: Path, max_labels: Limit, fixed: FixedSettings) {
  // It replaces no file, and puts none in place of one that a whole store has lost.
  claim before io.Folder.save(_, name, _, _, _) {
    io.Folder.exists(_, name) returned false and io.Folder.exists(_, "writers") returned false
  }

  // A total starts from zero only where there's no other part of a store.
  claim before save<Total>(_, _, _) {
    io.Folder.exists(_, "labels") returned false and io.Folder.exists(_, "ranges") returned false
  }

  // It makes the writers' folder only where nothing has that name, no label has a place and no
  // figure has been folded.
  claim before io.Folder.make_folders(_, _, _, _) { io.Folder.exists(_, "writers") returned false }

  claim before io.Folder.make_folders(_, _, _, _) {
    io.Folder.exists(_, "labels") returned false or any load<Labels>(_, name) returned labels {
      name == "labels" and every step: Text, label: Text { not labels.has(step, label) }
    }
  }

  claim before io.Folder.make_folders(_, _, _, _) {
    io.Folder.exists(_, "total") returned false or any load<Total>(_, name) returned total {
      name == "total" and total.tally.amounts.is_empty()
    }
  }

  // If it fails with anything but an error from the disk, it has made nothing in the folder.
  claim if fails and not fails io.Error(_) {
    io.Folder.save never called and io.Folder.make_folders never called
  }

  // It succeeds only if it could open the writers' folder, as every other command has to.
  claim if succeeds { io.Folder.subfolder(_, "writers") returned _ }

  folder = io.Folder.open_or_create(path)
  _lock = folder.lock()

  // Each way syncs the folder, since a run that was killed may have left a name that isn't synced.
  if writers_folder.open_if_made(folder) is some(writers) {
    writers_folder.check_can_enter(writers)
    check_finished(folder, max_labels, fixed)
    folder.sync()
  } else {
    if is_new(folder) {
      save_all(folder, max_labels, fixed)
    } else {
      save_missing(folder, max_labels, fixed)
    }

    folder.sync()

    // A umask can close it even to its owner.
    writers_folder.check_can_enter(writers_folder.make(folder))
  }
}

// Fails unless the store has all its files, and these settings. A fault in any file is reported
// ahead of a difference in the settings.
fn check_finished(folder: io.Folder, max_labels: Limit, fixed: FixedSettings) {
  _ = load<Total>(folder, total_name)
  saved_labels = load<Labels>(folder, labels_name)
  saved_fixed = load<FixedSettings>(folder, ranges_name)
  if saved_labels.limit != max_labels or saved_fixed != fixed {
    fail Refusal.other_settings(folder.name)
  }
}

fn is_new(folder: io.Folder) -> Bool {
  [total_name, labels_name, ranges_name, writers_name].all(name => not folder.exists(name))
}

fn save_all(folder: io.Folder, max_labels: Limit, fixed: FixedSettings) {
  save(folder, total_name, Total())
  save(folder, labels_name, Labels(max_labels))
  save(folder, ranges_name, fixed)
}

// Saves what an interrupted run didn't, but only after checking all that it did.
fn save_missing(folder: io.Folder, max_labels: Limit, fixed: FixedSettings) {
  _ = load<Total>(folder, total_name)
  saved_labels = load_if_present<Labels>(folder, labels_name)
  saved_fixed = load_if_present<FixedSettings>(folder, ranges_name)
  if (saved_labels is some(labels) and labels.limit != max_labels)
      or (saved_fixed is not none and saved_fixed != fixed) {
    fail Refusal.begun_otherwise(folder.name)
  }

  if saved_labels is none { save(folder, labels_name, Labels(max_labels)) }
  if saved_fixed is none { save(folder, ranges_name, fixed) }
}
