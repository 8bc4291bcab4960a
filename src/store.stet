// A store is a folder that holds the permanent total, the labels, the timing ranges and a folder of
// writers' files.
import file_details
import io
import tzdata
import unix { Metadata }
import zone { Zone }
import ./labels { Labels }
import ./ranges { Ranges }
import ./stored_files { Unreadable, load, save }
import ./tally { Key }
import ./total { Total }
import ./writers_folder

pub const total_name = "total"
pub const labels_name = "labels"
pub const ranges_name = "ranges"
pub const writers_name = "writers"

pub data NotAStore { folder: Text }

pub NotAStore is Shown {
  fn text(self) -> LogLine { "{@folder} isn't a store. To make one, run `counters init`" }
}

pub type Store {
  pub readonly folder: io.Folder,
  pub readonly writers: io.Folder,
  writers_stat: io.Stat,
}

pub fn open_to_edit(path: Path) -> Store { open(io.Folder.open_to_edit(path)) }

pub fn open_to_read(path: Path) -> Store { open(io.Folder.open_to_read(path)) }

fn open(take folder: io.Folder) -> Store {
  writers = writers_folder.open_if_made(folder) else fail NotAStore { folder: folder.name }
  writers_stat = writers.stat() else fail folder.error(writers_name, :missing)
  Store { folder, writers, writers_stat }
}

// Fails if readers would no longer find the writers' folder that was opened. An open folder goes on
// working wherever it's moved.
pub fn Store.check_writers(self) {
  latest = @folder.stat(writers_name) else fail writers_folder.Lost { folder: @writers.name }
  if not latest.is_same_file(@writers_stat) { fail @folder.error(writers_name, :changed) }
}

// A total that's missing or damaged is a failure. Taking it for zero would make every figure fall.
pub fn Store.load_total(self) -> Total {
  claim if succeeds {
    last load<Total>(_, name) returned total and name == "total" and identical(result, total)
  }

  load<Total>(@folder, total_name)
}

pub fn Store.save_total(self, total: Total) {
  claim before save<Total>(_, name, value) { name == "total" and identical(value, total) }
  claim if succeeds { save<Total> returned _ }

  save(@folder, total_name, total)
}

pub fn Store.load_ranges(self) -> Ranges { load<Ranges>(@folder, ranges_name) }

// Returns the rules of the zone that the ranges name. A newer version may know more zones.
pub fn Store.zone_of(self, ranges: Ranges) -> Zone {
  tzdata.load(ranges.zone)
    else fail Unreadable { file: @folder.name_of(ranges_name), reason: "its time zone is unknown" }
}

pub fn Store.load_labels(self) -> Labels {
  claim if succeeds {
    last load<Labels>(_, name) returned loaded and name == "labels" and identical(result, loaded)
  }

  claim if succeeds {
    after load<Labels> returned _ { io.Folder.sync returned _ }
  }

  labels = load<Labels>(@folder, labels_name)

  // Whoever saved them may not have synced yet. If a power cut took a place back after it was used,
  // another label would get it too.
  @folder.sync()
  labels
}

// The labels' file as it once was. Each save makes a new file, and none can have the identity of
// one that's still open. A change by hand may keep the file, but not its size and times.
pub type LabelsFile { open: io.File, found: Metadata }

// Open this before loading the labels, and `is_latest_labels` can tell whether to load them again.
pub fn Store.open_labels(self) -> LabelsFile {
  file = @folder.open(labels_name)
  LabelsFile { found: file_details.metadata_of(file), open: file }
}

pub fn Store.is_latest_labels(self, file: LabelsFile) -> Bool {
  latest = file_details.metadata_in(@folder, labels_name) else return false

  // Reading a file may change when it was accessed.
  Metadata { ..latest, accessed: file.found.accessed } == file.found
}

// Gives places to these keys' labels, in order, while there's room. Returns the latest labels.
pub fn Store.admit_labels(self, keys: [Key]) -> Labels {
  claim before Store.admit_in_turn(_, passed, turn) {
    passed == keys and any io.Folder.lock(folder, _, is_shared) returned lock {
      identical(lock, turn) and identical(folder, @folder) and not is_shared
    }
  }

  claim if succeeds {
    last Store.admit_in_turn returned labels and identical(result, labels)
  }

  @admit_in_turn(keys, @folder.lock())
}

// It borrows the turn, so that the lock can't be dropped between loading the labels and saving
// them.
fn Store.admit_in_turn(self, keys: [Key], _turn: io.Lock) -> Labels {
  // The labels that are saved keep every place that the loaded ones had.
  claim before save<Labels>(_, name, saved) {
    name == "labels"
      and last Store.load_labels returned loaded
      and saved.keeps_places_of(loaded)
      and identical(saved, loaded.admitting(keys))
  }

  // A writer is never told of a place that isn't on the disk.
  claim if succeeds {
    (last Store.load_labels returned loaded and identical(result, loaded))
      or any save<Labels>(_, _, saved) returned _ { identical(result, saved) }
  }

  claim if succeeds {
    every key in keys { result.shows(key) or result.is_full(key.step) }
  }

  loaded = @load_labels()
  if not loaded.has_room_for_any(keys) { return loaded }
  labels = loaded.admitting(keys)
  save(@folder, labels_name, labels)
  labels
}
