// A store is a folder that holds the permanent total, the labels, the timing ranges and a folder of
// writers' files.
import file_details
import io
import tzdata
import unix { Metadata }
import zone { Zone }
import ./labels { Labels, Limit }
import ./ranges { Ranges }
import ./stored_files { Unreadable, load, save }
import ./tally { Key }
import ./total { Total }
import ./writers_folder

pub const total_name = "total"
pub const labels_name = "labels"
pub const ranges_name = "ranges"
pub const writers_name = "writers"

pub type Problem = not_a_store(folder: Text) | limit_in_doubt(cause: io.Error)

pub Problem is Shown {
  fn text(self) -> LogLine {
    match self {
      :not_a_store(folder) => "{folder} isn't a store. To make one, run `counters init`"
      :limit_in_doubt(cause) => "{cause}. The store may have the old limit or the new"
    }
  }
}

pub type Store {
  pub readonly folder: io.Folder,
  pub readonly writers: io.Folder,
  writers_stat: io.Stat,
}

pub fn open_to_edit(path: Path) -> Store { open(io.Folder.open_to_edit(path)) }

pub fn open_to_read(path: Path) -> Store { open(io.Folder.open_to_read(path)) }

fn open(take folder: io.Folder) -> Store {
  writers = writers_folder.open_if_made(folder) else fail Problem.not_a_store(folder.name)
  writers_stat = writers.stat() else fail folder.error(writers_name, :missing)
  Store { folder, writers, writers_stat }
}

// Fails if readers would no longer find the writers' folder that was opened. An open folder goes on
// working wherever it's moved.
pub fn Store.check_writers(self) {
  latest = @folder.stat(writers_name) else fail writers_folder.Lost { folder: @writers.name }
  if not latest.is_same_file(@writers_stat) { fail @folder.error(writers_name, :changed) }
}

// A total that's missing or damaged is a failure. Taking it for zero would make every figure fall.
pub fn Store.load_total(self) -> Total {
  claim if succeeds {
    last load<Total>(_, name) returned total and name == "total" and identical(result, total)
  }

  load<Total>(@folder, total_name)
}

pub fn Store.save_total(self, total: Total) {
  claim before save<Total>(_, name, value) { name == "total" and identical(value, total) }
  claim if succeeds { save<Total> returned _ }

  save(@folder, total_name, total)
}

pub fn Store.load_ranges(self) -> Ranges { load<Ranges>(@folder, ranges_name) }

// Returns the rules of the zone that the ranges name. A newer version may know more zones.
pub fn Store.zone_of(self, ranges: Ranges) -> Zone {
  tzdata.load(ranges.zone)
    else fail Unreadable { file: @folder.name_of(ranges_name), reason: "its time zone is unknown" }
}

pub fn Store.load_labels(self) -> Labels {
  claim if succeeds {
    last load<Labels>(_, name) returned loaded and name == "labels" and identical(result, loaded)
  }

  claim if succeeds {
    after load<Labels> returned _ { io.Folder.sync returned _ }
  }

  labels = load<Labels>(@folder, labels_name)

  // Whoever saved them may not have synced yet. If a power cut took a place back after it was used,
  // another label would get it too.
  @folder.sync()
  labels
}

// The labels' file as it once was. Each save makes a new file, and none can have the identity of
// one that's still open. A change by hand may keep the file, but not its size and times.
pub type LabelsFile { open: io.File, found: Metadata }

// Open this before loading the labels, and `is_latest_labels` can tell whether to load them again.
pub fn Store.open_labels(self) -> LabelsFile {
  file = @folder.open(labels_name)
  LabelsFile { found: file_details.metadata_of(file), open: file }
}

pub fn Store.is_latest_labels(self, file: LabelsFile) -> Bool {
  latest = file_details.metadata_in(@folder, labels_name) else return false

  // Reading a file may change when it was accessed.
  Metadata { ..latest, accessed: file.found.accessed } == file.found
}

// Gives places to these keys' labels, in order, while there's room. Returns the latest labels.
pub fn Store.admit_labels(self, keys: [Key]) -> Labels {
  claim before Store.admit_in_turn(_, passed, turn) {
    passed == keys and any io.Folder.lock(folder, _, is_shared) returned lock {
      identical(lock, turn) and identical(folder, @folder) and not is_shared
    }
  }

  claim if succeeds {
    last Store.admit_in_turn returned labels and identical(result, labels)
  }

  @admit_in_turn(keys, @folder.lock())
}

// It borrows the turn, so that the lock can't be dropped between loading the labels and saving
// them.
fn Store.admit_in_turn(self, keys: [Key], _turn: io.Lock) -> Labels {
  // The labels that are saved keep every place that the loaded ones had.
  claim before save<Labels>(_, name, saved) {
    name == "labels"
      and last Store.load_labels returned loaded
      and saved.keeps_places_of(loaded)
      and identical(saved, loaded.admitting(keys))
  }

  // A writer is never told of a place that isn't on the disk.
  claim if succeeds {
    (last Store.load_labels returned loaded and identical(result, loaded))
      or any save<Labels>(_, _, saved) returned _ { identical(result, saved) }
  }

  claim if succeeds {
    every key in keys { result.shows(key) or result.is_full(key.step) }
  }

  loaded = @load_labels()
  if not loaded.has_room_for_any(keys) { return loaded }
  labels = loaded.admitting(keys)
  save(@folder, labels_name, labels)
  labels
}

// Sets how many labels each step may show. It takes its turn with the writers that give places.
pub fn Store.set_limit(self, limit: Limit) {
  claim before Store.set_limit_in_turn(_, passed, turn) {
    passed == limit and any io.Folder.lock(folder, _, is_shared) returned lock {
      identical(lock, turn) and identical(folder, @folder) and not is_shared
    }
  }

  claim if succeeds { Store.set_limit_in_turn returned _ }

  @set_limit_in_turn(limit, @folder.lock())
}

fn Store.set_limit_in_turn(self, limit: Limit, _turn: io.Lock) {
  // No label gains or loses a place, no step is left over its limit, and no other file is saved.
  claim before save<Labels>(_, name, saved) {
    name == "labels"
      and last Store.load_labels returned loaded
      and identical(saved.by_step, loaded.by_step)
      and (saved.limit == limit or saved.limit == loaded.limit)
      and every _, names in loaded.by_step { names.size <= saved.limit }
  }

  claim save<Labels>.calls.size == save.calls.size

  // Success means that the new limit is on the disk.
  claim if succeeds {
    last save<Labels>(_, _, saved) returned _ and saved.limit == limit
  }

  loaded = @load_labels()
  labels = loaded.with_limit(limit)
  save(@folder, labels_name, labels) catch e {
    // A save can fail at its last sync, when the new file already has the name.
    @restore_labels(loaded) catch _ { fail Problem.limit_in_doubt(e) }
    fail e
  }
}

fn Store.restore_labels(self, earlier: Labels) {
  if load<Labels>(@folder, labels_name).limit != earlier.limit {
    save(@folder, labels_name, earlier)
  }
}
