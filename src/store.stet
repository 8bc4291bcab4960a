// Opens a store, and loads its parts. It's a folder that holds the permanent total, the labels, the
// fixed settings and a folder of writers' files.
import io
import tzdata
import zone { Zone }
import ./fixed_settings { FixedSettings }
import ./labels { Labels }
import ./ranges { Ranges }
import ./stored_files { Unreadable, load, save }
import ./total { Total }
import ./writers_folder

pub const total_name = "total"
pub const labels_name = "labels"
pub const ranges_name = "ranges"
pub const writers_name = "writers"

pub data NotAStore { folder: Text }

pub NotAStore is Shown {
  fn text(self) -> LogLine { "{@folder} isn't a store. To make one, run `counters init`" }
}

pub type Store {
  pub readonly folder: io.Folder,
  pub readonly writers: io.Folder,
  writers_stat: io.Stat,
}

pub fn open_to_edit(path: Path) -> Store { open(io.Folder.open_to_edit(path)) }

pub fn open_to_read(path: Path) -> Store { open(io.Folder.open_to_read(path)) }

fn open(take folder: io.Folder) -> Store {
  writers = writers_folder.open_if_made(folder) else fail NotAStore { folder: folder.name }
  writers_stat = writers.stat() else fail folder.error(writers_name, :missing)
  Store { folder, writers, writers_stat }
}

// Fails if readers would no longer find the writers' folder that was opened. An open folder goes on
// working wherever it's moved.
pub fn Store.check_writers(self) {
  latest = @folder.stat(writers_name) else fail writers_folder.Lost { folder: @writers.name }
  if not latest.is_same_file(@writers_stat) { fail @folder.error(writers_name, :changed) }
}

// A total that's missing or damaged is a failure. Taking it for zero would make every figure fall.
pub fn Store.load_total(self) -> Total {
  claim if succeeds {
    last load<Total>(_, name) returned total and name == "total" and identical(result, total)
  }

  load<Total>(@folder, total_name)
}

pub fn Store.save_total(self, total: Total) {
  claim before save<Total>(_, name, value) { name == "total" and identical(value, total) }
  claim if succeeds { save<Total> returned _ }

  save(@folder, total_name, total)
}

pub fn Store.load_ranges_and_zone(self) -> (Ranges, Zone) {
  fixed = load<FixedSettings>(@folder, ranges_name)

  // A newer version may know more zones.
  store_zone = tzdata.load(fixed.zone)
    else fail Unreadable { file: @folder.name_of(ranges_name), reason: "its time zone is unknown" }

  (fixed.ranges(), store_zone)
}

pub fn Store.load_labels(self) -> Labels {
  claim if succeeds {
    last load<Labels>(_, name) returned loaded and name == "labels" and identical(result, loaded)
  }

  claim if succeeds {
    after load<Labels> returned _ { io.Folder.sync returned _ }
  }

  labels = load<Labels>(@folder, labels_name)

  // Whoever saved them may not have synced yet. If a power cut took a place back after it was used,
  // another label would get it too.
  @folder.sync()
  labels
}
