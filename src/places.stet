// How a writer keeps up with the store's labels, and gives new ones their places.
import file_details
import io
import unix { Metadata }
import ./labels { Labels }
import ./store { Store, labels_name }
import ./stored_files { save }
import ./tally { Key }

// What a writer knows. The labels may lack the newest places, and have an older limit. But they
// were loaded after `file` was opened, so they're the latest for as long as that file is.
pub type KnownLabels { pub readonly labels: Labels, file: LabelsFile }

pub fn KnownLabels.load(opened: Store) -> KnownLabels {
  // In the other order, a save between the two would make old labels pass for the latest.
  claim before Store.load_labels(_) { LabelsFile.open returned _ }

  file = LabelsFile.open(opened)
  KnownLabels { labels: opened.load_labels(), file }
}

// Brings the labels up to date, as far as these keys need, and takes the places that are free.
pub fn KnownLabels.find_places(edit self, opened: Store, keys: [Key]) {
  // A label is left without a place only if its step is full.
  claim if succeeds {
    every key in keys { @labels.shows(key) or @labels.is_full(key.step) }
  }

  // The places are asked for in the order of the keys, and no labels are made up.
  claim before admit(_, passed) { passed == keys }
  claim identical(@labels, old @labels)
    or (last admit returned latest and identical(@labels, latest))
    or any Store.load_labels returned loaded { identical(@labels, loaded) }

  // Old labels never leave a key without a place, unless they've just been found to be the latest.
  claim if succeeds {
    (every key in keys { (old @labels).shows(key) })
      or (last LabelsFile.is_latest returned true and identical(@labels, old @labels))
      or (last Store.load_labels returned loaded and identical(@labels, loaded))
      or (last admit returned latest and identical(@labels, latest))
  }

  // The file is never newer than the labels.
  claim before LabelsFile.open(_) { Store.load_labels never called }

  if not keys.any(key => @labels.lacks_place_for(key)) { return }

  // The limit may have been raised, or the file damaged. Finding that out takes no lock, so a step
  // that's still full doesn't make its writer wait.
  if not @labels.has_room_for_any(keys) and not @file.is_latest(opened) {
    self = KnownLabels.load(opened)
  }

  // These labels too are loaded after `file` was opened, so it can stay. If they come from a newer
  // file, that only costs one needless load later. Opening that file now would be the wrong order.
  if @labels.has_room_for_any(keys) { @labels = admit(opened, keys) }
}

// The labels' file as it once was. Each save makes a new file, and none can have the identity of
// one that's kept open. A change by hand may keep the file, but not its size and times.
type LabelsFile { kept_open: io.File, found: Metadata }

fn LabelsFile.open(opened: Store) -> LabelsFile {
  file = opened.folder.open(labels_name)
  LabelsFile { found: file_details.metadata_of(file), kept_open: file }
}

fn LabelsFile.is_latest(self, opened: Store) -> Bool {
  latest = file_details.metadata_in(opened.folder, labels_name) else return false

  // Reading a file may change when it was accessed.
  Metadata { ..latest, accessed: @found.accessed } == @found
}

// Gives places to these keys' labels, in order, while there's room. Returns the latest labels.
fn admit(opened: Store, keys: [Key]) -> Labels {
  claim before admit_in_turn(_, passed, turn) {
    passed == keys and any io.Folder.lock(folder, _, is_shared) returned lock {
      identical(lock, turn) and identical(folder, opened.folder) and not is_shared
    }
  }

  claim if succeeds {
    last admit_in_turn returned labels and identical(result, labels)
  }

  admit_in_turn(opened, keys, opened.folder.lock())
}

// It borrows the turn, so that the lock can't be dropped between loading the labels and saving
// them.
fn admit_in_turn(opened: Store, keys: [Key], _turn: io.Lock) -> Labels {
  // The labels that are saved keep every place that the loaded ones had.
  claim before save<Labels>(_, name, saved) {
    name == "labels"
      and last Store.load_labels returned loaded
      and saved.keeps_places_of(loaded)
      and identical(saved, loaded.admitting(keys))
  }

  // A writer is never told of a place that isn't on the disk.
  claim if succeeds {
    (last Store.load_labels returned loaded and identical(result, loaded))
      or any save<Labels>(_, _, saved) returned _ { identical(result, saved) }
  }

  claim if succeeds {
    every key in keys { result.shows(key) or result.is_full(key.step) }
  }

  loaded = opened.load_labels()
  if not loaded.has_room_for_any(keys) { return loaded }
  labels = loaded.admitting(keys)
  save(opened.folder, labels_name, labels)
  labels
}
