// A store is a folder that holds the permanent total, and a folder of writers' files.
import io
import json { Json }
import ./checksums
import ./total { Total }

const total_name = "total"
const writers_name = "writers"

pub type Problem = not_a_store(folder: Text) | unreadable(file: Text, reason: Text)

pub Problem is Shown {
  fn text(self) -> LogLine {
    match self {
      :not_a_store(folder) => "{folder} isn't a store. To make one, run `counters init`"
      :unreadable(file, reason) => "can't read {file}: {reason}"
    }
  }
}

pub type Store { folder: io.Folder, pub readonly writers: io.Folder }

// Makes a store, or finishes one whose making was interrupted. It leaves a whole one as it is.
pub fn create(path: Path) {
  folder = io.Folder.open_or_create(path)
  _lock = folder.lock()
  if not folder.exists(total_name) { save(folder, total_name, Total()) }
  folder.make_folders(writers_name)
}

pub fn open_to_edit(path: Path) -> Store { open(io.Folder.open_to_edit(path)) }

pub fn open_to_read(path: Path) -> Store { open(io.Folder.open_to_read(path)) }

fn open(take folder: io.Folder) -> Store {
  if not folder.exists(writers_name) { fail Problem.not_a_store(folder.name) }
  writers = folder.subfolder(writers_name)
  Store { folder, writers }
}

// A total that's missing or damaged is a failure. Taking it for zero would make every figure fall.
pub fn Store.load_total(self) -> Total { load<Total>(@folder, total_name) }

pub fn Store.save_total(self, total: Total) { save(@folder, total_name, total) }

fn load<T: Json + Owned>(folder: io.Folder, name: Str) -> T {
  contents = folder.read(name)
  body = checksums.unseal(name, contents.trim_end())
    else fail Problem.unreadable(folder.name_of(name), "it's damaged")

  decode<T>(folder, name, body)
}

// Reads a line whose checksum is right. So if this fails, it's likely from a newer version.
pub fn decode<T: Json + Owned>(folder: io.Folder, name: Str, body: [u8]) -> T {
  json.decode_saved<T>(body) catch e { fail Problem.unreadable(folder.name_of(name), "{e}") }
}

fn save<T: Json>(folder: io.Folder, name: Str, value: T) {
  folder.save(name, "{checksums.seal(name, json.encode(value))}\n")
}
