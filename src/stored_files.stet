// Reads and saves the files that are replaced whole. Each is one line of JSON, with a checksum.
import io
import json { Json }
import ./checksums

pub data Unreadable { file: Text, reason: Text }

pub Unreadable is Shown {
  fn text(self) -> LogLine { "can't read {@file}: {@reason}" }
}

pub fn load<T: Json + Owned>(folder: io.Folder, name: Str) -> T {
  contents = folder.read(name)
  body = checksums.unseal(name, contents.trim_end())
    else fail Unreadable { file: folder.name_of(name), reason: "it's damaged" }

  decode<T>(folder, name, body)
}

pub fn load_if_present<T: Json + Owned>(folder: io.Folder, name: Str) -> T? {
  if folder.exists(name) { load<T>(folder, name) } else { none }
}

// Reads a line whose checksum is right. So if this fails, it's likely from a newer version.
pub fn decode<T: Json + Owned>(folder: io.Folder, name: Str, body: [u8]) -> T {
  json.decode_saved<T>(body) catch e {
    fail Unreadable { file: folder.name_of(name), reason: "{e}" }
  }
}

pub fn save<T: Json>(folder: io.Folder, name: Str, value: T) {
  claim before io.Folder.save(_, path, _, _, is_durable) { path == name and is_durable }
  claim if succeeds { io.Folder.save returned _ }

  folder.save(name, "{checksums.seal(name, json.encode(value))}\n")
}
