// The permanent total, and the arithmetic of reading and folding writers' files.
import json { Json }
import ./tally { Key, Tally }

// What a reader found in one writer's file.
pub data WriterFile { is_alive: Bool, tally: Tally }

// Writers' files, by name.
pub type Files = Map<Text, WriterFile>

pub type Total { pub readonly tally: Tally = Tally() }

pub Total is Json { is_saved = true }

pub fn Total.new() -> Total { Total {} }

// The figure that a store holds, if it has this total and these files.
pub spec fn figure(total: Total, files: Files, key: Key) -> Int {
  total.tally.get(key) + files.entry_list().sum(file => file.value.tally.get(key))
}

// Returns every figure of a store that has this total and these files.
pub fn Total.plus(self, files: Files) -> Tally {
  claim every key: Key { result.get(key) == figure(self, files, key) }

  var sum = copy @tally
  for _, file in files { sum.add_all(file.tally) }
  sum
}
