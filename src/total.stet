// The permanent total, and the arithmetic of reading and folding writers' files.
//
// A fold can't save the total and remove a file in one step. So the total names the files that are
// in it, and those count for nothing for as long as they remain.
import json { Json }
import ./tally { Key, Tally }

// What a reader found in one writer's file.
pub data WriterFile { name: Text, is_alive: Bool, tally: Tally, under_way: Tally = Tally() }

pub type Total { pub readonly tally: Tally = Tally(), pub readonly folded: Set<Text> = Set() }

pub Total is Json { is_saved = true }

pub fn Total.new() -> Total { Total {} }

// The figure that a store holds, if it has this total and these files.
pub spec fn figure(total: Total, files: [WriterFile], key: Key) -> Int {
  total.tally.get(key) + files.sum(file => share(total.folded, file, key))
}

spec fn share(folded: Set<Text>, file: WriterFile, key: Key) -> Int {
  if folded.has(file.name) { 0 } else { file.tally.get(key) }
}

// Any listing of a folder is like this.
spec fn has_distinct_names(files: [WriterFile]) -> Bool {
  every i in 0..files.size {
    every j in 0..i { files[i].name != files[j].name }
  }
}

// Returns every figure of a store that has this total and these files.
pub fn Total.plus(self, files: [WriterFile]) -> Tally {
  claim every key: Key { result.get(key) == figure(self, files, key) }

  var sum = copy @tally
  for file in files {
    if not @folded.has(file.name) { sum.add_all(file.tally) }
  }

  sum
}

// Returns the operations that living writers have under way. They never enter the total.
pub fn under_way(files: [WriterFile]) -> Tally {
  claim every key: Key {
    result.get(key) == files.sum(file => if file.is_alive { file.under_way.get(key) } else { 0 })
  }

  var sum = Tally()
  for file in files {
    if file.is_alive { sum.add_all(file.under_way) }
  }

  sum
}

// Returns the total with the dead writers' files in it. `files` has to be all that the store has,
// since the name of any other is forgotten.
pub fn Total.fold(self, files: [WriterFile]) -> Total {
  // Saving the result changes no figure, even though every file is still there.
  claim if has_distinct_names(files) {
    every key: Key { figure(result, files, key) == figure(self, files, key) }
  }

  // The permanent total never falls.
  claim every key: Key { result.tally.get(key) >= @tally.get(key) }

  // It takes in every dead writer's file, and no living one's.
  claim every name: Text {
    result.folded.has(name) == any file in files {
      file.name == name and (not file.is_alive or @folded.has(name))
    }
  }

  var tally = copy @tally, folded = Set<Text>()
  for file in files {
    if @folded.has(file.name) {
      folded.add(file.name)
    } else if not file.is_alive {
      tally.add_all(file.tally)
      folded.add(file.name)
    }
  }

  Total { tally, folded }
}

// Removing a file that the total names changes no figure, so a fold may be killed between any two.
pub proof fn removal_changes_nothing(total: Total, files: [WriterFile], at: Int, key: Key) {
  require 0 <= at < files.size and total.folded.has(files[at].name)

  claim figure(total, files.without(at), key) == figure(total, files, key)
}
