import time { Date }
import ./tally { Amount, Label, Measure }

const pix = Key { step: "signup", label: :named("pix") }

fn file(name: Str, count: u8, is_alive: Bool = false) -> WriterFile {
  var tally = Tally()
  tally.add(pix, count)
  WriterFile { name, is_alive, tally }
}

test "a fold takes in the dead writers, and leaves the living" {
  files = [file("a", 1), file("b", 2, is_alive: true), file("c", 4)]
  total = Total().fold(files)
  expect total.tally.get(pix) == 5
  expect total.folded == Set.of(["a", "c"])
  expect total.plus(files).get(pix) == 7
  expect total.plus([files[1]]).get(pix) == 7
}

test "a file that a killed fold left behind isn't taken in again" {
  total = Total().fold([file("a", 1), file("b", 2)]).fold([file("b", 2), file("c", 4)])
  expect total.tally.get(pix) == 7
  expect total.folded == Set.of(["b", "c"])
}

// A total as the versions before days read it, which they do with `decode_saved`.
data OlderTotal is Json { tally: OlderTally, folded: Set<Text> }
data OlderTally is Json { amounts: Map<OlderKey, Amount> }
data OlderKey is Json { step: Text, label: Label, measure: Measure }

test "an older version reads a total that has no days, and refuses one that it would strip" {
  var tally = Tally()
  tally.add(pix, 1)
  expect json.decode_saved<OlderTotal>(json.encode(Total { tally })).tally.amounts.size == 1

  tally.add(Key { ..pix, day: Date { year: 2027, month: 1, day: 7 } }, 1)
  expect json.decode_saved<OlderTotal>(json.encode(Total { tally })) fails json.Error { .. }
}
