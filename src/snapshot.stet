// Sums a store's files.
import ./store
import ./tally { Tally }
import ./writer_files

pub data Snapshot { tally: Tally, damaged: List<Text> }

pub fn read(path: Path) -> Snapshot {
  opened = store.open_to_read(path)
  scan = writer_files.scan(opened.writers)
  Snapshot { tally: opened.load_total().plus(scan.files), damaged: scan.damaged }
}
