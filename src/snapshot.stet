// Sums a store's files. It takes no turn with writers or folds, so it holds none of them up, and a
// fold that's been suspended can't hold it up.
import io
import ./store { Store }
import ./tally { Tally }
import ./total { Total, WriterFile, under_way }
import ./writer_files

pub data Snapshot { tally: Tally, under_way: Tally, damaged: List<Text> }

pub fn read(path: Path) -> Snapshot {
  // A report changes nothing in the store.
  claim never uses files except [files.read, io.File.lock, io.File.sync]

  opened = store.open_to_read(path)
  var scan = writer_files.scan(opened.writers)
  total = matching_total(opened, edit scan.files)
  Snapshot {
    tally: total.plus(scan.files),
    under_way: under_way(scan.files),
    damaged: scan.damaged,
  }
}

// Returns a total to add to `files`, after dropping those that have been folded away since they
// were read. Folds keep to this order: save a total that names a file, remove the file, and only
// then forget its name. So:
// - a file that was gone before the total was read is in that total, and
// - a file that's still there afterward is either named by that total or not in it.
// A file that went in between could be either, so the total is read again. Each round drops a file,
// so this ends however busy the folds are.
fn matching_total(opened: Store, edit files: List<WriterFile>) -> Total {
  loop {
    total = opened.load_total()
    remaining = Set.of(writer_files.list_logs(opened.writers))
    if files.all(file => remaining.has(file.name)) { return total }
    files.retain(file => remaining.has(file.name))
  }
}
