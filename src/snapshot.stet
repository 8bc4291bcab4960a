// Sums a store's files. It takes no turn with writers or folds, so it holds none of them up, and a
// fold that's been suspended can't hold it up.
import io
import ./store { Store }
import ./tally { Key, Tally }
import ./total { Total, WriterFile, figure, under_way }
import ./writer_files

pub data Snapshot { tally: Tally, under_way: Tally, damaged: List<Text> }

pub fn read(path: Path) -> Snapshot {
  // A report changes nothing in the store.
  claim never uses files except [files.read, io.File.lock, io.File.sync]

  // The order that `matching_total` relies on.
  claim before Store.load_total(_) { writer_files.scan returned _ }
  claim before matching_total(_, files) {
    last writer_files.scan returned scan and identical(files, scan.files)
  }

  claim if succeeds {
    any matching_total(_, files) returned total {
      identical(result.under_way, under_way(files))
        and every key: Key { result.tally.get(key) == figure(total, files, key) }
    }
  }

  opened = store.open_to_read(path)
  var scan = writer_files.scan(opened.writers)
  total = matching_total(opened, edit scan.files)
  Snapshot {
    tally: total.plus(scan.files),
    under_way: under_way(scan.files),
    damaged: scan.damaged,
  }
}

// Returns a total to add to `files`, after dropping those that have been folded away since they
// were read. Folds keep to this order: save a total that names a file, remove the file, and only
// then forget its name. So:
// - a file that was gone before the total was read is in that total, and
// - a file that's still there afterward is either named by that total or not in it.
// A file that went in between could be either, so the total is read again. Each round drops a file,
// so this ends however busy the folds are.
fn matching_total(opened: Store, edit files: List<WriterFile>) -> Total {
  // The files that are kept were still there after the total was read.
  claim if succeeds {
    last Store.load_total returned total and identical(result, total)
  }

  claim if succeeds {
    after Store.load_total returned _ { writer_files.list_logs returned _ }
  }

  claim if succeeds {
    last writer_files.list_logs returned names and every file in files { names.has(file.name) }
  }

  // A file is dropped only if it had gone.
  claim every file in old files {
    files.has(file) or any writer_files.list_logs returned names { not names.has(file.name) }
  }

  loop {
    total = opened.load_total()
    remaining = Set.of(writer_files.list_logs(opened.writers))
    if files.all(file => remaining.has(file.name)) { return total }
    files.retain(file => remaining.has(file.name))
  }
}
