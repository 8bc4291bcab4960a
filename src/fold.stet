// The fold command: it moves dead writers' figures into the permanent total.
import io
import ./store { Store }
import ./writer_files

// Warns of the files that have damaged lines, and returns their paths.
pub fn run(path: Path) -> List<Text> {
  opened = store.open_to_edit(path)

  // Folds take turns. Writers and reports never ask for this lock.
  _turn = opened.writers.lock()
  damaged = fold_logs(opened)
  writer_files.remove_abandoned_drafts(opened.writers)
  damaged
}

fn fold_logs(opened: Store) -> List<Text> {
  // A file is removed only once a total that names it has been saved.
  claim before io.Folder.remove(_, name, _) {
    last Store.save_total(_, saved) returned _ and saved.folded.has(name)
  }

  // The new total forgets the files that are gone, so a power cut mustn't bring one back.
  claim before Store.save_total(_, _) { io.Folder.sync(_, _) returned _ }

  // Once a damaged file is gone, nobody else can warn of it, so that can't wait for the fold's end.
  claim before io.Folder.remove(_, _, _) {
    last writer_files.scan returned scan and writer_files.warn_of_damage(scan.damaged) returned _
  }

  opened.writers.sync()
  total = opened.load_total()
  scan = writer_files.scan(opened.writers)
  writer_files.warn_of_damage(scan.damaged)
  next = total.fold(scan.files)
  if next.folded.is_empty() and total.folded.is_empty() { return scan.damaged }

  // This is saved even if it's the same, since the last fold may have been killed before its sync.
  opened.save_total(next)
  for name in next.folded { opened.writers.remove(name, durable: false) }
  scan.damaged
}
