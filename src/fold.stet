// The fold command: it moves dead writers' figures into the permanent total.
import io
import ./store { Store }
import ./tally { Key }
import ./writer_files

// Warns of the files that have damaged lines, and returns their paths.
pub fn run(path: Path) -> List<Text> {
  claim before fold_logs(target, turn) {
    any io.Folder.lock(folder, _, is_shared) returned lock {
      identical(lock, turn) and identical(folder, target.writers) and not is_shared
    }
  }

  opened = store.open_to_edit(path)

  // Folds take turns, with each other and with backups. Writers and reports never ask for this
  // lock.
  turn = opened.writers.lock()
  damaged = fold_logs(opened, turn)
  writer_files.remove_abandoned_drafts(opened.writers)
  damaged
}

// It borrows the turn, so that the lock can't be dropped between loading the total and saving it.
fn fold_logs(opened: Store, _turn: io.Lock) -> List<Text> {
  // What's saved is the fold of the total and the files that were read during this turn.
  claim before Store.save_total(_, saved) {
    last Store.load_total returned loaded
      and last writer_files.scan returned scan
      and identical(saved, loaded.fold(scan.files))
  }

  // So no figure in the saved total is lower than it was.
  claim before Store.save_total(_, saved) {
    last Store.load_total returned loaded
      and every key: Key { saved.tally.get(key) >= loaded.tally.get(key) }
  }

  // A fold that succeeds has removed every dead writer's file that it found.
  claim if succeeds {
    last writer_files.scan returned scan and every file in scan.files {
      file.is_alive or io.Folder.remove(_, file.name, _) returned _
    }
  }

  // A file is removed only once a total that names it has been saved.
  claim before io.Folder.remove(_, name, _) {
    last Store.save_total(_, saved) returned _ and saved.folded.has(name)
  }

  // The new total forgets the files that are gone, so a power cut mustn't bring one back.
  claim before Store.save_total(_, _) { io.Folder.sync(_, _) returned _ }

  // Once a damaged file is gone, nobody else can warn of it, so that can't wait for the fold's end.
  claim before io.Folder.remove(_, _, _) {
    last writer_files.scan returned scan and writer_files.warn_of_damage(scan.damaged) returned _
  }

  opened.writers.sync()
  total = opened.load_total()
  scan = writer_files.scan(opened.writers)
  writer_files.warn_of_damage(scan.damaged)
  next = total.fold(scan.files)
  if next.folded.is_empty() and total.folded.is_empty() { return scan.damaged }

  // This is saved even if it's the same, since the last fold may have been killed before its sync.
  opened.save_total(next)
  for name in next.folded { opened.writers.remove(name, durable: false) }
  scan.damaged
}
