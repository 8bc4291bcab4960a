// Every command gets a store's folder of writers' files from here. `init` makes that folder last,
// so a store that lacks it is either unfinished or has lost it, along with its unfolded figures.
import io
import ./labels { Labels }
import ./store { labels_name, total_name, writers_name }
import ./stored_files { load_if_present }
import ./total { Total }

pub data Lost { folder: Text }

pub Lost is Shown {
  fn text(self) -> LogLine {
    advice: LogLine = "Put it back, or make an empty folder there to go on without them"
    "{@folder} is missing, and unfolded figures may have gone with it. {advice}"
  }
}

// Returns none if the store is unfinished. Fails if the folder has been lost, if a link or a file
// has its name, or if this user may not open it.
pub fn open_if_made(store_folder: io.Folder) -> io.Folder? {
  if not store_folder.exists(writers_name) {
    if not shows_use(store_folder) { return none }

    // The store may have been finished, and then used, since the first look.
    if not store_folder.exists(writers_name) {
      fail Lost { folder: store_folder.name_of(writers_name) }
    }
  }

  store_folder.subfolder(writers_name)
}

pub fn make(store_folder: io.Folder) -> io.Folder {
  store_folder.make_folders(writers_name)
  store_folder.subfolder(writers_name)
}

// A folder may open and still deny every name in it. The commands that use those names find that
// out as they work, but `init` has to ask. Asking for one name is quicker than a listing.
pub fn check_can_enter(writers: io.Folder) {
  _ = writers.exists("any") catch e { fail writers.error("", e.reason) }
}

// Only a finished store can have been used. Either sign is enough, even if the other can't be read.
fn shows_use(store_folder: io.Folder) -> Bool {
  is_placed = has_places(store_folder) catch e {
    if has_folded_figures(store_folder) { return true }
    fail e
  }

  is_placed or has_folded_figures(store_folder)
}

fn has_places(store_folder: io.Folder) -> Bool {
  load_if_present<Labels>(store_folder, labels_name) is some(labels) and labels.has_places()
}

fn has_folded_figures(store_folder: io.Folder) -> Bool {
  load_if_present<Total>(store_folder, total_name) is some(total)
    and not total.tally.amounts.is_empty()
}
