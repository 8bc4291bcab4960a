import cli
import io
import sockets
import ./calendar
import ./fixed_settings { FixedSettings }
import ./fold
import ./init
import ./labels
import ./limit
import ./places
import ./ranges
import ./record
import ./recorder
import ./report
import ./store
import ./stored_files
import ./writer_files

// Collects counts and timings from short-lived scripts in the folder STORE.
type Command =
  | init(store: cli.File, Settings)          // make a store
  | record(store: cli.File)                  // record the lines on standard input, until it ends
  | report(store: cli.File, report.Options)  // print the figures
  | fold(store: cli.File)                    // move dead writers' files into the permanent total
  | limit(store: cli.File, n: labels.Limit)  // set how many labels each step shows by name

data Settings {
  max_labels: labels.Limit = 100,  // how many labels each step shows by name
  // where a timing range ends, in place of the usual 10ms to 30s
  bounds: List<ranges.Elapsed>,
  zone: calendar.ZoneName = calendar.default_zone,  // the time zone that days are in
}

Command is cli.Cli
Settings is cli.Cli { bounds as "--bound DURATION", zone as "--zone NAME" }

// Only a fold changes the total of a store, or removes anything from it. The two functions that
// remove files each claim which ones they may.
claim never uses store.Store.save_total except [fold.fold_logs]
claim never uses io.Folder.remove except [fold.fold_logs, writer_files.remove_abandoned_drafts]

// Those rules can't be evaded by another call that changes files.
claim never uses fold.fold_logs except [fold.run]

claim never uses stored_files.save except [
  init.run,
  store.Store.save_total,
  places.admit_in_turn,
  limit.set_in_turn,
]

claim never uses limit.restore_labels except [limit.set_in_turn]
claim never uses limit.set_in_turn except [limit.run]
claim never uses places.admit_in_turn except [places.admit]
claim never uses places.admit except [places.KnownLabels.find_places]
claim never uses writer_files.Writer.append except [record.Session.write]
claim never uses io.File.add except [stored_files.save, writer_files.Writer.append]

claim never uses files except [
  files.read,
  init.run,
  stored_files.save,
  writer_files.Writer.start,
  io.Folder.open_to_edit,
  io.Folder.lock,
  io.Folder.sync,
  io.Folder.remove,
  io.File.lock,
  io.File.sync,
  io.File.add,
]

// Every name that a writer records comes through here.
claim before recorder.Recorder.apply(_, event) {
  event.step.size <= 200 and event.label.size <= 200
}

const exit_partial: u8 = 1  // The work was done, apart from what standard error lists.
const exit_failed: u8 = 3

fn run(command: Command) -> u8 {
  match command {
    :init(folder, settings) => {
      bounds = if settings.bounds.is_empty() { ranges.default_bounds } else { settings.bounds }
      fixed = FixedSettings(ranges.Ranges(bounds), settings.zone)
      init.run(folder.path(), settings.max_labels, fixed)
      0
    }
    :record(folder) => if record.run(folder.path()) { 0 } else { exit_partial }
    :report(folder, options) => exit_code_for(report.run(folder.path(), options))
    :fold(folder) => exit_code_for(fold.run(folder.path()))
    :limit(folder, max_labels) => {
      limit.run(folder.path(), max_labels)
      0
    }
  }
}

fn exit_code_for(damaged: [Text]) -> u8 {
  if damaged.is_empty() { 0 } else { exit_partial }
}

fn run_command_line() -> u8 {
  command = cli.read<Command>("counters") catch e { return cli.report(e) }
  run(command) catch e {
    if e is cli.Error(wrong) { return cli.report(wrong) }
    Log.line("counters: {e}")
    exit_failed
  }
}

// Runs a writer for as long as its script keeps the pipe open. Ending sooner would lose the lines
// that are in the pipe, and kill the script with SIGPIPE.
fn serve_script() -> u8 {
  // These are sent to a script's whole process group, which its writer is in.
  sockets.ignore_signals([:hup, :int, :quit, :term], () => {
    exit_code = run_command_line()

    // A full disk or a wrong option here shouldn't stop somebody's sign-up.
    if exit_code > exit_partial {
      discard_input() catch e { Log.line("counters: {e}") }
    }

    exit_code
  })
}

fn discard_input() {
  while io.read_stdin_chunk() is not none {}
}

fn main() -> u8 {
  is_writer = Env.args().first() is some(command) and command == "record"
  if is_writer and not Terminal.is_terminal(:input) { serve_script() } else { run_command_line() }
}
