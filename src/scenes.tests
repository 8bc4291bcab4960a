// Helpers for the tests that run the real main on a simulated machine.
import io
import sim
import time
import server/scenarios {
  CommandResult, HostProcess, main_host, move_clock, read_file, run_command, start_command, wait,
  write_file,
}
import ./main

// Runs a scene on a machine that has the program and no store. Each variable is "NAME=value".
pub fn with_machine(variables: [Str] = [], scene: fn()) {
  scenarios.run(main.main, autostart: false, settings: variables, scene)
}

// Runs a scene on a machine that has an empty store in the folder s.
pub fn with_store(settings: Str = "", scene: fn()) {
  with_machine(() => {
    expect run_command("init s {settings}") == CommandResult {}
    scene()
  })
}

// Runs a scene on 2027-01-07, in a store that has these files besides or in place of an empty
// store's. Each is a path in the store, and its text without the last newline.
pub fn with_stored_files(files: [(Text, Text)], scene: fn()) {
  with_store(() => {
    set_clock("2027-01-07T12:00:00Z")
    for (path, text) in files { write_file("s/{path}", "{text}\n") }
    scene()
  })
}

// Leaves the store that the version before days made. Its total has 5 for signup pix, and a dead
// writer's file has 2 more and a duration of 300ms.
pub fn with_older_store(scene: fn()) {
  pix = `{"step":"signup","label":{"named":"pix"},"measure":`
  files: List<(Text, Text)> = [
    ("labels", `3559b25b {"limit":2,"by_step":{"signup":["pix"]}}`),
    ("ranges", `3ff4b469 {"bounds":[1000000]}`),
    ("total", `bd62ebae {"tally":{"amounts":[[` + pix + `"count"},"5"]]},"folded":[]}`),
    (
      "writers/3281162a-b42b-42b9-b26d-ddfbc9c51aa3.log",
      `542da8f1 {"added":{"amounts":[[`
        + pix
        + `"count"},"2"],[`
        + pix
        + `{"took":{"up_to":1000000}}},"1"]]},"begun":{"amounts":[]},"ended":{"amounts":[]}}`,
    ),
  ]
  with_stored_files(files, scene)
}

// Leaves a store with a limit of 1 that the version before `limit` made. On 2027-01-04, signup has
// 5 for pix, and 2 that boleto sent to overflow.
pub fn with_full_store(scene: fn()) {
  files: List<(Text, Text)> = [
    ("labels", `26718b28 {"limit":1,"by_step":{"signup":["pix"]}}`),
    (
      "ranges",
      `05ece90b {"bounds":[10000,25000,50000,100000,250000,500000,1000000,2500000,5000000,`
        + `10000000,30000000]}`,
    ),
    (
      "total",
      `e4374136 {"tally":{"amounts":[[{"step":"signup","label":{"named":"pix"},"measure":"count",`
        + `"day":"2027-01-04"},"5"]]},"folded":[]}`,
    ),
    (
      "writers/915c1f41-2dd8-4d39-a720-1fa59320b7ff.log",
      `512cfd8a {"added":{"amounts":[[{"step":"signup","label":"overflow","measure":"count",`
        + `"day":"2027-01-04"},"2"]]},"begun":{"amounts":[]},"ended":{"amounts":[]}}`,
    ),
  ]
  with_stored_files(files, scene)
}

// Sets the machine's clock to an RFC 3339 time, or just after, since it moves in whole
// milliseconds.
pub fn set_clock(to: Str) {
  instant = time.parse(to) else panic("expected a time")
  move_clock(instant + 1ms - main_host().run_function(() => Clock.now()))
}

// Runs a writer to its end.
pub fn record(lines: Str) {
  expect run_command("record s", input: lines) == CommandResult {}
}

pub fn set_limit(limit: Int) { expect run_command("limit s {limit}") == CommandResult {} }

// Says whether the store has this limit, if its other settings are the usual ones.
pub fn has_limit(limit: Int) -> Bool { run_command("init s --max-labels {limit}").exit_code == 0 }

pub fn fold() { expect run_command("fold s") == CommandResult {} }

// Starts a writer, and returns once it has written these lines and is waiting for more.
pub fn start_writer(lines: Str) -> HostProcess {
  writer = start_command("record s")
  feed(writer, lines)
  writer
}

pub fn feed(writer: HostProcess, lines: Str) {
  writer.type_text(lines)
  wait(1s)
}

// More than any one command makes in these scenes.
const max_file_operations = 90

// Runs the test once for each file operation of `first`. It's paused just before that one while
// `second` runs, which gets the paused process, but for no longer than `timeout`. The second result
// is none in the runs where `first` had ended by then.
pub fn pause_at_each_step<A, B>(
  first: concurrent fn() -> A,
  second: concurrent fn(Int) -> B,
  timeout: Duration = 1m,
) -> (A, B?) {
  operation = each(1..=max_file_operations)
  results = sim.pause_at_file_operation(operation, timeout, first, second)

  // Otherwise `first` has later steps that were never tried.
  if operation == max_file_operations { expect results.1 is none }
  results
}

pub fn writers_files() -> List<Text> { main_host().run_function(() => io.list_names("s/writers")) }

pub fn move(from: Path, to: Path) { main_host().run_function(() => io.rename(from, to)) }

// Removes these parts of the store.
pub fn lose(names: [Str]) {
  for name in names { main_host().run_function(() => io.remove("s/{name}")) }
}

// Returns the path, kind, identity, size and time of everything in the store and beside it, and
// each file's text. If two of these are equal, nothing changed in between.
pub fn store_contents() -> List<(Text, io.Stat, Text?)> {
  main_host().run_function(() => io.walk(".", _ => true)).map(entry => {
    (entry.name, entry.stat, if entry.stat.kind is :file { read_file(entry.name) } else { none })
  })
}

pub fn damage_warning(path: Str) -> Text { "counters: left out the damaged lines of {path}\n" }

// Returns the report's rows, without their padding or the heading.
pub fn report(options: Str = "") -> List<Text> {
  result = run_command("report s {options}")
  expect result.exit_code == 0 and result.stderr == ""
  rows_of(result.stdout)
}

pub fn rows_of(text: Str) -> List<Text> {
  text.lines()[1..].map(line => line.words().list().join(" "))
}

// Returns the count of all the labels of the step "signup".
pub fn signups(options: Str = "") -> Int { signups_in(report(options)) }

pub fn signups_in(rows: [Text]) -> Int {
  row = rows.first_where(row => row.starts_with("signup (all) ")) else return 0
  row.words().get(2)?.to_int() else panic("the third column is the count")
}

// If a sync fails, the disk has lost bytes that can still be read for a while, so a report may show
// what's later gone. It's the one fault that can lower a figure, and NOTES.md says so.
pub fn has_sync_failed() -> Bool {
  Disk.sync_yielding.calls.any(call => call.result is :failed(:other))
}
