import file_details
import io
import sim
import tasks
import server/scenarios {
  CommandResult, HostProcess, check_all_or_nothing, check_concurrent, main_host, power_loss,
  read_file, remove_file, run_command, set_disk_fault, wait, write_file,
}
import ./checksums
import ./scenes {
  feed, fold, max_file_operations, record, report, set_clock, set_limit, signups, start_writer,
  with_store,
}

with scenarios

// Says whether the store has this limit, if its other settings are the usual ones.
fn has_limit(limit: Int) -> Bool { run_command("init s --max-labels {limit}").exit_code == 0 }

// Leaves a store with a limit of 1 that the version before `limit` made. On 2027-01-04, signup has
// 5 for pix, and 2 that boleto sent to overflow.
fn with_full_store(scene: fn()) {
  files: List<(Text, Text)> = [
    ("labels", `26718b28 {"limit":1,"by_step":{"signup":["pix"]}}`),
    (
      "ranges",
      `05ece90b {"bounds":[10000,25000,50000,100000,250000,500000,1000000,2500000,5000000,`
        + `10000000,30000000]}`,
    ),
    (
      "total",
      `e4374136 {"tally":{"amounts":[[{"step":"signup","label":{"named":"pix"},"measure":"count",`
        + `"day":"2027-01-04"},"5"]]},"folded":[]}`,
    ),
    (
      "writers/915c1f41-2dd8-4d39-a720-1fa59320b7ff.log",
      `512cfd8a {"added":{"amounts":[[{"step":"signup","label":"overflow","measure":"count",`
        + `"day":"2027-01-04"},"2"]]},"begun":{"amounts":[]},"ended":{"amounts":[]}}`,
    ),
  ]
  with_store(() => {
    set_clock("2027-01-07T12:00:00Z")
    for (name, line) in files { write_file("s/{name}", "{line}\n") }
    scene()
  })
}

test "free places go to the labels that come next, and earlier figures stay in overflow" {
  with_full_store(() => {
    set_limit(9)
    record("""
      at 2027-01-05T15:00:00Z count signup ted 3
      at 2027-01-05T15:00:00Z count signup boleto 4
      at 2027-01-05T15:00:00Z count signup pix
      at 2027-01-05T15:00:00Z count kyc pix 6

      """)
    set_limit(4)
    expect run_command("limit s many").exit_code == 2
    record("""
      at 2027-01-06T15:00:00Z time signup cartão 180ms
      at 2027-01-06T15:00:00Z count signup débito 8
      at 2027-01-06T15:00:00Z count signup cartão 7
      at 2027-01-06T15:00:00Z count kyc débito
      at 2027-01-04T15:00:00Z count signup boleto 10

      """)
    expect has_limit(4)
    expect run_command("report s --by day") == CommandResult {
      stdout: """
        PERIOD      STEP    LABEL       COUNT  UNDER WAY
        2027-01-04  signup  (all)          17          0
        2027-01-04  signup  boleto         10          0
        2027-01-04  signup  pix             5          0
        2027-01-04  signup  (overflow)      2          0
        2027-01-05  kyc     (all)           6          0
        2027-01-05  kyc     pix             6          0
        2027-01-05  signup  (all)           8          0
        2027-01-05  signup  boleto          4          0
        2027-01-05  signup  pix             1          0
        2027-01-05  signup  ted             3          0
        2027-01-06  kyc     (all)           1          0
        2027-01-06  kyc     débito          1          0
        2027-01-06  signup  (all)          15          0
        2027-01-06  signup  cartão          7          0
        2027-01-06  signup  (overflow)      8          0

        PERIOD      STEP    LABEL   TOOK            TIMES
        2027-01-06  signup  (all)   100ms to 250ms      1
        2027-01-06  signup  cartão  100ms to 250ms      1

        """,
    }
  })
}

test "init compares its limit with the one that the store has now" {
  with_store(() => {
    limit = each(0, 7, Int.max_value())
    set_limit(limit)
    expect not has_limit(100) and has_limit(limit)
    expect run_command("init s --max-labels {limit} {each("--bound 1s", "--zone UTC")}").exit_code
      == 3
  })
}

test "setting the limit that a store already has does no harm" {
  with_full_store(() => {
    before = (read_file("s/labels"), report())
    set_limit(1)
    expect (read_file("s/labels"), report()) == before
  })
}

test "the limit can fall as far as the places of the fullest step, and no further" {
  with_store(() => {
    record("count kyc a\ncount kyc b\ncount signup a\ncount signup b\ncount login a\n")

    // This takes a place, though it leaves no row.
    record("begin signup c\nend signup c\n")
    if each(false, true) { fold() }
    before = (read_file("s/labels"), report())
    expect run_command("limit s {each(0..=2)}") == CommandResult {
      exit_code: 3,
      stderr: "counters: the limit can't be below 3, since the step signup already has that many labels\n",
    }

    expect (read_file("s/labels"), report()) == before

    set_limit(3)
    expect report() == before.1
  })
}

test "a running writer follows a limit that's raised" {
  with_store("--max-labels 0", () => {
    writer = start_writer("count signup pix\ncount signup ted 2\n")
    set_limit(1)
    feed(writer, "count signup ted 4\ncount signup pix 8\n")
    expect report() == ["signup (all) 15 0", "signup ted 4 0", "signup (overflow) 11 0"]

    set_limit(2)
    feed(writer, "count signup pix 16\n")
    expect report()
      == ["signup (all) 31 0", "signup pix 16 0", "signup ted 4 0", "signup (overflow) 11 0"]
  })
}

test "it finds a new place that another writer has taken, though the step is full again" {
  with_full_store(() => {
    writer = start_writer("count signup ted 8\n")
    set_limit(2)
    record("count signup ted 16\n")
    feed(writer, "count signup boleto 32\ncount signup ted 64\n")
    expect report()
      == ["signup (all) 127 0", "signup pix 5 0", "signup ted 80 0", "signup (overflow) 42 0"]
  })
}

test "a running writer follows a limit that's lowered, and then put back" {
  with_store("--max-labels 3", () => {
    writer = start_writer("count signup pix\n")
    set_limit(1)
    feed(writer, "count signup ted 2\n")
    expect report() == ["signup (all) 3 0", "signup pix 1 0", "signup (overflow) 2 0"]
    expect has_limit(1)

    set_limit(3)
    feed(writer, "count signup ted 4\n")
    expect report()
      == ["signup (all) 7 0", "signup pix 1 0", "signup ted 4 0", "signup (overflow) 2 0"]
  })
}

test "a writer reads the labels again only after a change, and only for a label with no place" {
  with_full_store(() => {
    writer = start_writer("")
    syncs = Disk.sync_yielding.calls.size  // Each load of the labels syncs their folder.
    feed(writer, "count signup ted\n")
    expect Disk.sync_yielding.calls.size == syncs

    set_limit(1)
    after_limit = Disk.sync_yielding.calls.size
    feed(writer, "count signup pix\n")
    expect Disk.sync_yielding.calls.size == after_limit

    for _ in 0..3 { feed(writer, "count signup ted\n") }
    expect Disk.sync_yielding.calls.size == after_limit + 1
  })
}

test "a writer doesn't guess at the limit once the labels are lost" {
  with_full_store(() => {
    writer = start_writer("")
    remove_file("s/labels")
    feed(writer, "count signup pix\n")
    expect writer.stderr() == ""
    feed(writer, "count signup ted\n")
    expect writer.stderr() == "counters: \"s/labels\": no such file or folder\n"
  })
}

// Writes over the labels without making a new file, as `cp` and the shell do.
fn overwrite_labels(text: Str) {
  main_host().run_function(() => {
    file = io.open_to_write("s/labels")
    file.resize(0)
    file.add(text)
  })
}

test "nor does it once they've been emptied in place" {
  with_full_store(() => {
    writer = start_writer("count signup card\n")
    overwrite_labels("")
    feed(writer, "count signup boleto\n")
    writer.close_input()
    expect writer.wait_for_exit(1s) == 3
    expect writer.stderr() == "counters: can't read s/labels: \"it's damaged\"\n"
    expect signups() == 8
  })
}

type Way = saved | in_place | in_place_with_old_time

fn Way.change_labels(self, text: Str) {
  before = main_host().run_function(() => io.stat("s/labels")) else panic("expected a file")
  if self is :saved {
    main_host().run_function(() => io.save("s/labels", text))
  } else {
    overwrite_labels(text)
  }

  if self is :in_place_with_old_time {
    main_host()
      .run_function(() => file_details.set_times("s/labels", before.modified, before.modified))
  }
}

// Returns the exit code and the messages of a writer that gets this last line, and the report.
fn finish(writer: HostProcess, line: Str) -> (Int?, Text, List<Text>) {
  feed(writer, line)
  writer.close_input()
  (writer.wait_for_exit(1s), writer.stderr(), report())
}

test "however the labels change, a running writer treats a label with no place as a new one would" {
  sound = `26718b28 {"limit":1,"by_step":{"signup":["pix"]}}` + "\n"
  copies = [
    `{"limit":2,"by_step":{"signup":["pix"]}}`,
    `{"limit":20,"by_step":{"signup":["pix"]}}`,
    `{"limit":1,"by_step":{"signup":["ted"]}}`,
    `{"limit":2,"by_step":{"signup":["pix","card"]}}`,
  ].map(body => "{checksums.seal("labels", body)}\n")
  damaged: List<Text> = ["", sound[..20], "{sound}junk\n", sound.replace("pix", "pax")]
  (way, text) = (each(Way.all), each(copies + damaged + [sound]))
  earlier = each("", "count signup card\n")
  var outcomes = List<(Int?, Text, List<Text>)>()
  for is_running in [true, false] {
    with_full_store(() => {
      first = start_writer(earlier)
      way.change_labels(text)
      outcomes.push(
        finish(if is_running { first } else { start_writer("") }, "count signup ted 8\n")
      )
    })
  }

  expect outcomes[0] == outcomes[1]
  expect outcomes[0].0 == if damaged.has(text) { 3 } else { 0 }
}

test "limit needs a store, and makes none" {
  with_store(() => {
    expect run_command("limit nowhere 5")
      == CommandResult { exit_code: 3, stderr: "counters: \"nowhere\": no such file or folder\n" }

    result = run_command("limit s/writers 5")
    expect result.exit_code == 3 and result.stderr.contains("isn't a store")
    expect read_file("nowhere/labels") is none and read_file("s/writers/labels") is none
  })
}

test "limit doesn't make up the labels if they're lost or damaged" {
  with_full_store(() => {
    if each(true, false) { remove_file("s/labels") } else { write_file("s/labels", "oops") }
    before = read_file("s/labels")
    result = run_command("limit s 5")
    expect result.exit_code == 3 and result.stderr.contains("s/labels")
    expect read_file("s/labels") == before
  })
}

test "a power cut keeps a limit that was set" {
  with_full_store(() => {
    set_limit(3)
    limit = each(1, 3, 9)
    set_limit(limit)
    power_loss()
    expect has_limit(limit)
  })
}

test "whatever stops limit, it happens wholly or not at all, and lasts once it has succeeded" {
  with_full_store(() => {
    set_limit(3)
    check_all_or_nothing("limit s {each(1, 9)}", reads: ["report s", "init s --max-labels 3"])
  })
}

test "after a kill, a power cut or a bad disk, the store works, with the old limit or the new" {
  with_full_store(() => {
    writer = start_writer("")
    result = simulate(() => run_command("limit s 2"))
    lines = "count signup ted 8\ncount signup card 16\n"
    if writer.exit_code() is none { feed(writer, lines) } else { record(lines) }
    rows = report()
    power_loss()
    fold()
    expect report() == rows
    if has_limit(2) {
      expect rows
        == ["signup (all) 31 0", "signup pix 5 0", "signup ted 8 0", "signup (overflow) 18 0"]
    } else {
      expect result.exit_code != 0 and has_limit(1)
      expect rows == ["signup (all) 31 0", "signup pix 5 0", "signup (overflow) 26 0"]
    }
  })
}

test "a limit that fails changes nothing, or says that it couldn't put the old one back" {
  with_full_store(() => {
    result = simulate(only: [:error], () => run_command("limit s 2"))
    if result.exit_code == 0 {
      expect result == CommandResult {} and has_limit(2)
    } else if result.stderr.contains("may have the old limit or the new") {
      expect result.exit_code == 3 and (has_limit(1) or has_limit(2))
    } else {
      expect result.exit_code == 3 and result.stderr != "" and has_limit(1)
    }
  })
}

test "the limit is in doubt only if the disk fails at the last sync, and goes on failing" {
  with_full_store(() => {
    // The syncs are of the folder as it's found, the new file, and the folder with that in it.
    good_syncs = each(0..3)
    main_host().edit_disk(disk => { disk.syncs_before_failure = good_syncs })
    result = run_command("limit s 2")
    main_host().edit_disk(disk => { disk.syncs_before_failure = none })
    expect result.exit_code == 3 and result.stderr.starts_with("counters: \"s")
    is_in_doubt = result.stderr.ends_with(". The store may have the old limit or the new\n")
    expect is_in_doubt == (good_syncs == 2)
    if not is_in_doubt { expect has_limit(1) }
  })
}

test "if just the last sync fails, the old limit is put back for good" {
  with_full_store(() => {
    result = simulate(
      replay: "error(Disk.sync_yielding, 3, failed(other))",
      () => run_command("limit s 2"),
    )
    expect result == CommandResult {
      exit_code: 3,
      stderr: "counters: \"s/labels\": the system reported an error\n",
    }

    power_loss()
    expect has_limit(1)
  })
}

test "a full disk leaves the old limit" {
  with_full_store(() => {
    set_disk_fault(:full)
    result = run_command("limit s 2")
    set_disk_fault(:ok)
    expect result.exit_code == 3 and result.stderr.contains("full")
    expect not result.stderr.contains("may have") and has_limit(1)
  })
}

test "limit takes turns with init, another limit and a writer that needs a place" {
  with_full_store(() => {
    set_limit(2)
    limit = each("limit s 1", "limit s 3")
    (other, input) = each(
      ("record s", "count signup ted 8\ncount signup card 16\n"),
      ("limit s 4", ""),
      ("init s --max-labels 2", ""),
    )
    reads: List<Text> = ["report s"] + List.filled_by(4, i => "init s --max-labels {i + 1}")
    if each(true, false) {
      check_concurrent(limit, other, reads: reads, second_input: input)
    } else {
      check_concurrent(other, limit, reads: reads, first_input: input)
    }
  })
}

test "a writer follows a limit that's raised between any two steps of its start" {
  with_full_store(() => {
    operation = each(1..=max_file_operations)
    (writer, other) =
      sim.pause_at_file_operation(operation, 1m, () => start_writer(""), _ => set_limit(2))
    if other is none { set_limit(2) }
    feed(writer, "count signup ted 8\n")
    expect report().has("signup ted 8 0")
    if operation == max_file_operations { expect other is none }
  })
}

test "or between any two steps of its loading the labels again" {
  with_full_store(() => {
    writer = start_writer("")
    set_limit(1)
    operation = each(1..=max_file_operations)
    (_, other) = sim.pause_at_file_operation(
      operation,
      1m,
      () => feed(writer, "count signup ted 8\n"),
      _ => set_limit(2),
    )
    if other is none { set_limit(2) }
    feed(writer, "count signup ted 16\n")
    expect report().any(row => row == "signup ted 16 0" or row == "signup ted 24 0")
    if operation == max_file_operations { expect other is none }
  })
}

// Keeps the store's turn for a minute, as a limit that's suspended would.
fn hold_turn() {
  main_host().run_function(() => {
    _turn = io.lock("s/")
    _ = tasks.sleep(1m)
  })
}

test "a writer waits for its turn only if there's a place to take" {
  with_full_store(() => {
    writer = start_writer("")
    limit = each(1, 2)
    set_limit(limit)
    _ = tasks.all(hold_turn, () => {
      wait(1s)
      feed(writer, "count signup ted 8\n")
      expect signups() == if limit == 1 { 15 } else { 7 }
    })

    wait(1s)
    expect signups() == 15
  })
}

test "the help shows limit" {
  with_store(() => {
    expect run_command("--help").stdout.contains("limit STORE N")
  })
}
