import file_details
import io
import tasks
import server/scenarios { HostProcess, main_host, power_loss, remove_file, run_command, wait }
import ./checksums
import ./scenes {
  feed, fold, has_limit, pause_at_each_step, record, report, set_limit, signups, start_writer,
  with_full_store, with_store,
}

with scenarios

test "a writer finds the places that others have taken since it started" {
  with_store("--max-labels 1", () => {
    early = start_writer("")
    record("count signup pix\n")
    fold()
    feed(early, "count signup card 2\ncount signup pix 4\n")
    expect report() == ["signup (all) 7 0", "signup pix 5 0", "signup (overflow) 2 0"]
  })
}

test "of the writers that race for the last place, one gets it" {
  with_store("--max-labels 1", () => {
    _ = simulate(only: [], () => tasks.map_index(3, i => record("count signup label{i}\n")))
    rows = report()
    expect rows.size == 3 and rows[0] == "signup (all) 3 0" and rows[2] == "signup (overflow) 2 0"
  })
}

test "a label keeps its place if another writer comes between any two of its writer's steps" {
  with_store("--max-labels 1", () => {
    (_, other) = pause_at_each_step(
      () => record("count signup pix\n"),
      _ => record("count signup card\n"),
      timeout: 5s,
    )
    if other is none { record("count signup card\n") }
    record("count signup pix\ncount signup card\n")
    rows = report()
    expect rows.size == 3 and rows[0] == "signup (all) 4 0" and rows[2] == "signup (overflow) 2 0"
  })
}

test "a writer that's killed as it takes a place doesn't let an extra label in" {
  with_store("--max-labels 1", () => {
    _ = simulate(only: [:crash], () => run_command("record s", input: "count signup pix\n"))
    record("count signup pix\n")
    power_loss()
    record("count signup card\n")
    expect report()[2..] == ["signup (overflow) 1 0"]
  })
}

test "a running writer follows a limit that's raised" {
  with_store("--max-labels 0", () => {
    writer = start_writer("count signup pix\ncount signup ted 2\n")
    set_limit(1)
    feed(writer, "count signup ted 4\ncount signup pix 8\n")
    expect report() == ["signup (all) 15 0", "signup ted 4 0", "signup (overflow) 11 0"]

    set_limit(2)
    feed(writer, "count signup pix 16\n")
    expect report()
      == ["signup (all) 31 0", "signup pix 16 0", "signup ted 4 0", "signup (overflow) 11 0"]
  })
}

test "a running writer finds a new place that another has taken, though the step is full again" {
  with_full_store(() => {
    writer = start_writer("count signup ted 8\n")
    set_limit(2)
    record("count signup ted 16\n")
    feed(writer, "count signup boleto 32\ncount signup ted 64\n")
    expect report()
      == ["signup (all) 127 0", "signup pix 5 0", "signup ted 80 0", "signup (overflow) 42 0"]
  })
}

test "a running writer follows a limit that's lowered, and then put back" {
  with_store("--max-labels 3", () => {
    writer = start_writer("count signup pix\n")
    set_limit(1)
    feed(writer, "count signup ted 2\n")
    expect report() == ["signup (all) 3 0", "signup pix 1 0", "signup (overflow) 2 0"]
    expect has_limit(1)

    set_limit(3)
    feed(writer, "count signup ted 4\n")
    expect report()
      == ["signup (all) 7 0", "signup pix 1 0", "signup ted 4 0", "signup (overflow) 2 0"]
  })
}

test "a writer follows a limit that's raised between any two steps of its start" {
  with_full_store(() => {
    (writer, other) = pause_at_each_step(() => start_writer(""), _ => set_limit(2))
    if other is none { set_limit(2) }
    feed(writer, "count signup ted 8\n")
    expect report().has("signup ted 8 0")
  })
}

test "a writer follows a limit that's raised between any two steps of loading the labels again" {
  with_full_store(() => {
    writer = start_writer("")
    set_limit(1)
    (_, other) = pause_at_each_step(() => feed(writer, "count signup ted 8\n"), _ => set_limit(2))
    if other is none { set_limit(2) }
    feed(writer, "count signup ted 16\n")
    expect report().any(row => row == "signup ted 16 0" or row == "signup ted 24 0")
  })
}

test "a writer reads the labels again only after a change, and only for a label with no place" {
  with_full_store(() => {
    writer = start_writer("")
    syncs = Disk.sync_yielding.calls.size  // Each load of the labels syncs their folder.
    feed(writer, "count signup ted\n")
    expect Disk.sync_yielding.calls.size == syncs

    set_limit(1)
    after_limit = Disk.sync_yielding.calls.size
    feed(writer, "count signup pix\n")
    expect Disk.sync_yielding.calls.size == after_limit

    for _ in 0..3 { feed(writer, "count signup ted\n") }
    expect Disk.sync_yielding.calls.size == after_limit + 1
  })
}

test "a writer doesn't guess at the limit once the labels are lost" {
  with_full_store(() => {
    writer = start_writer("")
    remove_file("s/labels")
    feed(writer, "count signup pix\n")
    expect writer.stderr() == ""
    feed(writer, "count signup ted\n")
    expect writer.stderr() == "counters: \"s/labels\": no such file or folder\n"
  })
}

// Writes over the labels without making a new file, as `cp` and the shell do.
fn overwrite_labels(text: Str) {
  main_host().run_function(() => {
    file = io.open_to_write("s/labels")
    file.resize(0)
    file.add(text)
  })
}

test "a writer doesn't guess at the limit once the labels have been emptied in place" {
  with_full_store(() => {
    writer = start_writer("count signup card\n")
    overwrite_labels("")
    feed(writer, "count signup boleto\n")
    writer.close_input()
    expect writer.wait_for_exit(1s) == 3
    expect writer.stderr() == "counters: can't read s/labels: \"it's damaged\"\n"
    expect signups() == 8
  })
}

type Way = saved | in_place | in_place_with_old_time

fn Way.change_labels(self, text: Str) {
  before = main_host().run_function(() => io.stat("s/labels")) else panic("expected a file")
  if self is :saved {
    main_host().run_function(() => io.save("s/labels", text))
  } else {
    overwrite_labels(text)
  }

  if self is :in_place_with_old_time {
    main_host()
      .run_function(() => file_details.set_times("s/labels", before.modified, before.modified))
  }
}

// Returns the exit code and the messages of a writer that gets this last line, and the report.
fn finish(writer: HostProcess, line: Str) -> (Int?, Text, List<Text>) {
  feed(writer, line)
  writer.close_input()
  (writer.wait_for_exit(1s), writer.stderr(), report())
}

test "however the labels change, a running writer treats a label with no place as a new one would" {
  sound = `26718b28 {"limit":1,"by_step":{"signup":["pix"]}}` + "\n"
  copies = [
    `{"limit":2,"by_step":{"signup":["pix"]}}`,
    `{"limit":20,"by_step":{"signup":["pix"]}}`,
    `{"limit":1,"by_step":{"signup":["ted"]}}`,
    `{"limit":2,"by_step":{"signup":["pix","card"]}}`,
  ].map(body => "{checksums.seal("labels", body)}\n")
  damaged: List<Text> = ["", sound[..20], "{sound}junk\n", sound.replace("pix", "pax")]
  (way, text) = (each(Way.all), each(copies + damaged + [sound]))
  earlier = each("", "count signup card\n")
  var outcomes = List<(Int?, Text, List<Text>)>()
  for is_running in [true, false] {
    with_full_store(() => {
      first = start_writer(earlier)
      way.change_labels(text)
      outcomes.push(
        finish(if is_running { first } else { start_writer("") }, "count signup ted 8\n")
      )
    })
  }

  expect outcomes[0] == outcomes[1]
  expect outcomes[0].0 == if damaged.has(text) { 3 } else { 0 }
}

// Keeps the store's turn for a minute, as a limit that's suspended would.
fn hold_turn() {
  main_host().run_function(() => {
    _turn = io.lock("s/")
    _ = tasks.sleep(1m)
  })
}

test "a writer waits for its turn only if there's a place to take" {
  with_full_store(() => {
    writer = start_writer("")
    limit = each(1, 2)
    set_limit(limit)
    _ = tasks.all(hold_turn, () => {
      wait(1s)
      feed(writer, "count signup ted 8\n")
      expect signups() == if limit == 1 { 15 } else { 7 }
    })

    wait(1s)
    expect signups() == 15
  })
}

fn record_without_waiting(lines: Str) {
  started = Clock.monotonic()
  record(lines)
  expect Clock.monotonic() - started < 1s
}

test "a writer that needs no new place doesn't wait for one that's taking a place" {
  with_store("--max-labels 1", () => {
    record("count signup pix\n")
    (_, other) = pause_at_each_step(
      () => record("count login pix\n"),
      _ => record_without_waiting("count signup pix\ncount signup card\n"),
    )
    expect signups() == if other is none { 1 } else { 3 }
  })
}

test "a writer doesn't wait for a fold, even to take a place" {
  with_store(() => {
    record("count signup pix\n")
    (_, other) = pause_at_each_step(fold, _ => record_without_waiting("count signup card\n"))
    expect signups() == if other is none { 1 } else { 2 }
  })
}
