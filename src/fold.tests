import tasks
import server/scenarios { power_loss, read_file, run_command, write_file }
import ./scenes {
  feed, fold, has_sync_failed, pause_at_each_step, record, report, rows_of, set_clock, signups,
  signups_in, start_writer, with_store, writers_files,
}

with scenarios

// Leaves 15 sign-ups: 1 in the total, 2 from a finished writer, 4 from a killed one and 8 from a
// living one. They're spread over three days.
fn with_writers(scene: fn()) {
  with_store(() => {
    set_clock("2027-01-07T12:00:00Z")
    record("at 2027-01-05T12:00:00Z count signup pix\n")
    fold()
    record("at 2027-01-06T12:00:00Z count signup card 2\n")
    start_writer("at 2027-01-05T12:00:00Z count signup pix 4\n").signal(:kill)
    _alive = start_writer("count signup pix 8\n")
    scene()
  })
}

// What `with_writers` leaves.
const by_day: List<Text> = [
  "2027-01-05 signup (all) 5 0",
  "2027-01-05 signup pix 5 0",
  "2027-01-06 signup (all) 2 0",
  "2027-01-06 signup card 2 0",
  "2027-01-07 signup (all) 8 0",
  "2027-01-07 signup pix 8 0",
]

test "a fold removes the dead writers' files, and the report stays the same" {
  with_writers(() => {
    before = report()
    expect writers_files().size == 3
    fold()
    expect writers_files().size == 1
    expect report() == before and signups() == 15
  })
}

test "a living writer goes on after a fold, and is folded once it has died" {
  with_store(() => {
    writer = start_writer("count signup pix\n")
    fold()
    feed(writer, "count signup pix 2\n")
    expect signups() == 3
    writer.signal(:kill)
    fold()
    expect signups() == 3 and writers_files().is_empty()
  })
}

test "a fold removes an abandoned draft, and nothing that isn't a writer's" {
  with_store(() => {
    write_file("s/writers/ef90bf5f-2779-4ea5-b1de-599a83c39bc3.new", "")
    write_file("s/writers/notes.log", "mine\n")
    fold()
    expect writers_files() == ["notes.log"]
  })
}

test "a fold leaves a damaged total and the writers' files alone" {
  with_writers(() => {
    write_file("s/total", "oops")
    expect run_command("fold s").exit_code == 3
    expect read_file("s/total") == "oops" and writers_files().size == 3
  })
}

test "a fold that's killed, loses power or meets a bad disk changes no figure" {
  with_writers(() => {
    before = report()
    _ = simulate(() => run_command("fold s"))
    expect report() == before and report("--by day") == by_day
    fold()
    expect report() == before and report("--by day") == by_day
    power_loss()
    expect report() == before and report("--by day") == by_day
  })
}

test "two folds in a row that are killed, lose power or meet a bad disk change no figure" {
  with_writers(() => {
    before = report()
    simulate(() => {
      _ = run_command("fold s")
      _ = run_command("fold s")
    })

    expect report() == before and report("--by day") == by_day
  })
}

test "whatever stops a fold of a dead writer's unsynced file, no later report is lower" {
  with_store(() => {
    start_writer("count signup pix\n").signal(:kill)
    start_writer("count signup pix 2\n").signal(:kill)
    reports =
      simulate(() => ["fold s", "report s", "fold s", "report s"].map(line => run_command(line)))

    shown = [reports[1], reports[3], run_command("report s")].filter(report => report.stdout != "")
    counts = shown.map(report => signups_in(rows_of(report.stdout)))
    expect counts.all(count => count <= 3)
    expect counts.is_sorted() or (has_sync_failed() and reports.any(run => run.exit_code == 3))
  })
}

// The second fold forgets the names that the first one removed.
test "a report is right if two whole folds come between any two of its steps" {
  with_writers(() => {
    options = each("", "--by day")
    before = report(options)
    (seen, _) = pause_at_each_step(
      () => report(options),
      _ => {
        fold()
        fold()
      },
    )

    expect seen == before and signups() == 15
  })
}

test "a report is right, without waiting, between any two steps of a fold" {
  with_writers(() => {
    _ = pause_at_each_step(fold, _ => {
      started = Clock.monotonic()
      expect signups() == 15 and report("--by day") == by_day
      expect Clock.monotonic() - started < 1s
    })

    expect signups() == 15
  })
}

// Without turns, the first fold would save a total that lacks the file that the second one removed.
test "a fold loses nothing if a writer and another fold come between any two of its steps" {
  with_writers(() => {
    (_, other) = pause_at_each_step(fold, _ => {
      record("count signup pix 16\n")
      fold()
    }, timeout: 5s)

    expect signups() == if other is none { 15 } else { 31 }
  })
}

test "a writer loses nothing if a fold comes between any two of its steps" {
  with_store(() => {
    _ = pause_at_each_step(() => record("count signup pix\n"), _ => fold())
    expect signups() == 1
  })
}

test "writers, folds and reports may all run at once" {
  with_writers(() => {
    _ = simulate(only: [], () => tasks.map_index(5, role => match role {
      0 | 1 => {
        record("count signup pix 16\n")
        fold()
      }
      2 => {
        fold()
        fold()
      }
      else => {
        seen = [signups(), signups(), signups()]
        expect seen.is_sorted() and seen.all(count => count is 15 | 31 | 47)
      }
    }))

    expect signups() == 47
  })
}
