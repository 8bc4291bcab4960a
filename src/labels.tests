import sim
import tasks
import server/scenarios { CommandResult, HostProcess, power_loss, run_command }
import ./scenes {
  feed, fold, max_file_operations, record, report, rows_of, start_writer, with_store,
}

with scenarios

test "labels beyond the limit overflow, in each step by itself" {
  with_store("--max-labels 2", () => {
    record("count signup pix\ncount signup card 2\ncount signup boleto 4\ncount login boleto 8\n")
    record("count signup aaa 16\ncount signup pix 32\n")
    expect report() == [
      "login (all) 8 0",
      "login boleto 8 0",
      "signup (all) 55 0",
      "signup card 2 0",
      "signup pix 33 0",
      "signup (overflow) 20 0",
    ]
  })
}

test "with a limit of 0, every label overflows" {
  with_store("--max-labels 0", () => {
    record("count signup pix\n")
    expect report() == ["signup (all) 1 0", "signup (overflow) 1 0"]
  })
}

// Sends the lines to a writer, all in one piece or one at a time, and leaves it running.
fn send(lines: [Str], at_once: Bool) -> HostProcess {
  writer = start_writer("")
  if at_once {
    feed(writer, "{lines.join("\n")}\n")
  } else {
    for line in lines { feed(writer, "{line}\n") }
  }

  writer
}

test "a begin takes a place ahead of a later count, even if they arrive together" {
  with_store("--max-labels 1", () => {
    _writer = send(["begin signup pix", "count signup card"], at_once: each(true, false))
    expect report() == ["signup (all) 1 1", "signup pix 0 1", "signup (overflow) 1 0"]
  })
}

test "an operation takes a place even if its end arrives with its begin" {
  with_store("--max-labels 1", () => {
    _writer = send(["begin signup pix", "end signup pix"], at_once: each(true, false))
    record("count signup card\ncount signup pix 2\n")
    expect report() == ["signup (all) 3 0", "signup pix 2 0", "signup (overflow) 1 0"]
  })
}

test "an end doesn't change the order in which the other operations began" {
  with_store("--max-labels 2", () => {
    lines = ["begin signup a", "begin signup b", "begin signup c", "end signup a"]
    _writer = send(lines, at_once: each(true, false))
    expect report() == ["signup (all) 0 2", "signup b 0 1", "signup (overflow) 0 1"]
  })
}

test "a wrong line takes no place" {
  with_store("--max-labels 1", () => {
    lines = ["end signup card", "count signup boleto -1", "count signup pix"]
    _writer = send(lines, at_once: each(true, false))
    expect report() == ["signup (all) 1 0", "signup pix 1 0"]
  })
}

test "a writer finds the places that others have taken since it started" {
  with_store("--max-labels 1", () => {
    early = start_writer("")
    record("count signup pix\n")
    fold()
    feed(early, "count signup card 2\ncount signup pix 4\n")
    expect report() == ["signup (all) 7 0", "signup pix 5 0", "signup (overflow) 2 0"]
  })
}

test "of the writers that race for the last place, one gets it" {
  with_store("--max-labels 1", () => {
    _ = simulate(only: [], () => tasks.map_index(3, i => record("count signup label{i}\n")))
    rows = report()
    expect rows.size == 3 and rows[0] == "signup (all) 3 0" and rows[2] == "signup (overflow) 2 0"
  })
}

test "a label keeps its place if another writer comes between any two of its writer's steps" {
  with_store("--max-labels 1", () => {
    operation = each(1..=max_file_operations)
    (_, other) = sim.pause_at_file_operation(
      operation,
      5s,
      () => record("count signup pix\n"),
      _ => record("count signup card\n"),
    )
    if other is none { record("count signup card\n") }
    record("count signup pix\ncount signup card\n")
    rows = report()
    expect rows.size == 3 and rows[0] == "signup (all) 4 0" and rows[2] == "signup (overflow) 2 0"
    if operation == max_file_operations { expect other is none }
  })
}

test "a writer that's killed as it takes a place doesn't let an extra label in" {
  with_store("--max-labels 1", () => {
    _ = simulate(only: [:crash], () => run_command("record s", input: "count signup pix\n"))
    record("count signup pix\n")
    power_loss()
    record("count signup card\n")
    expect report()[2..] == ["signup (overflow) 1 0"]
  })
}
