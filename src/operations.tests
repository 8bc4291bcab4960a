import server/scenarios { HostProcess, power_loss, set_disk_fault, wait }
import ./scenes { feed, fold, report, set_limit, start_writer, with_store }

with scenarios

test "an operation is under way from its begin to its end" {
  with_store(() => {
    first = start_writer("begin signup pix\nbegin signup pix\nbegin signup card\n")
    _second = start_writer("begin signup pix\n")
    fold()
    expect report() == ["signup (all) 0 4", "signup card 0 1", "signup pix 0 3"]

    feed(first, "end signup pix\nend signup card\ncount signup card\n")
    expect report() == ["signup (all) 1 2", "signup card 1 0", "signup pix 0 2"]
  })
}

type Death = input_ends | killed | power_cut | disk_full

test "a writer's operations stop being under way when it does, and its counts stay" {
  with_store(() => {
    writer = start_writer("count signup pix\nbegin signup pix\n")
    expect report() == ["signup (all) 1 1", "signup pix 1 1"]
    match each(Death.all) {
      :input_ends => writer.close_input()
      :killed => writer.signal(:kill)
      :power_cut => power_loss()
      :disk_full => {
        set_disk_fault(:full)
        feed(writer, "end signup pix\n")
        set_disk_fault(:ok)
      }
    }

    wait(1s)
    expect report() == ["signup (all) 1 0", "signup pix 1 0"]
    fold()
    expect report() == ["signup (all) 1 0", "signup pix 1 0"]
  })
}

test "an end needs a begin with the same label from the same writer, even in overflow" {
  with_store("--max-labels 0", () => {
    _first = start_writer("begin signup pix\n")
    second = start_writer("begin signup card\nend signup pix\n")
    expect second.stderr() == "counters: line 2: this writer has no such operation under way\n"
    expect report() == ["signup (all) 0 2", "signup (overflow) 0 2"]
  })
}

// Leaves a writer with two operations for signup pix that began in overflow. That label has a place
// now, and the writer has counted under it.
fn with_operations_in_overflow(scene: fn(HostProcess)) {
  with_store("--max-labels 1", () => {
    writer = start_writer("count signup card\nbegin signup pix\nbegin signup pix\n")
    set_limit(2)
    feed(writer, "count signup pix 2\n")
    expect report() == rows(named: 0, overflow: 2)
    scene(writer)
  })
}

// The report in that scene, if signup has this many under way for pix and in overflow.
fn rows(named: Int = 0, overflow: Int = 0) -> List<Text> {
  first: List<Text> = [
    "signup (all) 3 {named + overflow}",
    "signup card 1 0",
    "signup pix 2 {named}",
  ]
  if overflow == 0 { first } else { first + ["signup (overflow) 0 {overflow}"] }
}

test "an operation that began in overflow ends there, though its label has a place by then" {
  with_operations_in_overflow(writer => {
    feed(writer, "end signup pix\n")
    expect report() == rows(overflow: 1)
    feed(writer, "end signup pix\n")
    expect report() == rows() and writer.stderr() == ""
  })
}

test "an end closes its writer's oldest operation, however the pipe cuts the lines" {
  with_operations_in_overflow(writer => {
    (verbs, named, overflow) = each(
      ("begin end", 1, 1),
      ("end begin", 1, 1),
      ("begin end end", 1, 0),
      ("begin begin end end end", 1, 0),
      ("end end begin end", 0, 0),
    )
    lines = verbs.words().map(verb => "{verb} signup pix\n")
    cut = each(0..=lines.size)
    feed(writer, lines[..cut].join(""))
    feed(writer, lines[cut..].join(""))
    expect report() == rows(named, overflow) and writer.stderr() == ""
  })
}

test "the end of an operation that began in overflow doesn't close another writer's" {
  with_operations_in_overflow(writer => {
    _other = start_writer("begin signup pix\nbegin signup ted\n")
    feed(writer, "end signup pix\nend signup pix\n")
    expect report() == rows(named: 1, overflow: 1)
  })
}
