import server/scenarios { power_loss, set_disk_fault, wait }
import ./scenes { feed, fold, report, start_writer, with_store }

with scenarios

test "an operation is under way from its begin to its end" {
  with_store(() => {
    first = start_writer("begin signup pix\nbegin signup pix\nbegin signup card\n")
    _second = start_writer("begin signup pix\n")
    fold()
    expect report() == ["signup (all) 0 4", "signup card 0 1", "signup pix 0 3"]

    feed(first, "end signup pix\nend signup card\ncount signup card\n")
    expect report() == ["signup (all) 1 2", "signup card 1 0", "signup pix 0 2"]
  })
}

type Death = input_ends | killed | power_cut | disk_full

test "a writer's operations stop being under way when it does, and its counts stay" {
  with_store(() => {
    writer = start_writer("count signup pix\nbegin signup pix\n")
    expect report() == ["signup (all) 1 1", "signup pix 1 1"]
    match each(Death.all) {
      :input_ends => writer.close_input()
      :killed => writer.signal(:kill)
      :power_cut => power_loss()
      :disk_full => {
        set_disk_fault(:full)
        feed(writer, "end signup pix\n")
        set_disk_fault(:ok)
      }
    }

    wait(1s)
    expect report() == ["signup (all) 1 0", "signup pix 1 0"]
    fold()
    expect report() == ["signup (all) 1 0", "signup pix 1 0"]
  })
}

test "an end needs a begin with the same label from the same writer, even in overflow" {
  with_store("--max-labels 0", () => {
    _first = start_writer("begin signup pix\n")
    second = start_writer("begin signup card\nend signup pix\n")
    expect second.stderr() == "counters: line 2: this writer has no such operation under way\n"
    expect report() == ["signup (all) 0 2", "signup (overflow) 0 2"]
  })
}
