import server/scenarios { CommandResult, power_loss, remove_file, run_command, write_file }
import ./scenes { feed, fold, record, report, signups, start_writer, with_store, with_stored_files }

with scenarios

test "a report sums writers that are alive, have finished or were killed" {
  with_store(() => {
    expect report().is_empty()
    record("count signup pix\ncount confirmação cartão 30\n")
    _alive = start_writer("count signup pix 2\ncount signup boleto 4\n")
    start_writer("count signup pix 8\n").signal(:kill)
    expect run_command("report s") == CommandResult {
      stdout: """
        STEP         LABEL   COUNT  UNDER WAY
        confirmação  (all)      30          0
        confirmação  cartão     30          0
        signup       (all)      15          0
        signup       boleto      4          0
        signup       pix        11          0

        """,
    }
  })
}

test "a line counts once it's whole, and the lines after a wrong one count too" {
  with_store(() => {
    writer = start_writer("nonsense\ncount signup pix\ncount signup pix 2")
    expect signups() == 1
    feed(writer, "0\ncount signup pix 30")
    expect signups() == 21
    writer.close_input()
    expect writer.wait_for_exit(1s) == 1
    expect signups() == 21
  })
}

test "a power cut keeps what a finished writer wrote, and what a report has shown" {
  with_store(() => {
    _alive = start_writer("count signup pix 2\n")
    expect signups() == 2
    record("count signup pix\n")
    power_loss()
    expect signups() == 3
  })
}

test "a total that's lost or damaged isn't taken for zero" {
  with_store(() => {
    if each(true, false) { remove_file("s/total") } else { write_file("s/total", "") }
    result = run_command("report s")
    expect result.exit_code == 3 and result.stdout == "" and result.stderr.contains("s/total")
  })
}

test "a total with a changed digit fails a report, though it's still good JSON" {
  // The checksum is that of a count of 5.
  total = `b20cca5c {"tally":{"amounts":[[{"step":"signup","label":{"named":"pix"},`
    + `"measure":"count","day":"2027-01-04"},"4"]]},`
    + `"folded":["3f2b8c1e-6a4d-4e0f-9b7a-1c5d2e8f4a60.log"]}`
  with_stored_files([("total", total)], () => {
    result = run_command("report s")
    expect result.exit_code == 3 and result.stdout == "" and result.stderr.contains("s/total")
  })
}

test "a report that meets a bad disk fails, and never shows other figures" {
  with_store(() => {
    record("count signup pix\n")
    fold()
    record("count signup pix 2\n")
    _alive = start_writer("count signup pix 4\nbegin signup pix\n")
    expect report() == ["signup (all) 7 1", "signup pix 7 1"]
    sound = run_command("report s")
    result = simulate(only: [:error], () => run_command("report s"))
    if result.stderr == "" {
      expect result == sound
    } else if result.stderr.contains("standard output") {
      // The output itself failed, which can happen before or after the figures are written.
      expect result.exit_code == 3 and sound.stdout.starts_with(result.stdout)
    } else {
      expect result.exit_code == 3 and result.stdout == ""
    }
  })
}
