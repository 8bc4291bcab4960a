import server/scenarios {
  CommandResult, check_concurrent, power_loss, read_file, remove_file, run_command, write_file,
}
import ./scenes {
  fold, lose, record, report, set_clock, signups, store_contents, with_machine, with_store,
}

with scenarios

test "making a store again keeps its figures" {
  with_store(() => {
    record("count signup pix\n")
    fold()
    expect run_command("init s") == CommandResult {}
    expect signups() == 1
  })
}

test "making a store again doesn't start a lost total from zero" {
  with_store(() => {
    remove_file("s/total")
    expect run_command("init s").exit_code == 3
    expect read_file("s/total") is none
  })
}

// A fold leaves the writers' folder empty, so a cleaner of old files may take it along with the
// total.
test "init doesn't start a lost total from zero if the writers' folder has gone too" {
  with_store(() => {
    record("count signup pix 7\n")
    fold()
    lose(["writers", "total"])
    expect run_command("init s").exit_code == 3
    expect read_file("s/total") is none
  })
}

test "init can't change a store's settings" {
  with_store(() => {
    expect run_command("init s {each("--max-labels 3", "--bound 1s", "--zone UTC")}")
      == CommandResult {
        exit_code: 3,
        stderr: "counters: \"s\" is already a store, with other settings\n",
      }
  })
}

test "a store keeps the zone that it was made with" {
  with_store("--zone America/Manaus", () => {
    expect run_command("init s").exit_code == 3
    expect run_command("init s --zone America/Manaus") == CommandResult {}
  })
}

test "a store in São Paulo has the same ranges as an older version's" {
  with_store("--bound 1s", () => {
    expect read_file("s/ranges") == `3ff4b469 {"bounds":[1000000]}` + "\n"
    expect run_command("init s --bound 1s --zone America/Sao_Paulo") == CommandResult {}
  })
}

const begun_otherwise = CommandResult {
  exit_code: 3,
  stderr: "counters: \"s\" was begun with other settings. Run `counters init` with those to "
    + "finish it\n",
}

test "a store whose making was interrupted can be made again" {
  with_machine(() => {
    _ = simulate(() => run_command("init s"))
    expect run_command("init s") == CommandResult {}
    record("count signup pix\n")
    expect signups() == 1
  })
}

test "an init that's refused doesn't settle the zone of an unfinished store" {
  with_machine(() => {
    // These are what the Manaus command leaves if the disk fills as it saves the ranges.
    write_file("s/total", `582b7951 {"tally":{"amounts":[]},"folded":[]}` + "\n")
    write_file("s/labels", `7c80f633 {"limit":5,"by_step":{}}` + "\n")
    refusal = run_command("init s")
    expect run_command("init s --zone America/Manaus --max-labels 5") == CommandResult {}
    expect refusal == begun_otherwise

    set_clock("2027-01-07T12:00:00Z")
    record(
      "at 2027-01-05T03:30:00Z count signup pix 2\nat 2027-01-05T04:00:00Z count signup pix 3\n"
    )
    expect report("--by day") == [
      "2027-01-04 signup (all) 2 0",
      "2027-01-04 signup pix 2 0",
      "2027-01-05 signup (all) 3 0",
      "2027-01-05 signup pix 3 0",
    ]
  })
}

const settings: List<Text> = ["", "--max-labels 5", "--zone UTC", "--max-labels 5 --bound 1s"]

test "whatever is left of an unused store, an init that's refused changes nothing" {
  (first, second) = (each(settings), each(settings))
  with_store(first, () => {
    is_finished = each(false, true)
    lost = ["total", "labels", "ranges"].filter(_ => each(false, true))
    lose(lost)
    if not is_finished { lose(["writers"]) }
    is_damaged = not lost.has("ranges") and each(false, true)
    if is_damaged { write_file("s/ranges", "oops") }

    before = store_contents()
    result = run_command("init s {second}")
    if result.exit_code == 0 {
      expect run_command("init s {second}") == CommandResult {} and signups() == 0
    } else {
      expect result.exit_code == 3 and store_contents() == before
      if not is_finished and not is_damaged and not lost.has("total") {
        expect result == begun_otherwise and first != second
      }
    }
  })
}

test "whatever stops init, it can finish the store after any number of others are refused" {
  mine = "init s --zone America/Manaus --max-labels 7"
  with_machine(() => {
    _ = simulate(() => run_command(mine))

    // Otherwise the simulation may do this during the checks, and undo what that run hadn't synced.
    power_loss()

    // Until the limit is saved, nothing tells another init that the store is spoken for.
    if read_file("s/labels") is not none {
      is_finished = run_command("report s").exit_code == 0
      before = store_contents()
      for other in settings {
        result = run_command("init s {other}")
        expect result.exit_code == 3 and store_contents() == before
        expect result.stderr.contains("already a store") == is_finished
      }
    }

    expect run_command(mine) == CommandResult {}
    expect read_file("s/ranges") is some(text) and text.contains("America/Manaus")
  })
}

test "of two inits that make a store at once with different settings, one is refused" {
  with_machine(() => {
    check_concurrent("init s --max-labels 1 --bound 1s", "init s --max-labels 2 --bound 2s")
  })
}
