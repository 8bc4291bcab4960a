import server/scenarios {
  CommandResult, check_all_or_nothing, check_concurrent, main_host, power_loss, read_file,
  remove_file, run_command, set_disk_fault, write_file,
}
import ./scenes {
  feed, fold, has_limit, record, report, set_limit, start_writer, with_full_store, with_store,
}

with scenarios

test "free places go to the labels that come next, and earlier figures stay in overflow" {
  with_full_store(() => {
    set_limit(9)
    record("""
      at 2027-01-05T15:00:00Z count signup ted 3
      at 2027-01-05T15:00:00Z count signup boleto 4
      at 2027-01-05T15:00:00Z count signup pix
      at 2027-01-05T15:00:00Z count kyc pix 6

      """)
    set_limit(4)
    expect run_command("limit s many").exit_code == 2
    record("""
      at 2027-01-06T15:00:00Z time signup cartão 180ms
      at 2027-01-06T15:00:00Z count signup débito 8
      at 2027-01-06T15:00:00Z count signup cartão 7
      at 2027-01-06T15:00:00Z count kyc débito
      at 2027-01-04T15:00:00Z count signup boleto 10

      """)
    expect has_limit(4)
    expect run_command("report s --by day") == CommandResult {
      stdout: """
        PERIOD      STEP    LABEL       COUNT  UNDER WAY
        2027-01-04  signup  (all)          17          0
        2027-01-04  signup  boleto         10          0
        2027-01-04  signup  pix             5          0
        2027-01-04  signup  (overflow)      2          0
        2027-01-05  kyc     (all)           6          0
        2027-01-05  kyc     pix             6          0
        2027-01-05  signup  (all)           8          0
        2027-01-05  signup  boleto          4          0
        2027-01-05  signup  pix             1          0
        2027-01-05  signup  ted             3          0
        2027-01-06  kyc     (all)           1          0
        2027-01-06  kyc     débito          1          0
        2027-01-06  signup  (all)          15          0
        2027-01-06  signup  cartão          7          0
        2027-01-06  signup  (overflow)      8          0

        PERIOD      STEP    LABEL   TOOK            TIMES
        2027-01-06  signup  (all)   100ms to 250ms      1
        2027-01-06  signup  cartão  100ms to 250ms      1

        """,
    }
  })
}

test "init compares its limit with the one that the store has now" {
  with_store(() => {
    limit = each(0, 7, Int.max_value())
    set_limit(limit)
    expect not has_limit(100) and has_limit(limit)
    expect run_command("init s --max-labels {limit} {each("--bound 1s", "--zone UTC")}").exit_code
      == 3
  })
}

test "setting the limit that a store already has does no harm" {
  with_full_store(() => {
    before = (read_file("s/labels"), report())
    set_limit(1)
    expect (read_file("s/labels"), report()) == before
  })
}

test "the limit can fall as far as the places of the fullest step, and no further" {
  with_store(() => {
    record("count kyc a\ncount kyc b\ncount signup a\ncount signup b\ncount login a\n")

    // This takes a place, though it leaves no row.
    record("begin signup c\nend signup c\n")
    if each(false, true) { fold() }
    before = (read_file("s/labels"), report())
    expect run_command("limit s {each(0..=2)}") == CommandResult {
      exit_code: 3,
      stderr: "counters: the limit can't be below 3, since the step signup already has that many labels\n",
    }

    expect (read_file("s/labels"), report()) == before

    set_limit(3)
    expect report() == before.1
  })
}

test "limit needs a store, and makes none" {
  with_store(() => {
    expect run_command("limit nowhere 5")
      == CommandResult { exit_code: 3, stderr: "counters: \"nowhere\": no such file or folder\n" }

    result = run_command("limit s/writers 5")
    expect result.exit_code == 3 and result.stderr.contains("isn't a store")
    expect read_file("nowhere/labels") is none and read_file("s/writers/labels") is none
  })
}

test "limit doesn't make up the labels if they're lost or damaged" {
  with_full_store(() => {
    if each(true, false) { remove_file("s/labels") } else { write_file("s/labels", "oops") }
    before = read_file("s/labels")
    result = run_command("limit s 5")
    expect result.exit_code == 3 and result.stderr.contains("s/labels")
    expect read_file("s/labels") == before
  })
}

test "a power cut keeps a limit that was set" {
  with_full_store(() => {
    set_limit(3)
    limit = each(1, 3, 9)
    set_limit(limit)
    power_loss()
    expect has_limit(limit)
  })
}

test "whatever stops limit, it happens wholly or not at all, and lasts once it has succeeded" {
  with_full_store(() => {
    set_limit(3)
    check_all_or_nothing("limit s {each(1, 9)}", reads: ["report s", "init s --max-labels 3"])
  })
}

test "whatever stops limit, the store works, with the old limit or the new" {
  with_full_store(() => {
    writer = start_writer("")
    result = simulate(() => run_command("limit s 2"))
    lines = "count signup ted 8\ncount signup card 16\n"
    if writer.exit_code() is none { feed(writer, lines) } else { record(lines) }
    rows = report()
    power_loss()
    fold()
    expect report() == rows
    if has_limit(2) {
      expect rows
        == ["signup (all) 31 0", "signup pix 5 0", "signup ted 8 0", "signup (overflow) 18 0"]
    } else {
      expect result.exit_code != 0 and has_limit(1)
      expect rows == ["signup (all) 31 0", "signup pix 5 0", "signup (overflow) 26 0"]
    }
  })
}

test "a limit that fails changes nothing, or says that it couldn't put the old one back" {
  with_full_store(() => {
    result = simulate(only: [:error], () => run_command("limit s 2"))
    if result.exit_code == 0 {
      expect result == CommandResult {} and has_limit(2)
    } else if result.stderr.contains("may have the old limit or the new") {
      expect result.exit_code == 3 and (has_limit(1) or has_limit(2))
    } else {
      expect result.exit_code == 3 and result.stderr != "" and has_limit(1)
    }
  })
}

test "the limit is in doubt only if the disk fails at the last sync, and goes on failing" {
  with_full_store(() => {
    // The syncs are of the folder as it's found, the new file, and the folder with that in it.
    good_syncs = each(0..3)
    main_host().edit_disk(disk => { disk.syncs_before_failure = good_syncs })
    result = run_command("limit s 2")
    main_host().edit_disk(disk => { disk.syncs_before_failure = none })
    expect result.exit_code == 3 and result.stderr.starts_with("counters: \"s")
    is_in_doubt = result.stderr.ends_with(". The store may have the old limit or the new\n")
    expect is_in_doubt == (good_syncs == 2)
    if not is_in_doubt { expect has_limit(1) }
  })
}

test "if just the last sync of limit fails, the old limit is put back for good" {
  with_full_store(() => {
    result = simulate(
      replay: "error(Disk.sync_yielding, 3, failed(other))",
      () => run_command("limit s 2"),
    )
    expect result == CommandResult {
      exit_code: 3,
      stderr: "counters: \"s/labels\": the system reported an error\n",
    }

    power_loss()
    expect has_limit(1)
  })
}

test "a full disk leaves the old limit" {
  with_full_store(() => {
    set_disk_fault(:full)
    result = run_command("limit s 2")
    set_disk_fault(:ok)
    expect result.exit_code == 3 and result.stderr.contains("full")
    expect not result.stderr.contains("may have") and has_limit(1)
  })
}

test "limit takes turns with init, another limit and a writer that needs a place" {
  with_full_store(() => {
    set_limit(2)
    limit = each("limit s 1", "limit s 3")
    (other, input) = each(
      ("record s", "count signup ted 8\ncount signup card 16\n"),
      ("limit s 4", ""),
      ("init s --max-labels 2", ""),
    )
    reads: List<Text> = ["report s"] + List.filled_by(4, i => "init s --max-labels {i + 1}")
    if each(true, false) {
      check_concurrent(limit, other, reads: reads, second_input: input)
    } else {
      check_concurrent(other, limit, reads: reads, first_input: input)
    }
  })
}
