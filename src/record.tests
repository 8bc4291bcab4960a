import io
import server/scenarios {
  CommandResult, main_host, power_loss, read_file, remove_file, run_command, set_disk_fault,
  start_command, wait, write_file,
}
import ./checksums
import ./scenes {
  feed, fold, has_sync_failed, record, report, rows_of, set_clock, signups, signups_in,
  start_writer, with_store, with_stored_files, writers_files,
}

with scenarios

fn batch_of(count: Int) -> Text {
  `{"added":{"amounts":[[{"step":"signup","label":{"named":"pix"},"measure":"count"},"N"]]},`.replace(
    "N",
    "{count}",
  ) + `"begun":{"amounts":[]},"ended":{"amounts":[]}}`
}

fn dated_batch_of(count: Int, day: Str) -> Text {
  batch_of(count).replace(`"count"`, `"count","day":"DAY"`.replace("DAY", day))
}

// Returns the lines of the only writer's file, without their checksums.
fn batches() -> List<Text> {
  [name] = writers_files() else panic("expected one file")
  text = read_file("s/writers/{name}") else panic("it was listed")
  text.lines().map(line => copy line[9..])
}

test "each writer has a file of its own, with a line for each batch" {
  with_store(() => {
    set_clock("2027-01-07T12:00:00Z")
    writer = start_writer("count signup pix\ncount signup pix 2\n")
    feed(writer, "count signup pix 4\n")
    expect batches() == [dated_batch_of(3, "2027-01-07"), dated_batch_of(4, "2027-01-07")]

    record("count signup pix\n")
    expect writers_files().size == 2
  })
}

test "a line is on the day, in the store's zone, on which its writer reads the end of it" {
  (settings, offset) = each(("", "-03:00"), ("--zone Asia/Kathmandu", "+05:45"))
  with_store(settings, () => {
    set_clock("2026-12-31T23:59:58{offset}")
    writer = start_writer("count signup pix\ncount signup pix 2")
    wait(1s)
    feed(writer, "\n")
    expect batches() == [dated_batch_of(1, "2026-12-31"), dated_batch_of(2, "2027-01-01")]
    expect report() == ["signup (all) 3 0", "signup pix 3 0"]
  })
}

test "tomorrow moves on while a writer lives" {
  with_store(() => {
    set_clock("2027-01-07T23:59:59-03:00")
    line = "at 2027-01-09T00:00:00-03:00 count signup pix\n"
    writer = start_writer(line)
    feed(writer, line)
    expect signups() == 1
      and writer.stderr()
        == "counters: line 1: the time has to be on a day from 2000-01-01 to tomorrow\n"
  })
}

test "a writer doesn't guess at a zone that it doesn't know" {
  with_store(() => {
    write_file("s/ranges", checksums.seal("ranges", `{"bounds":[],"zone":"America/Atlantis"}`))
    result = run_command("record s", input: "count signup pix\n")
    expect result.exit_code == 3 and result.stderr.contains("time zone is unknown")
  })
}

test "a wrong line is named by its number" {
  with_store(() => {
    expect run_command("record s", input: "\ncount signup pix -1\ncount signup pix 1")
      == CommandResult {
        exit_code: 1,
        stderr: """
          counters: line 2: N has to be a whole number from 0 to 9223372036854775807
          counters: line 3: the last line has no newline, so it may have been cut short

          """,
      }
  })
}

// What a writer does if these lines, and no others, have a name that's too long.
fn refusal_of_long_names(line_numbers: [Int]) -> CommandResult {
  message = "a step or a label can't have more than 200 bytes"
  CommandResult {
    exit_code: 1,
    stderr: line_numbers.map(number => "counters: line {number}: {message}\n").join(""),
  }
}

test "a line with a name of over 200 bytes is skipped, takes no place and isn't quoted" {
  (letters, accents) = ("x".repeat(200), "ã".repeat(100))
  with_store("--max-labels 2", () => {
    first = """
      count signup {letters}
      count signup {letters}x 50
      count signup pix 2
      count signup ted 4

      """
    expect run_command("record s", input: first) == refusal_of_long_names([2])
    signup: List<Text> = [
      "signup (all) 7 0",
      "signup pix 2 0",
      "signup {letters} 1 0",
      "signup (overflow) 4 0",
    ]
    expect report() == signup

    record("""
      count {accents} pix 3
      time {accents} {accents} 180ms
      begin {accents} {accents}
      end {accents} {accents}

      """)
    last = """
      count kyc pix
      count {accents}a pix 9
      time kyc {accents}a 1s
      begin kyc {accents}a
      end kyc {accents}a
      count kyc ted 5
      count signup {letters}x 60

      """
    expect run_command("record s", input: last) == refusal_of_long_names([2, 3, 4, 5, 7])
    fold()
    expect report()
      == ["kyc (all) 6 0", "kyc pix 1 0", "kyc ted 5 0"] + signup + [
        "{accents} (all) 3 0",
        "{accents} pix 3 0",
        "{accents} {accents} 0 0",
        "",
        "STEP LABEL TOOK TIMES",
        "{accents} (all) 100ms to 250ms 1",
        "{accents} {accents} 100ms to 250ms 1",
      ]
  })
}

test "a longer name that a store already has keeps its place and its figures" {
  long = "x".repeat(each(201, 100_000))
  (step, label) = each(("signup", long[..]), (long[..], "pix"))

  // These are the files that an older version left, with 5 in the total and 2 not yet folded.
  key = `{"step":"signup","label":{"named":"pix"},"measure":"count"}`
  templates: List<(Text, Text, Text)> = [
    ("", "labels", `{"limit":1,"by_step":{"signup":["pix"]}}`),
    ("", "total", `{"tally":{"amounts":[[KEY,"5"]]},"folded":[]}`.replace("KEY", key)),
    ("writers/", "00000000-0000-4000-8000-000000000000.log", batch_of(2)),
  ]
  files = templates.map(((folder, name, template)) => {
    (folder + name, checksums.seal(name, template.replace("signup", step).replace("pix", label)))
  })

  with_stored_files(files, () => {
    kept: List<Text> = ["{step} (all) 7 0", "{step} {label} 7 0"]
    expect report() == kept

    // The new label makes the writer save the old one again.
    input = "count {step} {label} 8\ncount login card\n"
    expect run_command("record s", input) == refusal_of_long_names([1])
    fold()
    expect report() == ["login (all) 1 0", "login card 1 0"] + kept

    record("count signup card 16\n")
    row = if step == "signup" { "signup (overflow) 16 0" } else { "signup card 16 0" }
    expect report().has(row)
  })
}

test "a line may be cut anywhere, even inside a character" {
  input = "count signup cartão 12\r\n\ncount signup cartão 30\n"
  with_store(() => {
    writer = start_writer("")
    cut = each(0..=input.size)
    for piece in [input.bytes[..cut], input.bytes[cut..]] {
      writer.type_bytes(piece)
      wait(1s)
    }

    expect report() == ["signup (all) 42 0", "signup cartão 42 0"]
    expect writer.stderr() == ""
  })
}

test "a writer needs a store" {
  with_store(() => {
    expect run_command("record typo")
      == CommandResult { exit_code: 3, stderr: "counters: \"typo\": no such file or folder\n" }
    expect run_command("record s/writers").stderr.contains("isn't a store")
  })
}

test "a writer that can't write says so at once, but keeps the script's pipe open" {
  with_store(() => {
    writer = start_writer("count signup pix\n")
    set_disk_fault(:full)
    feed(writer, "count signup pix\n")
    expect writer.stderr().contains("{writers_files()[0]}\": ") and writer.stderr().contains("full")
    expect writer.exit_code() is none

    writer.close_input()
    expect writer.wait_for_exit(1s) == 3
  })
}

test "a writer whose file has been removed says so at its next line" {
  with_store(() => {
    writer = start_writer("count signup pix\n")
    path = "s/writers/{writers_files()[0]}"
    remove_file(path)
    feed(writer, "count signup pix 2\n")
    expect writer.stderr() == "counters: \"{path}\": no such file or folder\n"

    writer.close_input()
    expect writer.wait_for_exit(1s) == 3
  })
}

type Upset =
  | file_removed
  | file_renamed
  | file_replaced
  | folder_replaced
  | store_made_again
  | store_moved_and_back

fn Upset.happen(self, name: Str) {
  file: Path = "s/writers/{name}"
  match self {
    :file_removed => io.remove(file)
    :file_renamed => io.rename(file, "s/writers/aside")
    :file_replaced => io.save(file, io.read(file))
    :folder_replaced => {
      io.rename("s/writers", "aside")
      io.make_folders("s/writers")
    }
    :store_made_again => io.remove_tree("s")
    :store_moved_and_back => {
      io.rename("s", "t")
      io.rename("t", "s")
    }
  }
}

test "whatever is done to a writer's file, its next line is either counted or complained of" {
  with_store(() => {
    writer = start_writer("count signup pix\n")
    (upset, name) = (each(Upset.all), writers_files()[0])
    main_host().run_function(() => upset.happen(name))
    expect run_command("init s") == CommandResult {}
    before = signups()

    feed(writer, "count signup pix 2\n")
    is_counted = signups() == before + 2
    expect is_counted == (upset is :store_moved_and_back)
    expect is_counted == (writer.stderr() == "")
  })
}

test "whatever keeps a writer from starting, it says so and lasts as long as its input" {
  with_store(() => {
    write_file("file", "")
    (arguments, exit_code) = each(
      ("", 2),
      ("-", 2),
      ("s s", 2),
      ("s --json", 2),
      ("typo", 3),
      ("file", 3),
      ("s/writers", 3),
    )
    writer = start_command("record {arguments}")
    feed(writer, "count signup pix\n")
    writer.signal(:term)
    feed(writer, "count signup pix\n")
    expect writer.stderr() != "" and writer.exit_code() is none

    writer.close_input()
    expect writer.wait_for_exit(1s) == exit_code
  })
}

test "Ctrl-C stops a writer that someone is typing into" {
  with_store(() => {
    writer = start_command("record s", has_terminal: true)
    feed(writer, "count signup pix\n")
    writer.signal(:int)
    expect writer.wait_for_exit(1s) is not none and signups() == 1
  })
}

test "a power cut keeps the good lines of a writer that refused a wrong one" {
  with_store(() => {
    expect run_command("record s", input: "nonsense\ncount signup pix\n").exit_code == 1
    power_loss()
    expect signups() == 1
  })
}

test "a writer that's killed, loses power or meets a bad disk is counted at most once" {
  with_store(() => {
    record("count signup pix\n")
    writer = simulate(() => run_command("record s", input: "count signup card 2\n"))
    first = signups_in(rows_of(run_command("report s").stdout))
    if writer.exit_code == 0 { expect first == 3 } else { expect first is 1 | 3 }

    _ = run_command("fold s")
    last = signups()
    expect last == first or (has_sync_failed() and writer.exit_code == 3 and last == 1)
  })
}

test "a writer doesn't make up the labels or the ranges if they're lost or damaged" {
  with_store(() => {
    path = each("s/labels", "s/ranges")
    if each(true, false) { remove_file(path) } else { write_file(path, "") }
    result = run_command("record s", input: "time signup pix 1s\n")
    expect result.exit_code == 3 and result.stderr.contains(path)
    expect report().is_empty()
  })
}

test "one input may mix wrong lines with the edges of every figure" {
  with_store("--max-labels 2 --bound 2s --bound 100ms --bound 2s", () => {
    input = """
      begin signup boleto
      end signup card
      count signup (all)
      time signup pix 100ms
      time signup pix 100.001ms
      time signup pix 100.0009ms
      time signup ted 2s
      time signup ted 1m
      count signup pix 9223372036854775807
      count signup pix 9223372036854775807
      count signup ted 2
      count signup pix 12
      """
    result = run_command("record s", input)
    expect result.exit_code == 1 and result.stdout == "" and result.stderr.contains("newline")

    // The operation took a place, though it has no row.
    refusal = run_command("limit s 1")
    expect refusal.exit_code == 3 and refusal.stdout == "" and refusal.stderr.contains("signup")

    expect run_command("report s") == CommandResult {
      stdout: """
        STEP    LABEL                      COUNT  UNDER WAY
        signup  (all)       18446744073709551616          0
        signup  pix         18446744073709551614          0
        signup  (overflow)                     2          0

        STEP    LABEL       TOOK         TIMES
        signup  (all)       up to 100ms      2
        signup  (all)       100ms to 2s      2
        signup  (all)       over 2s          1
        signup  pix         up to 100ms      2
        signup  pix         100ms to 2s      1
        signup  (overflow)  100ms to 2s      1
        signup  (overflow)  over 2s          1

        """,
    }
  })
}
