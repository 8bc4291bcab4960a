import server/scenarios { CommandResult, remove_file, run_command, wait }
import ./scenes {
  feed, fold, record, report, set_clock, signups, start_writer, with_machine, with_older_store,
  with_store,
}

with scenarios

fn with_days_in_older_store(scene: fn()) {
  input = """
    at 2026-12-28T03:00:00Z count signup pix 10
    at 2026-12-28T02:59:59Z count signup pix
    at 2026-02-30T12:00:00Z count signup ted
    at 2026-12-30T12:00:00 count signup ted
    at 2000-01-01T01:59:59Z count signup ted
    at 2999-01-01T12:00:00Z count signup ted
    at 2026-12-30T12:00:00Z begin signup ted
    at 2027-01-05T02:30:00Z count signup cartão 3
    at 2026-12-31T23:30:00-03:00 count signup boleto 4
    at 2027-01-01T09:00:00+09:00 time signup pix 2s
    at 2027-01-03T12:00:00.250-03:00 count kyc pix 0
    at 2019-01-15T02:30:00Z count signup pix 6

    """
  with_older_store(() => {
    result = run_command("record s", input)
    expect result.exit_code == 1 and result.stdout == ""
    expect result.stderr.lines().map(line => line.words().get(2)?.trim_suffix(":").to_int())
      == [3, 4, 5, 6, 7]
    if each(false, true) { fold() }
    scene()
  })
}

test "--from and --to keep just their days, and leave out what's undated" {
  with_days_in_older_store(() => {
    expect run_command("report s --to 2026-12-31") == CommandResult {
      stdout: """
        STEP    LABEL       COUNT  UNDER WAY
        signup  (all)          21          0
        signup  pix            17          0
        signup  (overflow)      4          0

        STEP    LABEL  TOOK     TIMES
        signup  (all)  over 1s      1
        signup  pix    over 1s      1

        """,
    }

    expect signups() == 31 and signups("--from 0000-01-01") == 24
    expect signups("--from 2026-12-28 --to 2026-12-28") == 10
    expect report("--from 2027-01-03")
      == ["kyc (all) 0 0", "kyc pix 0 0", "signup (all) 3 0", "signup cartão 3 0"]
    expect run_command("report s --from 9999-12-31 --json").stdout == `{"steps":[]}` + "\n"
  })
}

// The JSON for a step's or a label's figures, if nothing is under way.
fn figures_json(count: Int, timings: Str) -> Text {
  "\"count\":{count},\"under_way\":0,\"timings\":[{timings}]"
}

fn label_json(label: Str, count: Int, timings: Str = "") -> Text {
  "\{\"label\":\"{label}\",{figures_json(count, timings)}\}"
}

// The JSON for a period that has one step, and by default just its label pix.
fn period_json(
  period: Str,
  step: Str,
  count: Int,
  timings: Str = "",
  labels: Text? = none,
) -> Text {
  rows = labels else label_json("pix", count, timings)
  steps = "\{\"step\":\"{step}\",{figures_json(count, timings)},\"labels\":[{rows}]\}"
  "\{\"period\":\"{period}\",\"steps\":[{steps}]\}"
}

fn expect_periods(options: Str, periods: [Text]) {
  expect run_command("report s --json {options}")
    == CommandResult { stdout: "\{\"periods\":[{periods.join(",")}]\}\n" }
}

test "--by day has the undated figures, and then each day that has any" {
  quick = `{"above_us":null,"up_to_us":1000000,"times":1}`
  slow = `{"above_us":1000000,"up_to_us":null,"times":1}`
  with_days_in_older_store(() => {
    last_of_year = "{label_json("pix", 0, slow)},{label_json("(overflow)", 4)}"
    expect_periods("--by day", [
      period_json("(undated)", "signup", 7, quick),
      period_json("2019-01-15", "signup", 6),
      period_json("2026-12-27", "signup", 1),
      period_json("2026-12-28", "signup", 10),
      period_json("2026-12-31", "signup", 4, slow, last_of_year),
      period_json("2027-01-03", "kyc", 0),
      period_json("2027-01-04", "signup", 3, labels: label_json("cartão", 3)),
    ])
  })
}

test "a week that's cut keeps its Monday's name, and has only the days asked for" {
  with_days_in_older_store(() => {
    expect run_command("report s --by week --from 2026-12-29 --to 2027-01-04") == CommandResult {
      stdout: """
        PERIOD      STEP    LABEL       COUNT  UNDER WAY
        2026-12-28  kyc     (all)           0          0
        2026-12-28  kyc     pix             0          0
        2026-12-28  signup  (all)           4          0
        2026-12-28  signup  pix             0          0
        2026-12-28  signup  (overflow)      4          0
        2027-01-04  signup  (all)           3          0
        2027-01-04  signup  cartão          3          0

        PERIOD      STEP    LABEL  TOOK     TIMES
        2026-12-28  signup  (all)  over 1s      1
        2026-12-28  signup  pix    over 1s      1

        """,
    }
  })
}

test "a month ends at the store's own midnight" {
  with_store("--zone America/Manaus", () => {
    set_clock("2027-01-07T12:00:00Z")
    expect_periods("--by month", [])
    expect run_command("report s --by month").stdout == "PERIOD  STEP  LABEL  COUNT  UNDER WAY\n"

    record("""
      at 2027-01-01T03:59:59Z count signup pix 2
      at 2027-01-01T00:30:00-03:00 count signup pix 5
      at 2027-01-01T04:00:00Z count signup pix
      at 2027-01-06T15:00:00Z time signup pix 180ms
      at 2026-10-31T23:59:59-04:00 count kyc ted

      """)
    expect_periods("--by month", [
      period_json("2026-10", "kyc", 1, labels: label_json("ted", 1)),
      period_json("2026-12", "signup", 7),
      period_json("2027-01", "signup", 1, `{"above_us":100000,"up_to_us":250000,"times":1}`),
    ])
  })
}

test "an operation gives today a period for just as long as it's under way" {
  with_store(() => {
    set_clock("2027-01-10T23:59:00-03:00")
    writer = start_writer("begin signup pix\n")
    wait(1m)
    expect report("--by week") == ["2027-01-11 signup (all) 0 1", "2027-01-11 signup pix 0 1"]
    expect_periods("--by month --to yesterday", [])

    feed(writer, "end signup pix\n")
    expect_periods("--by week", [])
  })
}

test "today and yesterday are the store's, whatever TZ says" {
  with_machine(["TZ=Asia/Tokyo"], () => {
    expect run_command("init s --zone America/Manaus") == CommandResult {}
    set_clock("2026-12-31T23:59:00-04:00")
    writer = start_writer("count signup pix\nbegin signup card\n")
    expect report("--from today") == ["signup (all) 1 1", "signup card 0 1", "signup pix 1 0"]
    expect report("--to yesterday").is_empty()

    // The operation has moved on to the new day, and the count hasn't.
    wait(1m)
    feed(writer, "count signup pix 2\n")
    expect report("--from yesterday --to yesterday") == ["signup (all) 1 0", "signup pix 1 0"]
    expect report("--from today --to 2027-01-01")
      == ["signup (all) 2 1", "signup card 0 1", "signup pix 2 0"]
    expect report("--from 2027-01-02").is_empty()
  })
}

test "a report doesn't make up a zone that's been lost" {
  with_older_store(() => {
    remove_file("s/ranges")
    result = run_command("report s --from today")
    expect result.exit_code == 3 and result.stdout == "" and result.stderr.contains("s/ranges")
    expect signups() == 7
  })
}
