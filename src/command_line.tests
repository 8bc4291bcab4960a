import server/scenarios { read_file, run_command }
import ./scenes { with_older_store, with_store }

with scenarios

test "a wrong command line exits with 2, and makes no store" {
  with_store(() => {
    line = each(
      "",
      "report",
      "reset s",
      "init t --max-labels -1",
      "init t --bound 5",
      "init t --bound -1s",
      "init t --zone America/Atlantis",
      "init t --zone america/manaus",
      "init t --zone America",
      "init t --zone BRT3",
      "init t --zone=",
      "limit",
      "limit s",
      "limit s -1",
      "limit s 1.5",
      "limit s many",
      "limit s 9223372036854775808",
      "limit s 1 2",
      "limit t many",
    )
    result = run_command(line)
    expect result.exit_code == 2 and result.stdout == "" and result.stderr != ""
    expect read_file("t/total") is none
  })
}

test "a wrong DAY or period, or a --from after the --to, exits with 2" {
  with_older_store(() => {
    options = each(
      "--from tomorrow",
      "--from Today",
      "--from 2027-02-29",
      "--to 2027-1-6",
      "--to 2027-01-06T00:00:00Z",
      "--to=",
      "--by year",
      "--from 2027-01-06 --to 2027-01-05",
      "--from today --to yesterday",
      "--from today --to 2027-01-06",
      "--from 2027-01-07 --to yesterday",
    )
    result = run_command("report s {options}")
    expect result.exit_code == 2 and result.stdout == "" and result.stderr != ""
  })
}

test "the help shows limit" {
  with_store(() => {
    expect run_command("--help").stdout.contains("limit STORE N")
  })
}
