import server/scenarios { CommandResult, run_command }
import ./scenes { fold, record, report, with_store }

fn describe(elapsed: Duration) -> Text { Ranges([1s, 100ms, 1s]).range_of(elapsed).describe() }

test describe {
  0s          => "up to 100ms"
  100ms       => "up to 100ms"
  100ms + 1us => "100ms to 1s"
  1s          => "100ms to 1s"
  1s + 1us    => "over 1s"
  forever     => "over 1s"
}

test "a report counts durations by range, for each label and the whole step" with scenarios {
  with_store("--max-labels 1 --bound 2s --bound 100ms", () => {
    record("time signup pix 1m\ntime signup pix 100ms\ncount signup pix\n")
    fold()
    record("time signup card 0.5s\ntime signup pix 3ms\n")
    expect run_command("report s") == CommandResult {
      stdout: """
        STEP    LABEL       COUNT  UNDER WAY
        signup  (all)           1          0
        signup  pix             1          0
        signup  (overflow)      0          0

        STEP    LABEL       TOOK         TIMES
        signup  (all)       up to 100ms      2
        signup  (all)       100ms to 2s      1
        signup  (all)       over 2s          1
        signup  pix         up to 100ms      2
        signup  pix         over 2s          1
        signup  (overflow)  100ms to 2s      1

        """,
    }
  })
}

test "a store has the usual ranges unless it's given others" with scenarios {
  ends = ["10ms", "25ms", "50ms", "100ms", "250ms", "500ms", "1s", "2.5s", "5s", "10s", "30s"]
  with_store(() => {
    record(ends.map(end => "time signup pix {end}\n").join("") + "time signup pix 30.000001s\n")
    var expected: List<Text> = ["signup pix up to 10ms 1"]
    for at in 1..ends.size { expected.push("signup pix {ends[at - 1]} to {ends[at]} 1") }
    expect report().last_items(12) == expected + ["signup pix over 30s 1"]
  })
}
