import server/scenarios { CommandResult, run_command }
import ./scenes { fold, record, with_store }

fn describe(elapsed: Duration) -> Text { Ranges([1s, 100ms, 1s]).range_of(elapsed).describe() }

test describe {
  0s          => "up to 100ms"
  100ms       => "up to 100ms"
  100ms + 1us => "100ms to 1s"
  1s          => "100ms to 1s"
  1s + 1us    => "over 1s"
  forever     => "over 1s"
}

test "a report counts durations by range, for each label and the whole step" with scenarios {
  with_store("--max-labels 1 --bound 2s --bound 100ms", () => {
    record("time signup pix 1m\ntime signup pix 100ms\ncount signup pix\n")
    fold()
    record("time signup card 0.5s\ntime signup pix 3ms\n")
    expect run_command("report s") == CommandResult {
      stdout: """
        STEP    LABEL       COUNT  UNDER WAY
        signup  (all)           1          0
        signup  pix             1          0
        signup  (overflow)      0          0

        STEP    LABEL       TOOK         TIMES
        signup  (all)       up to 100ms      2
        signup  (all)       100ms to 2s      1
        signup  (all)       over 2s          1
        signup  pix         up to 100ms      2
        signup  pix         over 2s          1
        signup  (overflow)  100ms to 2s      1

        """,
    }
  })
}
