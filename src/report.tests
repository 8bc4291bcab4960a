import server/scenarios { CommandResult, run_command }
import ./scenes { start_writer, with_store }

with scenarios

test "a report in JSON has the same figures as the tables" {
  with_store("--max-labels 1 --bound 1s", () => {
    expect run_command("report s --json") == CommandResult { stdout: `{"steps":[]}` + "\n" }

    _writer = start_writer("count signup \"pix\" 2\ntime signup card 2s\nbegin signup card\n")
    timings = `"timings":[{"above_us":1000000,"up_to_us":null,"times":1}]`
    expect run_command("report s --json").stdout
      == [
        `{"steps":[{"step":"signup","count":2,"under_way":1,` + timings + `,"labels":[`,
        `{"label":"\"pix\"","count":2,"under_way":0,"timings":[]},`,
        `{"label":"(overflow)","count":0,"under_way":1,` + timings + "}]}]}\n",
      ].join("")
  })
}
