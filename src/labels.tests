import server/scenarios { HostProcess }
import ./scenes { feed, record, report, start_writer, with_store }

with scenarios

test "labels beyond the limit overflow, in each step by itself" {
  with_store("--max-labels 2", () => {
    record("count signup pix\ncount signup card 2\ncount signup boleto 4\ncount login boleto 8\n")
    record("count signup aaa 16\ncount signup pix 32\n")
    expect report() == [
      "login (all) 8 0",
      "login boleto 8 0",
      "signup (all) 55 0",
      "signup card 2 0",
      "signup pix 33 0",
      "signup (overflow) 20 0",
    ]
  })
}

test "with a limit of 0, every label overflows" {
  with_store("--max-labels 0", () => {
    record("count signup pix\n")
    expect report() == ["signup (all) 1 0", "signup (overflow) 1 0"]
  })
}

// Sends the lines to a writer, all in one piece or one at a time, and leaves it running.
fn send(lines: [Str], at_once: Bool) -> HostProcess {
  writer = start_writer("")
  if at_once {
    feed(writer, "{lines.join("\n")}\n")
  } else {
    for line in lines { feed(writer, "{line}\n") }
  }

  writer
}

test "a begin takes a place ahead of a later count, even if they arrive together" {
  with_store("--max-labels 1", () => {
    _writer = send(["begin signup pix", "count signup card"], at_once: each(true, false))
    expect report() == ["signup (all) 1 1", "signup pix 0 1", "signup (overflow) 1 0"]
  })
}

test "an operation takes a place even if its end arrives with its begin" {
  with_store("--max-labels 1", () => {
    _writer = send(["begin signup pix", "end signup pix"], at_once: each(true, false))
    record("count signup card\ncount signup pix 2\n")
    expect report() == ["signup (all) 3 0", "signup pix 2 0", "signup (overflow) 1 0"]
  })
}

test "an end doesn't change the order in which the other operations began" {
  with_store("--max-labels 2", () => {
    lines = ["begin signup a", "begin signup b", "begin signup c", "end signup a"]
    _writer = send(lines, at_once: each(true, false))
    expect report() == ["signup (all) 0 2", "signup b 0 1", "signup (overflow) 0 1"]
  })
}

test "a wrong line takes no place" {
  with_store("--max-labels 1", () => {
    lines = ["end signup card", "count signup boleto -1", "count signup pix"]
    _writer = send(lines, at_once: each(true, false))
    expect report() == ["signup (all) 1 0", "signup pix 1 0"]
  })
}
