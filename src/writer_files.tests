// Checks what reports and folds make of writers' files that are damaged, or from another version.
import server/scenarios { CommandResult, read_file, read_file_bytes, run_command, write_file }
import ./checksums
import ./scenes {
  damage_warning, feed, fold, record, report, rows_of, signups, start_writer, with_store,
  with_stored_files, writers_files,
}

with scenarios

// Replaces the text of the only writer's file, and returns its path.
fn rewrite_file(change: fn(Str) -> Text) -> Text {
  [name] = writers_files() else panic("expected one file")
  path = "s/writers/{name}"
  write_file(path, change(read_file(path) else panic("it was listed")))
  path
}

test "a living writer's batch that isn't whole yet isn't counted, or warned of" {
  with_store(() => {
    feed(start_writer("count signup pix\n"), "count signup pix 2\n")
    _ = rewrite_file(text => text[..text.size - each(1, 2, 30)])
    expect signups() == 1
  })
}

test "a damaged batch is left out, with a warning" {
  with_store(() => {
    feed(start_writer("count signup pix 7\n"), "count signup pix 2\n")
    path = rewrite_file(text => text.replace(`"7"`, `"9"`))
    result = run_command("report s")
    expect rows_of(result.stdout) == ["signup (all) 2 0", "signup pix 2 0"]
    expect result.stderr == damage_warning(path)
    expect result.exit_code == 1
  })
}

test "a finished writer's last batch isn't left out silently if its newline is damaged" {
  with_store(() => {
    record("count signup pix 500\n")
    expect signups() == 500
    path = rewrite_file(text => text.replace("\n", "\u{b}"))
    result = run_command(each("report s", "fold s"))
    expect result.stderr == damage_warning(path)
    expect result.exit_code == 1
  })
}

// What a disk may do to a file. `back` says where, counting from its end.
type Harm = cut(back: u8) | flip(back: u8, bit: Bit) | fill(back: u8, size: u8, byte: u8)
type Bit = Int where 0 <= it < 8

fn Harm.done_to(self, take bytes: List<u8>) -> List<u8> {
  back = match self {
    :cut(back) | :flip(back, _) | :fill(back, _, _) => back
  }

  at = bytes.size - 1 - back % bytes.size
  match self {
    :cut(_) => bytes.truncate(at)
    :flip(_, bit) => bytes[at] ^= u8(1) << bit
    :fill(_, size, byte) => for edit each_byte in bytes[at..min(at + size, bytes.size)] {
      each_byte = byte
    }
  }

  bytes
}

test "a dead writer's file is warned of unless it's whole lines that the writer wrote" (
  harm: Harm,
) {
  with_store(() => {
    writer = start_writer("count signup pix\n")
    feed(writer, "count signup pix 2\n")
    writer.signal(:kill)
    path = "s/writers/{writers_files()[0]}"
    written = read_file_bytes(path) else panic("it was listed")
    harmed = harm.done_to(written)
    write_file(path, harmed)

    // Nothing can tell a file that was cut between two lines from one that was never longer.
    looks_sound = written.starts_with(harmed) and (harmed.is_empty() or harmed.ends_with("\n"))
    warning = damage_warning(path)
    shown = run_command("report s")
    for result in [shown, run_command("fold s")] {
      expect (result.exit_code, result.stderr) == if looks_sound { (0, "") } else { (1, warning) }
    }

    expect report() == rows_of(shown.stdout)
  })
}

test "an end whose begin was damaged takes nothing from other writers' operations" {
  with_store(() => {
    feed(start_writer("begin signup pix\n"), "end signup pix\n")
    _ = rewrite_file(text => "x{text}")
    _other = start_writer("begin signup pix\n")
    result = run_command("report s")
    expect result.exit_code == 1
      and rows_of(result.stdout) == ["signup (all) 0 1", "signup pix 0 1"]
  })
}

// Leaves a dead writer's file that has a damaged line and a good one for 2 sign-ups, and a sound
// file for 4. The scene gets the first file's path and the warning about it.
fn with_damaged_file(scene: fn(Str, Str)) {
  with_store(() => {
    writer = start_writer("count signup pix 7\n")
    feed(writer, "count signup pix 2\n")
    writer.close_input()
    expect writer.wait_for_exit(1s) == 0
    path = rewrite_file(text => text.replace(`"7"`, `"9"`))
    record("count signup pix 4\n")
    scene(path, damage_warning(path))
  })
}

test "a fold warns of a damaged file, keeps its good lines and removes it" {
  with_damaged_file((_, warning) => {
    expect run_command("fold s") == CommandResult { exit_code: 1, stderr: warning }
    expect writers_files().is_empty() and signups() == 6
    fold()
  })
}

test "whatever stops a fold, a damaged file isn't gone without a warning" {
  with_damaged_file((path, warning) => {
    result = simulate(() => run_command("fold s"))
    expect result.exit_code != 0
    if read_file(path) is none {
      expect result.stderr.starts_with(warning)
    } else {
      expect run_command("fold s") == CommandResult { exit_code: 1, stderr: warning }
    }
  })
}

test "a fold warns of a living writer's damaged file too, and leaves it" {
  with_store(() => {
    _alive = start_writer("count signup pix 7\n")
    path = rewrite_file(text => text.replace(`"7"`, `"9"`))
    warning = damage_warning(path)
    expect run_command("fold s") == CommandResult { exit_code: 1, stderr: warning }
    expect writers_files().size == 1
  })
}

const unfolded_log = "writers/b71d09c4-52e3-4a86-8f1b-7e6c3d9a0b25.log"

// Leaves a store whose fold was killed before it removed a file with 5 for signup pix. Another dead
// writer's file has 2 for ted, a damaged line, and then a count and a begin for pix.
fn with_killed_fold_and_damaged_line(scene: fn()) {
  pix = `{"step":"signup","label":{"named":"pix"},"measure":"count","day":"2027-01-04"}`
  ted = pix.replace("pix", "ted")
  no_operations = `"begun":{"amounts":[]},"ended":{"amounts":[]}}`
  files: List<(Text, Text)> = [
    ("labels", `399e8997 {"limit":2,"by_step":{"signup":["pix","ted"]}}`),
    ("ranges", `3ff4b469 {"bounds":[1000000]}`),
    (
      "total",
      `b20cca5c {"tally":{"amounts":[[`
        + pix
        + `,"5"]]},`
        + `"folded":["3f2b8c1e-6a4d-4e0f-9b7a-1c5d2e8f4a60.log"]}`,
    ),
    (
      "writers/3f2b8c1e-6a4d-4e0f-9b7a-1c5d2e8f4a60.log",
      `e2174d91 {"added":{"amounts":[[` + pix + `,"5"]]},` + no_operations,
    ),
    (
      unfolded_log,
      [
        `d26c5925 {"added":{"amounts":[[` + ted + `,"2"]]},` + no_operations,
        `02a60570 {"added":{"amounts":[[` + ted + `,"900"]]},` + no_operations,
        `2a293c38 {"added":{"amounts":[[`
          + pix
          + `,"1"]]},"begun":{"amounts":[[{"step":"signup",`
          + `"label":{"named":"pix"},"measure":"count"},"1"]]},"ended":{"amounts":[]}}`,
      ].join("\n"),
    ),
  ]
  with_stored_files(files, scene)
}

test "a damaged line and a file that a killed fold left both count for nothing" {
  with_killed_fold_and_damaged_line(() => {
    warning = damage_warning("s/{unfolded_log}")
    expect run_command("report s") == CommandResult {
      exit_code: 1,
      stdout: """
        STEP    LABEL  COUNT  UNDER WAY
        signup  (all)      8          0
        signup  pix        6          0
        signup  ted        2          0

        """,
      stderr: warning,
    }

    expect run_command("fold s") == CommandResult { exit_code: 1, stderr: warning }
    expect run_command("report s --json") == CommandResult {
      stdout: [
        `{"steps":[{"step":"signup","count":8,"under_way":0,"timings":[],"labels":[`,
        `{"label":"pix","count":6,"under_way":0,"timings":[]},`,
        `{"label":"ted","count":2,"under_way":0,"timings":[]}]}]}` + "\n",
      ].join(""),
    }
  })
}

test "a batch from the version that wrote out all that was under way still counts" {
  key = `{"step":"signup","label":{"named":"pix"},"measure":"count"}`
  batch =
    `{"added":{"amounts":[[KEY,"5"]]},"under_way":{"amounts":[[KEY,"1"]]}}`.replace("KEY", key)
  name = "ef90bf5f-2779-4ea5-b1de-599a83c39bc3.log"
  with_stored_files([("writers/{name}", checksums.seal(name, batch))], () => {
    fold()
    expect report() == ["signup (all) 5 0", "signup pix 5 0"]
  })
}

test "a fold keeps a file with a sound line that it can't understand, as from a newer version" {
  with_store(() => {
    record("count signup pix\n")
    name = writers_files()[0]
    path = rewrite_file(text => "{text}{checksums.seal(name, "[]")}\n")
    result = run_command(each("fold s", "report s"))
    expect result.exit_code == 3 and result.stdout == "" and result.stderr.contains(path)
    expect writers_files() == [name]
  })
}
