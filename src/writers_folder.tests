import file_details
import io
import server/scenarios { CommandResult, main_host, remove_file, run_command, write_file }
import ./scenes {
  feed, fold, lose, move, pause_at_each_step, record, report, signups, start_writer, store_contents,
  with_machine, with_store,
}

with scenarios

const lost_writers = CommandResult {
  exit_code: 3,
  stderr: "counters: \"s/writers\" is missing, and unfolded figures may have gone with it. Put it "
    + "back, or make an empty folder there to go on without them\n",
}

test "init doesn't hide that the writers' folder has gone" {
  with_store(() => {
    record("count signup pix 5\n")
    move("s/writers", "aside")
    before = store_contents()
    expect run_command("init s") == lost_writers
    expect run_command("report s") == lost_writers
    expect store_contents() == before

    move("aside", "s/writers")
    expect signups() == 5
  })
}

test "whatever a store with figures has lost, init makes up none of its files" {
  with_store("--max-labels 1", () => {
    record("count signup pix 7\n")
    fold()
    files = ["total", "labels", "ranges"]
    lost = files.filter(_ => each(false, true))
    lose(lost)
    has_writers = each(true, false)
    if not has_writers { lose(["writers"]) }

    before = store_contents()
    result = run_command("init s --max-labels 1")
    if not has_writers and not (lost.has("total") and lost.has("labels")) {
      expect result == lost_writers and store_contents() == before
    } else if lost.is_empty() {
      expect result == CommandResult {} and signups() == 7
    } else if lost.size < files.size {  // With all three gone, it may be a new folder.
      expect result.exit_code == 3 and result.stderr.contains("s/{lost[0]}")
      expect store_contents() == before
    }
  })
}

test "without its writers' folder, every command refuses a used store, and changes nothing" {
  (limit, is_folded) = (each(0, 1), each(false, true))
  line = each("", "count signup pix 5", "count signup pix 0", "time signup pix 1s", "begin a b")
  has_place = limit > 0 and line != ""
  has_folded_figure = is_folded and line.contains("signup")
  with_store("--max-labels {limit}", () => {
    record("{line}\n")
    if is_folded { fold() }
    shown = run_command("report s")
    move("s/writers", "aside")
    if has_place or has_folded_figure {
      before = store_contents()
      for command in [
        "init s --max-labels {limit}",
        "init s",
        "report s",
        "report s --by day",
        "record s",
        "fold s",
        "limit s 9",
      ] {
        expect run_command(command, input: "count login card\n") == lost_writers
        expect store_contents() == before
      }

      is_put_back = each(false, true)
      if is_put_back { move("aside", "s/writers") } else { make_writers() }
      if is_put_back or is_folded { expect run_command("report s") == shown }
    } else {
      expect run_command("report s").stderr.contains("isn't a store")
    }

    expect run_command("init s --max-labels {limit}") == CommandResult {}
    so_far = signups()
    record("count signup pix 2\n")
    fold()
    expect signups() == so_far + 2
  })
}

fn make_writers() { main_host().run_function(() => io.make_folders("s/writers")) }

test "one sign of use shows that the writers' folder is lost, whatever became of the other" {
  with_store(() => {
    record("count signup pix\n")
    fold()
    lose(["writers"])
    path = each("s/labels", "s/total")
    if each(false, true) { remove_file(path) } else { write_file(path, "oops") }
    before = store_contents()
    expect run_command(each("init s", "report s")) == lost_writers
    expect store_contents() == before
  })
}

test "init makes no new writers' folder, at whichever of its steps the old one goes" {
  with_store(() => {
    record("count signup pix 5\n")
    (_, moved) = pause_at_each_step(() => run_command("init s"), _ => move("s/writers", "aside"))
    if moved is not none { expect run_command("report s") == lost_writers }
  })
}

test "init makes no new writers' folder if a bad disk keeps it from seeing the signs of use" {
  limit = each(0, 1)
  with_store("--max-labels {limit}", () => {
    record("count signup pix 5\n")
    if limit == 0 { fold() }
    move("s/writers", "aside")
    expect simulate(() => run_command("init s --max-labels {limit}")).exit_code != 0
    expect run_command("report s") == lost_writers
  })
}

test "a store that's finished and used as a report starts isn't said to have lost anything" {
  with_store(() => {
    lose(["writers"])
    (result, _) = pause_at_each_step(
      () => run_command("report s"),
      _ => {
        expect run_command("init s") == CommandResult {}
        record("count signup pix\n")
      },
    )
    expect result.exit_code == 0 or result.stderr.contains("isn't a store")
  })
}

test "a running writer changes nothing once the writers' folder has gone, and exits with 3" {
  with_store(() => {
    writer = start_writer("count signup pix 5\n")
    move("s/writers", "aside")
    before = store_contents()
    feed(writer, "count signup {each("pix", "card")} 2\n")
    writer.close_input()
    expect writer.wait_for_exit(1s) == 3 and writer.stderr() == lost_writers.stderr
    expect store_contents() == before

    move("aside", "s/writers")
    expect signups() == 5
  })
}

fn link(target: Path, at: Path) {
  main_host().run_function(() => file_details.make_symlink(target, at))
}

fn refusal_of_writers(reason: Str) -> CommandResult {
  CommandResult { exit_code: 3, stderr: "counters: \"s/writers\": {reason}\n" }
}

test "init refuses a link in place of the writers' folder, and succeeds once that's back" {
  with_store(() => {
    record("count signup pix 5\n")
    move("s/writers", "aside")
    if each(true, false) { link("../aside", "s/writers") } else { link("nowhere", "s/writers") }
    before = store_contents()
    expect run_command("init s") == refusal_of_writers("it's a symbolic link, which isn't followed")
    expect store_contents() == before

    lose(["writers"])
    move("aside", "s/writers")
    expect run_command("init s") == CommandResult {}
    expect report() == ["signup (all) 5 0", "signup pix 5 0"]
  })
}

test "init refuses a plain file in place of the writers' folder, even in an unused store" {
  (limit, lines) = each((100, "count signup pix 5\n"), (0, "count signup pix 5\n"), (100, ""))
  with_store("--max-labels {limit}", () => {
    record(lines)
    if limit == 0 { fold() }
    move("s/writers", "aside")
    write_file("s/writers", each("", "moved\n"))
    before = store_contents()
    for command in ["init s --max-labels {limit}", "report s"] {
      expect run_command(command) == refusal_of_writers("it isn't a folder")
      expect store_contents() == before
    }
  })
}

// What may be found under the name of a part of a store.
type StandIn = link_out | link_in | link_to_nothing | link_to_itself | file | pipe | folder

// Makes one, for a part that has been moved to `aside`.
fn StandIn.put_in_place_of(self, name: Str) {
  path: Path = "s/{name}"
  match self {
    :link_out => link("../aside", path)
    :link_in => link(".", path)
    :link_to_nothing => link("nowhere", path)
    :link_to_itself => main_host().run_function(() => {
      file_details.make_symlink_below(io.Folder.open_to_edit("s"), name, name)
    })
    :file => write_file(path.display(), "moved\n")
    :pipe => main_host().run_function(() => file_details.make_pipe(path, 0o644))
    :folder => main_host().run_function(() => io.make_folders(path))
  }
}

fn do_other_commands_work() -> Bool {
  ["record s", "report s", "fold s", "limit s 100"].all(command => {
    run_command(command, input: "count login card\n").exit_code == 0
  })
}

test "whatever stands in for a part of a store, init succeeds only if the other commands work" {
  with_store(() => {
    if each(false, true) { record("count signup pix 5\n") }
    if each(false, true) { fold() }
    name = each("writers", "total", "labels", "ranges")
    move("s/{name}", "aside")
    each(StandIn.all).put_in_place_of(name)

    before = store_contents()
    result = run_command("init s")
    expect store_contents() == before
    expect result.exit_code == if do_other_commands_work() { 0 } else { 3 }
    if result.exit_code != 0 { expect result.stderr.contains("s/{name}") }
  })
}

test "however few of its files a store has, init says what the others do of a false writers" {
  with_store(() => {
    lose(["total", "labels", "ranges"].filter(_ => each(false, true)))
    move("s/writers", "aside")
    each(StandIn.all.filter(it => it is not :folder)).put_in_place_of("writers")

    before = store_contents()
    result = run_command("init s")
    expect result.exit_code == 3 and result.stderr.starts_with("counters: \"s/writers\": ")
    for command in ["record s", "report s", "fold s", "limit s 9"] {
      expect run_command(command) == result
    }

    expect store_contents() == before
  })
}

test "init succeeds only if its user may list and enter the writers' folder" {
  with_store(() => {
    record("count signup pix 5\n")
    mode = each(0..=7) * 0o100
    main_host().run_function(() => file_details.chmod("s/writers", mode))
    is_open = (mode & 0o500) == 0o500
    expected = if is_open { CommandResult {} } else { refusal_of_writers("access is denied") }
    expect run_command("init s") == expected
    expect run_command("report s").stderr == expected.stderr
  })
}

test "init fails if its umask closes the writers' folder that it makes" {
  with_machine(() => {
    main_host().run_function(() => io.make_folders("s"))
    umask = each(0o177, 0o477, 0o777)
    main_host().edit_disk(disk => { disk.default_umask = umask })
    expect run_command("init s").exit_code == 3
  })
}

test "init fails if something else takes the name writers at any step before it makes that folder" {
  with_machine(() => {
    main_host().run_function(() => io.make_folders("s"))
    main_host().run_function(() => io.make_folders("aside"))
    stand_in: StandIn = each(:link_out, :link_to_nothing, :file)
    (result, is_taken) = pause_at_each_step(
      () => run_command("init s"),
      _ => {
        is_free = not main_host().run_function(() => io.exists("s/writers"))
        if is_free { stand_in.put_in_place_of("writers") }
        is_free
      },
    )
    expect result.exit_code == if is_taken == true { 3 } else { 0 }
  })
}

test "a store's own folder may be reached by a link" {
  with_store(() => {
    move("s", "real")
    link("real", "s")
    expect run_command("init s") == CommandResult {} and do_other_commands_work()
  })
}
