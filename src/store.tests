import io
import server/scenarios {
  CommandResult, check_concurrent, main_host, read_file, remove_file, run_command,
}
import ./main
import ./scenes { fold, move, record, signups, store_contents, with_store }

with scenarios

test "making a store again keeps its figures" {
  with_store(() => {
    record("count signup pix\n")
    fold()
    expect run_command("init s") == CommandResult {}
    expect signups() == 1
  })
}

test "making a store again doesn't start a lost total from zero" {
  with_store(() => {
    remove_file("s/total")
    expect run_command("init s").exit_code == 3
    expect read_file("s/total") is none
  })
}

// A fold leaves that folder empty, so a cleaner of old files may take it along with the total.
test "nor does it if the writers' folder has gone too" {
  with_store(() => {
    record("count signup pix 7\n")
    fold()
    lose(["writers", "total"])
    expect run_command("init s").exit_code == 3
    expect read_file("s/total") is none
  })
}

test "whatever a store with figures has lost, init makes up none of its files" {
  with_store("--max-labels 1", () => {
    record("count signup pix 7\n")
    fold()
    files = ["total", "labels", "ranges"]
    lost = files.filter(_ => each(false, true))
    lose(lost)
    if each(false, true) { lose(["writers"]) }

    result = run_command("init s --max-labels 1")
    if lost.is_empty() {
      expect result == CommandResult {} and signups() == 7
    } else if lost.size < files.size {  // With all three gone, it may be a new folder.
      expect result.exit_code == 3 and result.stderr.contains("s/{lost[0]}")
      expect lost.all(name => read_file("s/{name}") is none)
    }
  })
}

fn lose(names: [Str]) {
  for name in names { main_host().run_function(() => io.remove("s/{name}")) }
}

const lost_writers = CommandResult {
  exit_code: 3,
  stderr: "counters: \"s/writers\" is missing, and unfolded figures may have gone with it. Put it "
    + "back, or make an empty folder there to go on without them\n",
}

test "init doesn't hide that the writers' folder has gone" {
  with_store(() => {
    record("count signup pix 5\n")
    move("s/writers", "aside")
    before = store_contents()
    expect run_command("init s") == lost_writers
    expect run_command("report s") == lost_writers
    expect store_contents() == before

    move("aside", "s/writers")
    expect signups() == 5
  })
}

test "init can't change a store's settings" {
  with_store(() => {
    expect run_command("init s {each("--max-labels 3", "--bound 1s", "--zone UTC")}")
      == CommandResult {
        exit_code: 3,
        stderr: "counters: \"s\" is already a store, with other settings\n",
      }
  })
}

test "a store keeps the zone that it was made with" {
  with_store("--zone America/Manaus", () => {
    expect run_command("init s").exit_code == 3
    expect run_command("init s --zone America/Manaus") == CommandResult {}
  })
}

test "a store in São Paulo has the same ranges as an older version's" {
  with_store("--bound 1s", () => {
    expect read_file("s/ranges") == `3ff4b469 {"bounds":[1000000]}` + "\n"
    expect run_command("init s --bound 1s --zone America/Sao_Paulo") == CommandResult {}
  })
}

test "a store whose making was interrupted can be made again" {
  scenarios.run(main.main, autostart: false, () => {
    _ = simulate(() => run_command("init s"))
    expect run_command("init s") == CommandResult {}
    record("count signup pix\n")
    expect signups() == 1
  })
}

test "of two that make a store at once with different settings, one is refused" {
  scenarios.run(main.main, autostart: false, () => {
    check_concurrent("init s --max-labels 1 --bound 1s", "init s --max-labels 2 --bound 2s")
  })
}
