// Checks that a store can be shared, whoever its users are and whatever their umasks.
import file_details
import io
import sim
import system
import unix { FileControl }
import server/scenarios { CommandResult, main_host, run_command, write_file }
import ./scenes {
  damage_warning, fold, pause_at_each_step, record, set_limit, signups, with_machine, writers_files,
}

with scenarios

// The commands that start from now on have this umask.
fn set_umask(umask: Int) {
  main_host().edit_disk(disk => { disk.default_umask = umask })
}

fn with_store_made_under(umask: Int, scene: fn()) {
  with_machine(() => {
    set_umask(umask)
    expect run_command("init s") == CommandResult {}
    scene()
  })
}

fn metadata_of(path: Path) -> unix.Metadata {
  main_host().run_function(() => file_details.metadata(path, follow: false))
    else panic("expected a file")
}

fn mode_of(path: Path) -> Int { metadata_of(path).mode }

test "a script with umask 077 leaves a file that the store's group can read" {
  with_store_made_under(0o002, () => {
    set_umask(0o077)
    record("count signup pix 2\n")
    expect mode_of("s/writers/{writers_files()[0]}") == 0o664
  })
}

// Returns the path of every file in the store, with any that a command is still making.
fn store_files() -> List<Path> {
  var paths = List<Path>()
  for name in main_host().run_function(() => io.list_names("s")) {
    if name != "writers" { paths.push("s/{name}") }
  }

  for name in writers_files() { paths.push("s/writers/{name}") }
  paths
}

data Person { user: Int, group: Int }

const root = Person { user: 0, group: 0 }
const owner = Person { user: 1000, group: 2000 }

// Shares the group of a store that the machine's first user made, and owns nothing in it.
const colleague = Person { user: 1001, group: 0 }

fn Person.may_read(self, path: Path) -> Bool {
  file = metadata_of(path)
  bit = if file.user == @user { 0o400 } else if file.group == @group { 0o040 } else { 0o004 }
  self == root or (file.mode & bit) != 0
}

// Runs a scene as this person. The fake disk enforces only an owner's permissions, so this denies
// them every other file that Linux wouldn't let them read.
fn as_person(person: Person, scene: fn()) {
  closed = store_files().filter(path => not person.may_read(path)).map(path => "{path}")
  earlier = log_in(Login { person, ignores_modes: person == root, denied: closed })
  scene()
  _ = log_in(earlier)
}

data Login { person: Person, ignores_modes: Bool, denied: List<Text> }

// The commands that start from now on have this login. Returns the one that it replaces.
fn log_in(login: Login) -> Login {
  main_host().edit_disk(disk => Login {
    person: Person {
      user: replace(edit disk.user, login.person.user),
      group: replace(edit disk.group, login.person.group),
    },
    ignores_modes: replace(edit disk.ignores_modes, login.ignores_modes),
    denied: replace(edit disk.denied, login.denied),
  })
}

type Umask = Int where 0 <= it <= 0o777
type OwnersUmask = Int where 0 <= it <= 0o077  // It leaves the store usable by whoever made it.

test "whatever the later umasks, every file of a store has the permissions that init chose" (
  of_init: OwnersUmask,
  of_writer: Umask,
  of_fold: Umask,
  of_limit: Umask,
) {
  with_store_made_under(of_init, () => {
    set_umask(of_writer)
    record("count signup pix\n")
    set_umask(of_fold)
    fold()
    set_umask(of_writer)
    record("count signup card 2\n")
    set_umask(of_limit)
    set_limit(5)

    expect store_files().map(mode_of) == List.filled(4, 0o666 & ~of_init)
    expect signups() == 3
  })
}

test "a writer takes the permissions that the ranges have as it starts" {
  with_store_made_under(0o002, () => {
    // The last is what `chmod -R g+s` leaves.
    (given, expected) = each((0o640, 0o640), (0o444, 0o444), (0o777, 0o777), (0o2664, 0o664))
    main_host().run_function(() => file_details.chmod("s/ranges", given))
    set_umask(each(0o000, 0o077))
    record("count signup pix\n")
    expect mode_of("s/writers/{writers_files()[0]}") == expected
  })
}

test "a writer that's paused or killed at any step shuts nobody out, and lets nobody else in" {
  with_store_made_under(0o007, () => {
    record("count signup pix\n")
    set_umask(each(0o000, 0o077))
    is_killed = each(false, true)
    (writer, _) = pause_at_each_step(
      () => run_command("record s", input: "count signup card 2\n"),
      caller => {
        if is_killed { sim.kill(caller) }
        expect store_files().all(path => (mode_of(path) & ~0o660) == 0)
        as_person(colleague, () => {
          seen = signups()
          fold()
          expect seen is 1 | 3 and signups() == seen
        })
      },
    )

    as_person(colleague, () => record("count login pix\n"))
    if not is_killed { expect writer == CommandResult {} and signups() == 3 }
  })
}

test "a writer that loses power or meets a bad disk shuts nobody out" {
  with_store_made_under(0o002, () => {
    record("count signup pix\n")
    set_umask(0o077)
    _ = simulate(() => run_command("record s", input: "count signup card 2\n"))
    as_person(colleague, () => {
      // A batch that was cut short is warned of, with exit code 1.
      warnings = writers_files().map(name => damage_warning("s/writers/{name}"))
      for result in [run_command("report s"), run_command("fold s")] {
        expect result == CommandResult { stdout: result.stdout }
          or (result.exit_code == 1 and warnings.any(text => result.stderr.contains(text)))
      }
    })
  })
}

test "a writer's file that can't be read is never passed over" {
  with_store_made_under(0o002, () => {
    record("count signup pix 2\n")
    path: Path = "s/writers/{writers_files()[0]}"
    main_host().run_function(() => file_details.chmod(path, 0o600))
    as_person(colleague, () => {
      expect run_command(each("report s", "fold s"))
        == CommandResult { exit_code: 3, stderr: "counters: \"{path}\": access is denied\n" }
    })

    expect signups() == 2
  })
}

// Leaves a store that `owner` made. The scene starts as root.
fn with_owners_store(umask: Int, scene: fn()) {
  with_store_made_under(umask, () => {
    for path in store_files() + ["s", "s/writers"] {
      main_host().run_function(() => file_details.chown(path, owner.user, owner.group))
    }

    as_person(root, scene)
  })
}

test "a line that root records doesn't stop the owner's reports or folds" {
  with_owners_store(0o027, () => {
    record("count signup pix 2\n")
    as_person(owner, () => {
      expect run_command("report s").stderr == "" and signups() == 2
      fold()
      expect signups() == 2 and writers_files().is_empty()
    })
  })
}

fn owner_of(path: Path) -> Person {
  file = metadata_of(path)
  Person { user: file.user, group: file.group }
}

// The owner can report and fold, and sees one of these counts both before the fold and after it.
fn check_owner_can_work(counts: [Int]) {
  as_person(owner, () => {
    seen = signups()
    fold()
    expect counts.has(seen) and signups() == seen
  })
}

test "whatever root runs, and wherever it's killed, the owner can still report, fold and record" {
  with_owners_store(0o077, () => {
    as_person(owner, () => record("count signup pix\n"))
    set_umask(0o077)
    command = each("record s", "fold s", "limit s 5", "init s")
    _ = pause_at_each_step(
      () => run_command(command, input: "count signup card 2\n"),
      caller => sim.kill(caller),
    )

    // Only a writer adds to the count, and it may have been killed before it did.
    counts: List<Int> = if command == "record s" { [1, 3] } else { [1] }
    check_owner_can_work(counts)
    as_person(owner, () => record("count login pix\n"))
  })
}

test "root's writer doesn't hold up the owner's reports or folds at any of its steps" {
  with_owners_store(each(0o027, 0o022), () => {
    (writer, _) = pause_at_each_step(
      () => run_command("record s", input: "count signup card 2\n"),
      _ => check_owner_can_work([0, 2]),
    )
    expect writer == CommandResult {}
    check_owner_can_work([2])
  })
}

test "root's writer leaves only files that are the owner's, even after a power cut or a bad disk" {
  with_owners_store(0o027, () => {
    _ = simulate(() => run_command("record s", input: "count signup card 2\n"))
    for name in writers_files().filter(name => name.ends_with(".log")) {
      expect owner_of("s/writers/{name}") == owner
    }
  })
}

// In a sticky folder, only its owner may remove a file.
test "a draft that a fold may not remove doesn't fail it" {
  with_owners_store(0o002, () => {
    write_file("s/writers/ef90bf5f-2779-4ea5-b1de-599a83c39bc3.new", "")
    FileControl.remove_in.answer_next(:failed(:denied))
    fold()
    expect writers_files().size == 1
  })
}

test "a writer gives its file the owner and the group of the ranges, each if it may" {
  with_owners_store(0o000, () => {
    // New files get another group, as they do from a member whose own group isn't the store's.
    main_host().run_function(() => {
      file_details.chown("s/writers", none, 3000)
      file_details.chmod("s/writers", 0o2777)
    })

    (writer, expected) = each(
      (root, owner),
      (Person { user: 1001, group: 2000 }, Person { user: 1001, group: 2000 }),
      (Person { user: 1000, group: 4000 }, Person { user: 1000, group: 3000 }),
      (Person { user: 1001, group: 4000 }, Person { user: 1001, group: 3000 }),
    )
    as_person(writer, () => record("count signup pix 2\n"))
    path: Path = "s/writers/{writers_files()[0]}"
    expect owner_of(path) == expected and mode_of(path) == 0o666 and signups() == 2
  })
}

test "a writer records if Linux refuses its file an owner or a group, but not if the disk fails" {
  with_owners_store(0o022, () => {
    record("count signup pix\n")
    fold()
    reason: system.FsError = each(:denied, :invalid, :unsupported, :other)
    FileControl.chown_in.answer_next(:failed(reason))
    result = run_command("record s", input: "count signup pix 2\n")
    if reason is :other {
      expect result.exit_code == 3 and signups() == 1
    } else {
      expect result == CommandResult {} and signups() == 3
      expect owner_of("s/writers/{writers_files()[0]}") == Person { ..owner, group: root.group }
    }
  })
}
