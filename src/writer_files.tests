// Checks that a store can be shared, whatever umask each of its users has.
import file_details
import server/scenarios { CommandResult, main_host, run_command }
import ./main
import ./scenes { record, writers_files }

with scenarios

// The commands that start from now on have this umask.
fn set_umask(umask: Int) {
  main_host().edit_disk(disk => { disk.default_umask = umask })
}

fn with_store_made_under(umask: Int, scene: fn()) {
  scenarios.run(main.main, autostart: false, () => {
    set_umask(umask)
    expect run_command("init s") == CommandResult {}
    scene()
  })
}

fn mode_of(path: Path) -> Int {
  found = main_host().run_function(() => file_details.metadata(path, follow: false))
  found?.mode else panic("expected a file")
}

test "a script with umask 077 leaves a file that the store's group can read" {
  with_store_made_under(0o002, () => {
    set_umask(0o077)
    record("count signup pix 2\n")
    expect mode_of("s/writers/{writers_files()[0]}") == 0o664
  })
}
