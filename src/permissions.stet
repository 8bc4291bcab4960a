// Who may use a store. `init` settles that when it makes the file `ranges`, which is never saved
// again, and each writer's file follows that one.
import file_details
import io
import ./store { Store, ranges_name }

// Whose a file is, and the bits of its mode that say who may read, write and run it.
pub data Permissions { user: Id, group: Id, mode: Mode }
pub type Id = Int where 0 <= it < 0xffff_ffff
pub type Mode = Int where 0 <= it <= 0o777

pub fn Permissions.of_store(opened: Store) -> Permissions {
  found = file_details.metadata_of(opened.folder.open(ranges_name))
  Permissions { user: found.user, group: found.group, mode: found.mode & 0o777 }
}

pub fn Permissions.give_to(self, file: io.File) {
  claim before file_details.set_metadata(_, _, mode, _, _, _, _) { mode is none or mode == @mode }

  // The owner and the group are asked for apart, so that a refusal of one doesn't lose the other.
  claim if succeeds {
    file_details.set_metadata(_, _, @mode, _, _, _, _) returned _
      and last file_details.metadata_of returned made
      and (made.group == @group or file_details.set_metadata(_, _, none, _, _, none, @group) called)
      and (made.user == @user or file_details.set_metadata(_, _, none, _, _, @user, none) called)
  }

  found = file_details.metadata_of(file)
  if found.group != @group { give_if_allowed(file, user: none, group: @group) }

  file_details.set_metadata(file, mode: @mode)

  // This comes last, since a writer may not be allowed to change a file that it has given away.
  if found.user != @user { give_if_allowed(file, user: @user, group: none) }
}

// Only root may give a file to another user, or to a group that it isn't in. Even root may not if
// its container has no such id, which is `invalid`, or if the disk has no owners.
fn give_if_allowed(file: io.File, user: Id?, group: Id?) {
  file_details.set_metadata(file, user: user, group: group) catch e {
    if e.reason is not :denied | :invalid | :unsupported { fail e }
  }
}
