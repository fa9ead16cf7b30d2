// Explains one refusal to save. `file_trees` won't replace a folder whose group would be locked out
// of the new one, but only says that access is denied.
import file_details
import shlex
import system
import unix { Process }
import ./parent_folder { open_parent }

// A folder with this bit in its mode gives its group to whatever is made in it.
const set_group_id = 0o2000

// A new folder would get `new_group` in place of `group`.
pub data OtherGroup { folder: Text, group: Int, new_group: Int }

pub OtherGroup is Shown {
  fn text(self) -> LogLine {
    system.unquoted_line(
      "its group, {@group}, has permissions of its own, which would be lost. Undo that with: "
        + "chgrp -R {@new_group} {shlex.quote(@folder)} (README.md says how to share the files)"
    )
  }
}

// Returns none if the folder's group isn't what stands in the way.
pub fn find_other_group(folder: Path) -> OtherGroup? {
  found = try file_details.metadata(folder, follow: false)
  has_own_permissions = (found.mode >> 3) & 0o7 != found.mode & 0o7
  if found.user != Process.user() or not has_own_permissions { return none }

  parent = file_details.metadata_of(open_parent(folder))
  new_group = if parent.mode & set_group_id != 0 { parent.group } else { Process.group() }
  if found.group == new_group { return none }

  OtherGroup { folder: folder.display(), group: found.group, new_group }
}
