// Two things that `file_trees` doesn't offer when it swaps a new folder for an old one: a flush
// ahead of its own, and the reason that it refused.
import file_details
import io
import shlex
import system
import unix { Process }

// `file_trees` writes the new files beside the folder, in one whose name has this before it.
const unfinished_prefix = ".partial-tree-of-"
const max_name_bytes = 255

// A folder with this bit in its mode gives its group to whatever is made in it.
const set_group_id = 0o2000

// A new folder would get `new_group` in place of `group`.
pub data OtherGroup { folder: Text, group: Int, new_group: Int }

pub OtherGroup is Shown {
  fn text(self) -> LogLine {
    system.unquoted_line(
      "its group, {@group}, has permissions of its own, which would be lost. Undo that with: "
        + "chgrp -R {@new_group} {shlex.quote(@folder)} (README.md says how to share the files)"
    )
  }
}

// Call this while `folder` is being saved.
pub fn flush_new_files(folder: Path) {
  name = folder.name() else panic("a save has begun, so the folder has a name")
  unfinished = concat([unfinished_prefix, name.bytes])

  // In place of a name that's too long, the library picks one that we can't know.
  if unfinished.size > max_name_bytes { return }

  file_details.folder_of(open_beside(folder, unfinished)).sync_tree()
}

// The library won't replace such a folder, since its group would be locked out, but doesn't say so.
pub fn find_other_group(folder: Path) -> OtherGroup? {
  found = try file_details.metadata(folder, follow: false)
  has_own_permissions = (found.mode >> 3) & 0o7 != found.mode & 0o7
  if found.user != Process.user() or not has_own_permissions { return none }

  parent = file_details.metadata_of(open_parent(folder))
  new_group = if parent.mode & set_group_id != 0 { parent.group } else { Process.group() }
  if found.group == new_group { return none }

  OtherGroup { folder: folder.display(), group: found.group, new_group }
}

// The result reaches only the folder itself, and the unfinished one that a save puts beside it.
fn open_parent(folder: Path) -> system.OpenFile {
  match FileInfo.open_parent(folder, :manage) {
    :ok(handle) => handle
    :failed(reason) => fail io.error(folder, reason)
  }
}

fn open_beside(folder: Path, name: [u8]) -> io.File {
  // It creates and changes nothing.
  claim never uses files except [FileInfo.open_parent, Disk.open]
  claim before Disk.open(_, mode, _) { mode is :manage }

  parent = open_parent(folder)
  match Disk.open(parent.entry(name), :manage, :private) {
    :ok(handle) => io.File.of(handle, system.decode_file_name(name))
    :failed(reason) => fail io.error(folder, reason)
  }
}
