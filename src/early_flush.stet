// Flushes a save's new files to disk while the save can still be called off. `file_trees` only
// flushes them after that, just before it swaps them in.
import file_details
import ./parent_folder { open_beside }

// `file_trees` writes the new files beside the folder, in one whose name has this before it.
const unfinished_prefix = ".partial-tree-of-"
const max_name_bytes = 255

// Call this while `folder` is being saved.
pub fn flush_new_files(folder: Path) {
  name = folder.name() else panic("a save has begun, so the folder has a name")
  unfinished = concat([unfinished_prefix, name.bytes])

  // In place of a name that's too long, the library picks one that we can't know.
  if unfinished.size > max_name_bytes { return }

  file_details.folder_of(open_beside(folder, unfinished)).sync_tree()
}
