// Writes all of a run's files together. A new schedule beside old flows could ring a closed office,
// so the folder is replaced as a whole.
import error
import file_trees
import io
import system
import ./early_flush { flush_new_files }
import ./flow_files
import ./folder_group { find_other_group }
import ./output_files { File }

pub data ForeignEntry { name: Text }

pub ForeignEntry is Shown {
  fn text(self) -> LogLine { "it holds {@name}, which would be lost" }
}

// Writes the files in a new folder beside the old one, and then swaps the two. It's refused if the
// old one holds anything of someone else's.
pub fn save(folder: Path, new_files: [File]) {
  if find_foreign_entry(folder) is some(name) { fail ForeignEntry { name } }

  options = system.TreeOptions {
    max_total_bytes: Size.largest(),
    mode: 0o666,
    replace_target: true,
  }

  file_trees.save_tree_with(folder, options, tree => {
    claim if succeeds { flush_new_files(folder) returned _ }
    claim if succeeds {
      after flush_new_files returned _ { find_foreign_entry(folder) returned none }
    }

    tree.add_folder(flow_files.folder_name)
    for file in new_files { tree.add_file(file.name, fill: add => add(file.contents)) }

    // A file may have arrived meanwhile. The library would flush the new ones after this search,
    // which can take as long as writing them, so that's done first.
    flush_new_files(folder)
    if find_foreign_entry(folder) is some(name) { fail ForeignEntry { name } }
  }) catch error.Error(e) {
    if e.code == "denied" and find_other_group(folder) is some(other) { fail other }
    fail e
  }
}

// Returns something in the folder that isn't from an earlier run.
fn find_foreign_entry(folder: Path) -> Text? {
  entries = io.walk(
    folder,
    below => below == flow_files.folder_name,
  ) catch io.Error { reason: :missing, .. } {
    return none
  }

  // Someone else's folder could have a schedule.json too.
  is_earlier_run = entries.any(entry => entry.name == flow_files.flow_name(0))
  entries.first_where(entry => not (is_earlier_run and is_ours(entry)))?.name
}

fn is_ours(entry: io.WalkEntry) -> Bool {
  if entry.name == flow_files.folder_name { return entry.stat.kind == :folder }

  entry.stat.kind == :file and output_files.is_our_name(entry.name)
}
