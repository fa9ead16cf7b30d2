// Writes all of a run's files together. A new schedule beside old flows could ring a closed office,
// so the folder is replaced as a whole.
import error
import file_details
import file_trees
import io
import shlex
import system
import unix { Process }
import ./calendar { Calendar }
import ./catalog { Catalog }
import ./chart
import ./flow_files
import ./phone_line { PhoneLine }
import ./voice_script

const fixed_names = [flow_files.schedule_name, voice_script.file_name, chart.file_name]

// A folder with this bit in its mode gives its group to whatever is made in it.
const set_group_id = 0o2000

pub data File { name: Text, contents: Text }

pub data ForeignEntry { name: Text }

pub ForeignEntry is Shown {
  fn text(self) -> LogLine { "it holds {@name}, which would be lost" }
}

// A new folder would get `new_group` in place of `group`.
pub data OtherGroup { folder: Text, group: Int, new_group: Int }

pub OtherGroup is Shown {
  fn text(self) -> LogLine {
    system.unquoted_line(
      "its group, {@group}, has permissions of its own, which would be lost. Undo that with: "
        + "chgrp -R {@new_group} {shlex.quote(@folder)} (README.md says how to share the files)"
    )
  }
}

pub fn files(catalog: Catalog, calendar: Calendar, line: PhoneLine) -> List<File> {
  var all: List<File> = [
    File { name: flow_files.schedule_name, contents: flow_files.schedule_json(line) },
    File { name: voice_script.file_name, contents: voice_script.text(line.flows) },
    File { name: chart.file_name, contents: chart.html(catalog, calendar, line).into_text() },
  ]
  for period, flow in line.flows {
    all.push(File { name: flow_files.flow_name(period), contents: flow_files.flow_json(flow) })
  }

  all
}

pub fn save(folder: Path, new_files: [File]) {
  if find_foreign_entry(folder) is some(name) { fail ForeignEntry { name } }

  options = system.TreeOptions {
    max_total_bytes: Size.largest(),
    mode: 0o666,
    replace_target: true,
  }

  file_trees.save_tree_with(folder, options, tree => {
    tree.add_folder(flow_files.folder_name)
    for file in new_files { tree.add_file(file.name, fill: add => add(file.contents)) }
  }) catch error.Error(e) {
    if e.code == "denied" and find_other_group(folder) is some(other) { fail other }
    fail e
  }
}

// The library won't replace such a folder, since its group would be locked out, but doesn't say so.
fn find_other_group(folder: Path) -> OtherGroup? {
  found = try file_details.metadata(folder, follow: false)
  has_own_permissions = (found.mode >> 3) & 0o7 != found.mode & 0o7
  if found.user != Process.user() or not has_own_permissions { return none }

  parent = file_details.metadata_of(open_parent(folder))
  new_group = if parent.mode & set_group_id != 0 { parent.group } else { Process.group() }
  if found.group == new_group { return none }

  OtherGroup { folder: folder.display(), group: found.group, new_group }
}

// The result reaches only the folder itself, and the unfinished one that a save puts beside it.
fn open_parent(folder: Path) -> io.Folder {
  match FileInfo.open_parent(folder, :read) {
    :ok(handle) => file_details.folder_of(io.File.of(handle, folder.display()))
    :failed(reason) => fail io.error(folder, reason)
  }
}

// Returns something in the folder that isn't from an earlier run.
fn find_foreign_entry(folder: Path) -> Text? {
  entries = io.walk(
    folder,
    below => below == flow_files.folder_name,
  ) catch io.Error { reason: :missing, .. } {
    return none
  }

  // Someone else's folder could have a schedule.json too.
  is_earlier_run = entries.any(entry => entry.name == flow_files.flow_name(0))
  entries.first_where(entry => not (is_earlier_run and is_ours(entry)))?.name
}

fn is_ours(entry: io.WalkEntry) -> Bool {
  if entry.name == flow_files.folder_name { return entry.stat.kind == :folder }

  entry.stat.kind == :file and (fixed_names.has(entry.name) or flow_files.is_flow_name(entry.name))
}
