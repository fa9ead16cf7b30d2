// The files that a run writes: their names within the output folder, and their contents.
import ./calendar { Calendar }
import ./catalog { Catalog }
import ./chart
import ./flow_files
import ./phone_line { PhoneLine }
import ./voice_script

const fixed_names = [flow_files.schedule_name, voice_script.file_name, chart.file_name]

pub data File { name: Text, contents: Text }

pub fn of(catalog: Catalog, calendar: Calendar, line: PhoneLine) -> List<File> {
  var all: List<File> = [
    File { name: flow_files.schedule_name, contents: flow_files.schedule_json(line) },
    File { name: voice_script.file_name, contents: voice_script.text(line.flows) },
    File { name: chart.file_name, contents: chart.html(catalog, calendar, line).into_text() },
  ]
  for position, flow in line.flows {
    all.push(File { name: flow_files.flow_name(position), contents: flow_files.flow_json(flow) })
  }

  all
}

// Whether some run could write a file with that name.
pub fn is_our_name(name: Str) -> Bool { fixed_names.has(name) or flow_files.is_flow_name(name) }
