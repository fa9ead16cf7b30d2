// Reads a CSV file that staff keep in a spreadsheet. Its columns are found by their headings.
import csv
import unicode

pub type Sheet { reader: csv.Reader, headings: List<Text> }

pub data BadRow { reason: Text }

pub data MissingColumns { reason: Text }

// Any heading that isn't one of `columns` is ignored. `csv.named_reader` won't do, since it refuses
// a repeated heading even there.
pub fn Sheet.new(text: Str, columns: [Text]) -> Sheet {
  var reader = csv.reader(text, csv.guess_separator(text))
  _ = reader.next()  // An empty file leaves the row empty, so that every column is missing.
  headings = reader.row.map(heading => heading.trim().lower_ascii())
  missing = columns.filter(column => not headings.has(column))
  if not missing.is_empty() {
    fail MissingColumns { reason: "the heading row lacks: {missing.join(", ")}" }
  }

  if columns.any(column => headings.count(heading => heading == column) > 1) {
    fail csv.ParseError { line: reader.line, kind: :duplicate_column }
  }

  Sheet { reader, headings }
}

// Moves on to the next row, past any blank ones. Returns false if there's none.
pub fn Sheet.next(edit self) -> Bool {
  while @reader.next() {
    if @reader.row.size != @headings.size or @reader.row.any(text => not text.is_blank()) {
      return true
    }
  }

  false
}

// The line on which the row starts.
pub fn Sheet.line(self) -> Int { @reader.line }

// Returns a cell of the row as one line, with single spaces between its words.
pub fn Sheet.cell(self, column: Str) -> Text {
  if @reader.row.size != @headings.size {
    fail BadRow { reason: "{csv.ErrorKind.wrong_cell_count.message()}" }
  }

  text = @reader.row[@headings.find(column) else panic("the headings were checked")]
  if text.char_list().any(char => char.is_unsafe_to_print() and not char.is_space()) {
    fail BadRow { reason: "{column}: has a control character" }
  }

  unicode.words(text).join(" ")
}
