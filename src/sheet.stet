// Reads the CSV files that the board starts from, and says where one is wrong.
import csv

pub data Mistake { file: Text, line: Int? = none, message: Text }

pub Mistake is Shown {
  fn text(self) -> Text {
    if @line is some(line) { "{@file}, line {line}: {@message}" } else { "{@file}: {@message}" }
  }
}

// What's wrong with one row. `each_row` adds the file and the line.
pub data BadRow { message: Text }

pub fn describe(error: csv.RecordError) -> Text { "{error.column}: {error.message}" }

// The file may lack the `optional` columns.
pub fn each_row<Row: csv.Csv + Owned>(
  file: Str,
  text: Str,
  optional: [Str] = [],
  handle: fn(Row) fails BadRow,
) {
  options = csv.RecordOptions { allow_missing: optional, trim_cells: true }
  {
    var reader = csv.named_reader(text, ',')
    for column in csv.column_names<Row>() {
      if not optional.has(column) and not reader.names.any(name => name.trim() == column) {
        fail Mistake { file, line: 1, message: "there's no column called {column}" }
      }
    }

    while reader.next() {
      handle(reader.decode<Row>(options)) catch BadRow(bad) {
        fail Mistake { file, line: reader.line, message: bad.message }
      }
    }
  } catch e {
    fail match e {
      csv.ParseError(error) => Mistake { file, line: error.line, message: "{error.kind.message()}" }
      csv.RecordError(error) => Mistake { file, line: error.line, message: describe(error) }
      Mistake(mistake) => mistake
    }
  }
}
