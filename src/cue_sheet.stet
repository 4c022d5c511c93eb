// A show's cues as CSV, with a row for each lamp in each cue. A column whose heading is a number is
// a channel. The others, such as a fade time, are labels, and are kept as they are.
import csv

pub data Sheet { label_headings: List<Text>, channel_count: Size, rows: List<Row> }
pub data Row { line: Int, cue: Text, lamp: Text, labels: List<Text>, frame: List<u8> }
pub data InvalidSheet { reason: Text }

pub fn read(text: Str, channel_count: Size) -> Sheet {
  claim if succeeds {
    every row in result.rows { row.frame.size == channel_count }
  }

  {
    var reader = csv.named_reader(text, ',')
    columns = Columns.of(reader.names, channel_count)
    var rows = List<Row>()
    while reader.next() { rows.push(columns.read_row(reader.row, reader.line)) }
    Sheet { label_headings: columns.labels.map(at => reader.names[at]), channel_count, rows }
  } catch csv.ParseError(e) {
    fail InvalidSheet { reason: "{e}" }
  }
}

// Where each thing is in a row.
type Columns { cue: Int, lamp: Int, labels: List<Int>, channels: List<Int> }

fn Columns.of(headings: [Text], channel_count: Size) -> Columns {
  cue = find_column(headings, "cue")
  lamp = find_column(headings, "lamp")
  channels = channel_headings(channel_count).map(heading => find_column(headings, heading))

  var labels = List<Int>()
  for at, heading in headings {
    if channels.has(at) { continue }
    if heading.trim().to_int() is some(number) {
      fail InvalidSheet {
        reason: "there's a column {number}, but the original lamp's channels are 1 to {channel_count}",
      }
    }

    labels.push(at)
  }

  Columns { cue, lamp, labels, channels }
}

fn channel_headings(count: Size) -> List<Text> { List.filled_by(count, channel => "{channel + 1}") }

fn find_column(headings: [Text], name: Str) -> Int {
  found = headings.map(heading => heading.trim().equals_no_case_ascii(name))
  if found.find(true) is some(at) and not found[at + 1..].has(true) { return at }
  fail InvalidSheet { reason: "there has to be one column headed {name}" }
}

fn Columns.read_row(self, cells: [Text], line: Int) -> Row {
  cue = cells[@cue].trim()
  lamp = cells[@lamp].trim()
  if cue.is_empty() or lamp.is_empty() {
    fail InvalidSheet { reason: "line {line}: a row needs its cue and its lamp" }
  }

  var frame = List<u8>()
  for channel, at in @channels {
    value = read_byte(cells[at]) else fail InvalidSheet {
      reason: "line {line}: channel {channel + 1} has to be a whole number from 0 to 255",
    }

    frame.push(value)
  }

  Row { line, cue, lamp, labels: @labels.map(at => cells[at]), frame }
}

fn read_byte(cell: Str) -> u8? { u8.of(try cell.trim().parse_digits(10)) }

pub fn Sheet.text(self) -> Text {
  var writer = csv.Writer.for_programs(',', line_ending: :lf)
  writer.write_row(@label_headings + channel_headings(@channel_count))
  for row in @rows {
    writer.write_row(row.labels + row.frame.map(value => "{value}"))
  }

  writer.take_text()
}
