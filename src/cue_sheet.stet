// A show's cues as CSV, with a row for each lamp in each cue. A column whose heading is a number is
// a channel. The others, such as a fade time, are labels, and are kept as they are.
import csv

pub data Sheet { label_headings: List<Text>, channel_count: Size, rows: List<Row> }
pub data Row { line: Int, cue: Text, lamp: Text, labels: List<Text>, frame: List<u8> }
pub data InvalidSheet { reason: Text }

pub fn read(text: Str, channel_count: Size) -> Sheet {
  claim if succeeds { result.channel_count == channel_count and result.is_even() }
  claim if succeeds { is_read_from(result, text) }

  // A row of headings never becomes a cue.
  claim if succeeds {
    every i in 1..cells_in(text).size { not names_every_column(cells_in(text)[i], channel_count) }
  }

  // So no old channel's column is carried along beside the new ones.
  claim if succeeds {
    every heading in result.label_headings { heading.trim().to_int() is none }
  }

  var reader = csv.named_reader(text, ',') catch e { fail InvalidSheet { reason: "{e}" } }
  columns = Columns.of(reader.names, channel_count)
  var rows = List<Row>()
  spec table = cells_in(text)
  while next_row(edit reader, text, channel_count) {
    invariant table.size > rows.size and table[0] == reader.names.map(name => name.bytes)
    invariant csv.table_of(reader.remaining(), ',') == table[rows.size + 1..]
    invariant reader.separator_byte() == ','
      and not reader.is_exact()
      and columns.fits(reader.names, channel_count)
    invariant every i, row in rows {
      row.frame.size == channel_count
        and columns.gives(row, table[i + 1])
        and not names_every_column(table[i + 1], channel_count)
    }

    rows.push(columns.read_row(reader.row, reader.line))
  }

  Sheet { label_headings: columns.labels.map(at => reader.names[at]), channel_count, rows }
}

// Moves to the next row, or returns false at the end. It refuses a row that repeats the headings,
// whether or not that's valid CSV where it stands.
fn next_row(edit reader: csv.Reader, text: Str, channel_count: Size) -> Bool {
  has_row = reader.next() catch e {
    if starts_another_file(text, e.line, channel_count) { fail repeated_headings(e.line) }
    fail InvalidSheet { reason: "{e}" }
  }

  if has_row and is_heading_row(reader.row, channel_count) { fail repeated_headings(reader.line) }
  has_row
}

fn repeated_headings(line: Int) -> InvalidSheet {
  InvalidSheet { reason: "line {line}: this row repeats the headings" }
}

// A second file's headings aren't a valid row of the first if they have more or fewer cells, or a
// quote after their byte-order mark. So they're read again by themselves.
fn starts_another_file(text: Str, line: Size, channel_count: Size) -> Bool {
  rest = text.split('\n').list()[line - 1..].join("\n")
  var reader = csv.reader(rest, ',')
  (reader.next() catch _ { false }) and is_heading_row(reader.row, channel_count)
}

fn is_heading_row(cells: [Text], channel_count: Size) -> Bool {
  claim result == names_every_column(cells.map(cell => cell.bytes), channel_count)

  contains_word(cells, "cue")
    and contains_word(cells, "lamp")
    and channel_headings(channel_count).all(number => contains_word(cells, number))
}

// Whether a whole cell is this word, apart from case, spaces and a byte-order mark.
fn contains_word(cells: [Text], word: Str) -> Bool {
  claim result == some_cell_spells(cells.map(cell => cell.bytes), word)

  cells.any(cell => cell.trim().trim_prefix("\u{feff}").trim().equals_no_case_ascii(word))
}

type Cells = List<List<u8>>

// The cells on each line of a CSV file, as the csv library defines them.
spec fn cells_in(text: [u8]) -> List<Cells> { csv.table_of(csv.without_bom(text, true), ',') }

// There's a row for each line below the headings, in order. Its cue, its lamp and each channel come
// from the column with that heading, and every other cell is kept under its own.
spec fn is_read_from(sheet: Sheet, text: [u8]) -> Bool {
  table = cells_in(text)
  table.size == sheet.rows.size + 1 and every i, row in sheet.rows {
    (headings, cells) = (table[0], table[i + 1])
    has_cell(headings, cells, "cue", row.cue)
      and has_cell(headings, cells, "lamp", row.lamp)
      and every channel, value in row.frame {
        any at, heading in headings {
          spells(heading, signed_decimal(channel + 1))
            and cells.get(at) is some(cell)
            and cell.trim().parse_digits(10) == Int(value)
        }
      }
      and every at, heading in headings {
        (any channel in 0..sheet.channel_count { spells(heading, signed_decimal(channel + 1)) })
          or any k, label in row.labels {
            sheet.label_headings.get(k) is some(kept)
              and kept == heading
              and cells.get(at) is some(cell)
              and cell == label
          }
      }
  }
}

spec fn has_cell(headings: [List<u8>], cells: [List<u8>], name: [u8], value: [u8]) -> Bool {
  any at, heading in headings {
    spells(heading, name) and cells.get(at) is some(cell) and cell.trim() == value
  }
}

spec fn spells(cell: [u8], word: [u8]) -> Bool { cell.trim().equals_no_case_ascii(word) }

spec fn names_every_column(cells: [List<u8>], channel_count: Int) -> Bool {
  some_cell_spells(cells, "cue")
    and some_cell_spells(cells, "lamp")
    and every channel in 0..channel_count { some_cell_spells(cells, signed_decimal(channel + 1)) }
}

spec fn some_cell_spells(cells: [List<u8>], word: [u8]) -> Bool {
  any cell in cells { spells(csv.without_bom(cell.trim(), true), word) }
}

// Where each thing is in a row.
type Columns { cue: Int, lamp: Int, labels: List<Int>, channels: List<Int> }

spec fn Columns.fits(self, headings: [Text], channel_count: Int) -> Bool {
  0 <= @cue < headings.size
    and spells(headings[@cue], "cue")
    and 0 <= @lamp < headings.size
    and spells(headings[@lamp], "lamp")
    and @channels.size == channel_count
    and every channel, at in @channels {
      0 <= at < headings.size and spells(headings[at], signed_decimal(channel + 1))
    }
    and every at in @labels { 0 <= at < headings.size }
    and every at in 0..headings.size { @channels.has(at) or @labels.has(at) }
}

spec fn Columns.gives(self, row: Row, cells: [List<u8>]) -> Bool {
  cells.get(@cue) is some(cue)
    and cue.trim() == row.cue
    and cells.get(@lamp) is some(lamp)
    and lamp.trim() == row.lamp
    and row.frame.size == @channels.size
    and row.labels.size == @labels.size
    and every channel, at in @channels {
      cells.get(at) is some(cell) and cell.trim().parse_digits(10) == Int(row.frame[channel])
    }
    and every k, at in @labels { cells.get(at) is some(cell) and cell == row.labels[k] }
}

fn Columns.of(headings: [Text], channel_count: Size) -> Columns {
  claim if succeeds { result.fits(headings, channel_count) }
  claim if succeeds {
    result.labels.size > 0 and every at in result.labels { headings[at].trim().to_int() is none }
  }

  cue = find_column(headings, "cue")
  lamp = find_column(headings, "lamp")
  channels = channel_headings(channel_count).map(heading => find_column(headings, heading))

  var labels = List<Int>()
  for at, heading in headings {
    if channels.has(at) { continue }
    if heading.trim().to_int() is some(number) {
      fail InvalidSheet {
        reason: "there's a column {number}, but the original lamp's channels are 1 to {channel_count}",
      }
    }

    labels.push(at)
  }

  Columns { cue, lamp, labels, channels }
}

fn channel_headings(count: Size) -> List<Text> { List.filled_by(count, channel => "{channel + 1}") }

fn find_column(headings: [Text], name: Str) -> Int {
  claim if succeeds {
    0 <= result < headings.size and spells(headings[result], name)
  }

  found = headings.map(heading => heading.trim().equals_no_case_ascii(name))
  if found.find(true) is some(at) and not found[at + 1..].has(true) { return at }
  fail InvalidSheet { reason: "there has to be one column headed {name}" }
}

fn Columns.read_row(self, cells: [Text], line: Int) -> Row {
  claim if succeeds { @gives(result, cells.map(cell => cell.bytes)) }

  cue = cells[@cue].trim()
  lamp = cells[@lamp].trim()
  if cue.is_empty() or lamp.is_empty() {
    fail InvalidSheet { reason: "line {line}: a row needs its cue and its lamp" }
  }

  var frame = List<u8>()
  for channel, at in @channels {
    value = read_byte(cells[at]) else fail InvalidSheet {
      reason: "line {line}: channel {channel + 1} has to be a whole number from 0 to 255",
    }

    frame.push(value)
  }

  Row { line, cue, lamp, labels: @labels.map(at => cells[at]), frame }
}

fn read_byte(cell: Str) -> u8? { u8.of(try cell.trim().parse_digits(10)) }

pub fn Sheet.text(self) -> Text {
  proved require @is_even()
  claim is_written_as(self, result)

  var writer = csv.Writer.for_programs(',', line_ending: :lf)
  headings = @label_headings + channel_headings(@channel_count)
  writer.write_row(headings)
  spec var table: List<List<Text>> = [headings]
  proof csv.written_table_grows(writer.pending_text(), "", table, 0, writer)
  for at, row in @rows {
    invariant table.size == at + 1 and table[0] == headings and csv.has_valid_row_sizes(table)
    invariant every i in 0..at {
      table[i + 1].size == headings.size
        and holds_row(table[i + 1].map(cell => cell.bytes), @rows[i])
    }

    cells = row.labels + row.frame.map(value => "{value}")
    spec before = writer.pending_text()
    writer.write_row(cells)
    spec table += [cells]
    proof csv.written_table_grows(writer.pending_text(), before, table, at + 1, writer)
  }

  proof csv.written_table_reads_back(writer.pending_text(), table, ',', false)
  writer.take_text()
}

// There's at least one label, and every row has a cell for each column.
pub spec fn Sheet.is_even(self) -> Bool {
  0 < @label_headings.size and every row in @rows {
    row.labels.size == @label_headings.size and row.frame.size == @channel_count
  }
}

// A CSV reader finds the headings, and then one line for each row, in order.
pub spec fn is_written_as(sheet: Sheet, text: [u8]) -> Bool {
  table = cells_in(text)
  table.size == sheet.rows.size + 1
    and table[0].size == sheet.label_headings.size + sheet.channel_count
    and (every at, heading in sheet.label_headings { table[0][at] == heading })
    and (every channel in 0..sheet.channel_count {
      table[0][sheet.label_headings.size + channel] == signed_decimal(channel + 1)
    })
    and every i, row in sheet.rows { holds_row(table[i + 1], row) }
}

// The labels, and then each channel as a whole number.
spec fn holds_row(cells: [List<u8>], row: Row) -> Bool {
  cells.size == row.labels.size + row.frame.size
    and (every at, label in row.labels { cells[at] == label })
    and every channel, value in row.frame {
      cells[row.labels.size + channel] == signed_decimal(value)
    }
}
