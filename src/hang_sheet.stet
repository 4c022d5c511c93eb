// The hang file: a CSV with a row for each lamp. Unknown columns are refused, since a misspelled
// one would otherwise leave every lamp uncorrected.
import csv
import ./mount { Mount, Offset, Reach }
import ./range { Number }

// Each lamp's mount, by its name in the cues.
pub data Hang { mounts: Map<Text, Mount> }
pub data InvalidHang { reason: Text }

pub fn Hang.mount_of(self, lamp: Str) -> Mount {
  @mounts.get(lamp) else fail InvalidHang { reason: "lamp {lamp} is in the show, but has no row" }
}

table Column  | heading: Str {
  lamp        | "lamp"
  pan_offset  | "pan offset"
  tilt_offset | "tilt offset"
  pan_invert  | "pan invert"
  tilt_invert | "tilt invert"
  reach       | "reach"
}

pub fn read(text: Str) -> Hang {
  {
    // `named_reader` would refuse a repeated column without naming it.
    var reader = csv.reader(text, ','), mounts = Map<Text, Mount>()
    columns = read_columns(if reader.next() { reader.row } else { [] })
    lamp_at = columns.find(:lamp)
      else fail InvalidHang { reason: "there has to be a column headed lamp" }
    while reader.next() {
      lamp = reader.row.get(lamp_at)?.trim() else ""
      if lamp.is_empty() {
        fail InvalidHang { reason: "line {reader.line}: a row needs its lamp" }
      }

      place = "line {reader.line}: lamp {lamp}"
      if mounts.has(lamp) { fail InvalidHang { reason: "{place}: it already has a row" } }
      mounts[lamp] = read_mount(columns, reader.row) catch e {
        fail InvalidHang { reason: "{place}: {e.reason}" }
      }
    }

    Hang { mounts }
  } catch csv.ParseError(e) {
    fail InvalidHang { reason: "{e}" }
  }
}

fn read_columns(headings: [Text]) -> List<Column> {
  var columns = List<Column>()
  for cell in headings {
    heading = cell.trim()
    column = Column.all.first_where(known => heading.equals_no_case_ascii(known.heading))
      else fail InvalidHang { reason: "there's an unknown column, \"{heading}\"" }
    if columns.has(column) {
      fail InvalidHang { reason: "there's more than one column headed {column.heading}" }
    }

    columns.push(column)
  }

  columns
}

fn read_mount(columns: [Column], cells: [Text]) -> Mount {
  if cells.size != columns.size {
    fail InvalidHang { reason: "it needs one cell for each column" }
  }

  var mount = Mount {}
  for at, column in columns {
    cell = cells[at].trim()
    if cell.is_empty() { continue }
    match column {
      :lamp => {}
      :pan_offset => mount.pan.offset = read_offset(column, cell)
      :tilt_offset => mount.tilt.offset = read_offset(column, cell)
      :pan_invert => mount.pan.is_inverted = read_invert(column, cell)
      :tilt_invert => mount.tilt.is_inverted = read_invert(column, cell)
      :reach => mount.reach = read_reach(cell)
    }
  }

  mount
}

fn read_offset(column: Column, cell: Str) -> Offset {
  if Number.read(cell) is some(degrees) and Offset.of(degrees) is some(offset) { return offset }
  fail bad_value(column, "a number from -360 to 360, with at most six places")
}

fn read_invert(column: Column, cell: Str) -> Bool {
  match cell.lower_ascii() {
    "yes" => true
    "no" => false
    else => fail bad_value(column, "yes or no")
  }
}

fn read_reach(cell: Str) -> Reach {
  Reach.from_name(cell.lower_ascii()) else fail bad_value(:reach, "stop, turn or flip")
}

fn bad_value(column: Column, expected: Str) -> InvalidHang {
  InvalidHang { reason: "{column.heading} has to be {expected}" }
}
