// Translates between generated lamps, with any mix of ranges on any control, and judges the new
// bytes with a plain model. The model calls none of the program's decoding.
//
// The other generated tests draw their lamps from model_lamps.tests. This second generator and
// model are kept for what those can't do:
// - The lamps are the test's parameters, so a failure shrinks to a few controls. A seed can't.
// - There are only sixteen kinds of range, so the two lamps often have the very same one.
// - It builds each Profile directly and judges the notes as values, with no XML or wording between.
import ./blackout { CannotGoDark }
import ./checklist { Checklist }
import ./notes { Note }
import ./profile { Control, Profile }
import ./range { Amount, Filter, Meaning, Range }
import ./translation { translate }

table Kind    | start: Int | end: Int {
  open        | 0          | 0
  closed      | 0          | 0
  dimmer      | 0          | 100
  weak_dimmer | 80         | 10
  wide_pan    | -270       | 270
  narrow_pan  | 90         | -90
  red         | 0          | 100
  green       | 100        | 0
  blue        | 0          | 100
  amber       | 0          | 0
  navy        | 0          | 0
  gobo        | 100        | 100
  frost       | 0          | 100
  slow_strobe | 1          | 5
  fast_strobe | 20         | 4
  reset       | 0          | 0
}

table meaning_of(kind: Kind) -> Meaning {
  :open                        => :clear
  :closed                      => :closed
  :dimmer or :weak_dimmer      => :brightness
  :wide_pan or :narrow_pan     => :angle("pan")
  :red                         => :primary(:red)
  :green                       => :primary(:green)
  :blue                        => :primary(:blue)
  :amber                       => :color(Filter { name: "amber", red: 255, green: 176, blue: 0 })
  :navy                        => :color(Filter { name: "navy", red: 0, green: 0, blue: 128 })
  :gobo                        => :effect("gobo")
  :frost                       => :effect("frost")
  :slow_strobe or :fast_strobe => :strobe
  :reset                       => :reset
}

// A control is split into four equal ranges. The last is never a hazard, as a profile requires.
type SafeKind = Kind where it is not :slow_strobe | :fast_strobe | :reset
data Layout { kinds: [Kind; 3], last: SafeKind, is_fine: Bool }
type Layouts = List<Layout> where 1 <= it.size <= 6

fn Layout.kind(self, quarter: Int) -> Kind { @kinds.get(quarter) else @last }

fn Layout.width(self) -> Int {
  if @is_fine { 16384 } else { 64 }
}

// A profile can't have a primary on two controls, so it stays on the first that has it.
fn with_one_cell(layouts: [Layout]) -> List<Layout> {
  var cell = List<Layout>()
  for layout in layouts {
    taken = [Kind.red, :green, :blue].filter(primary => has_kind(cell, primary))
    var own = layout
    for edit kind in own.kinds {
      if taken.has(kind) { kind = :open }
    }

    if taken.has(own.last) { own.last = :open }
    cell.push(own)
  }

  cell
}

fn profile_of(layouts: [Layout]) -> Profile {
  var controls = List<Control>(), channel = 0
  for layout in layouts {
    ranges = List.filled_by(4, quarter => Range {
      first: u16(quarter * layout.width()),
      last: u16((quarter + 1) * layout.width() - 1),
      meaning: meaning_of(layout.kind(quarter)),
      start: Amount.units(layout.kind(quarter).start * 1_000_000),
      end: Amount.units(layout.kind(quarter).end * 1_000_000),
    })

    fine: Int? = if layout.is_fine { channel + 1 } else { none }
    controls.push(Control { name: "c", coarse: channel, fine, ranges })
    channel += if layout.is_fine { 2 } else { 1 }
  }

  Profile.new("Lamp", channel, controls)
}

data Stage {
  light: [F64; 3] = [1.0, 1.0, 1.0],
  pans: List<F64> = [],
  strobes: List<F64> = [],
  has_gobo: Bool = false,
  resets: Bool = false,
}

fn Stage.level(self) -> F64 { max(@light[0], max(@light[1], @light[2])) }

fn Stage.pass(edit self, red: F64, green: F64, blue: F64) {
  @light = [@light[0] * red, @light[1] * green, @light[2] * blue]
}

fn stage_of(layouts: [Layout], frame: [u8]) -> Stage {
  var stage = Stage {}, channel = 0
  for layout in layouts {
    value = if layout.is_fine {
      Int(frame[channel]) * 256 + frame[channel + 1]
    } else {
      Int(frame[channel])
    }

    channel += if layout.is_fine { 2 } else { 1 }
    kind = layout.kind(value / layout.width())
    along = F64(value % layout.width()) / F64(layout.width() - 1)
    amount = F64(kind.start) + F64(kind.end - kind.start) * along
    share = amount / 100.0
    match kind {
      :open | :frost => {}
      :closed => stage.pass(0.0, 0.0, 0.0)
      :dimmer | :weak_dimmer => stage.pass(share, share, share)
      :wide_pan | :narrow_pan => stage.pans.push(amount)
      :red => stage.pass(share, 1.0, 1.0)
      :green => stage.pass(1.0, share, 1.0)
      :blue => stage.pass(1.0, 1.0, share)
      :amber => stage.pass(1.0, 176.0 / 255.0, 0.0)
      :navy => stage.pass(0.0, 0.0, 128.0 / 255.0)
      :gobo => stage.has_gobo = true
      :slow_strobe | :fast_strobe => stage.strobes.push(amount)
      :reset => {
        stage.resets = true
        if [Kind.closed, :dimmer, :weak_dimmer].any(own => has_kind([layout], own)) {
          stage.pass(0.0, 0.0, 0.0)
        }
      }
    }
  }

  stage
}

fn has_kind(layouts: [Layout], kind: Kind) -> Bool {
  layouts.any(layout => layout.kinds.has(kind) or layout.last == kind)
}

// The model's floats and the program's six places differ by less than this.
const slack = 0.0001

test "the new bytes keep the rules, and every difference is noted" (
  from_cells: Layouts,
  to_cells: Layouts,
  bytes: [u8; 12],
) {
  (from, to) = (with_one_cell(from_cells), with_one_cell(to_cells))
  (original, substitute) = (profile_of(from), profile_of(to))
  frame = bytes[..original.channel_count]
  before = stage_of(from, frame)
  translation = translate(original, substitute, frame) catch CannotGoDark(_) {
    expect before.level() == 0.0 and not has_kind(to, :closed) and not has_kind(to, :dimmer)
    return
  }

  after = stage_of(to, translation.frame)
  notes = translation.notes
  expect not after.resets
  for rate in after.strobes {
    expect before.strobes.any(asked => (rate - asked).abs() <= asked * 0.05 + slack)
  }

  reach = if has_kind(to, :wide_pan) {
    270.0
  } else if has_kind(to, :narrow_pan) {
    90.0
  } else {
    -1.0
  }

  expect notes.count(note => note is :out_of_reach(_))
    == before.pans.count(pan => pan.abs() > reach)

  var checklist = Checklist.new(is_brief: false)
  checklist.add_row("7", "a", translation)
  expect checklist.text(original, substitute).lines().count(line => line == "Cue 7")
    == min(notes.size, 1)

  if before.level() == 0.0 {
    expect after.level() == 0.0 and after.strobes.is_empty()
    return
  }

  expect notes.has(:brightness) or (after.level() - before.level()).abs() <= 0.01 + slack
  if after.level() == 0.0 { expect notes.has(:brightness) }
  if after.level() > 0.0 and not notes.has(:color) {
    for i in 0..3 {
      expect (after.light[i] / after.level() - before.light[i] / before.level()).abs()
        <= 0.05 + slack
    }
  }

  expect is_missed(notes, :effect("gobo")) == (before.has_gobo and not after.has_gobo)
  expect is_missed(notes, :angle("pan")) or before.pans.all(pan => {
    pan.abs() > reach or after.pans.any(own => (own - pan).abs() <= 0.5 + slack)
  })
}

fn is_missed(notes: [Note], meaning: Meaning) -> Bool {
  notes.any(note => note is :missed(reading) and reading.meaning == meaning)
}
