# Relight

Translates a show's lighting cues from one fixture model to another, and lists what the substitute
can't reproduce. It decodes each cue into brightness, angles, color and effects by the original
lamp's XML profile, and encodes those by the substitute's.

Build it with `stet build`, which needs Python 3.11 or later and a C compiler. Keep tmp/main.foreign
beside the program: it holds the Python that parses the XML. Then try the example:

    tmp/main examples/touring-spot.xml examples/house-spot.xml examples/cues.csv tmp/tonight

The operands are the original's profile, the substitute's, the cues, and a folder. There it writes
cues.csv, and checklist.txt, which has items like these:

    Cue 3
      [ ] Left: pan 216.004° is OUT OF REACH, and becomes pan 180°
      [ ] Left, Right: "waves" can't be reproduced, and is left out
      [ ] Left, Right: color #5fc3ff becomes #80b0ff (steel blue)

If the folder already has both files, they're replaced without a warning, even if you've edited
them. If it has a cues.csv, even a link, and no checklist.txt, the run is refused and nothing
changes.

It exits with 0 when both are written, whatever is on the checklist. It exits with 1 for a mistake
in a profile, a cue or the hang file, 2 for a wrong command line, a file it can't read or one that
it refuses to overwrite, and 3 if it can't write.

## Cues
A UTF-8 CSV file, with a row for each lamp in each cue. It has the columns `cue` and `lamp`, and one
for each of the lamp's own channels, headed `1`, `2` and so on. Every channel needs a value from 0
to 255. Other columns, such as a fade time, are copied. All the rows are for one model of lamp.

A later row that has the cells `cue`, `lamp` and every channel's number is refused, since it repeats
the headings, as in two files that were joined. That holds in any order or case, and with
surrounding spaces or a byte-order mark.

## Profiles
```xml
<fixture name="Small Spot" channels="3">
  <control name="pan" channel="1" fine="2">
    <angle axis="pan" from="0" to="65535" start="-270" end="270"/>
  </control>
  <control name="dimmer and strobe" channel="3">
    <closed from="0" to="9"/>
    <brightness from="10" to="199" start="0" end="100"/>
    <strobe from="200" to="255" start="1" end="20"/>
  </control>
</fixture>
```
Each channel belongs to one control. With a `fine` channel, the control's value is 256 times its
`channel` plus the fine one. A control holds ranges of values, `from` and `to`, which can't overlap.
At least one has to be neither a strobe nor a reset. Over a range, the amount runs in a straight
line from `start` to `end`, up or down.

| Range | Other attributes | Meaning |
|-|-|-|
| `open`, `idle` | | An open shutter, an empty slot, or nothing. Both pass all the light, even on a dimmer's control |
| `closed` | | A closed shutter |
| `brightness` | `start`, `end` | Percent of full |
| `angle` | `axis`, `start`, `end` | Degrees of pan, tilt, zoom or any other axis |
| `red`, `green`, `blue` | `start`, `end` | Percent of that primary. A lamp has all three or none. A cyan flag is `red` from 100 to 0 |
| `color` | `name`, `rgb` | A slot on a wheel. `rgb`, as in `#ffb000`, is how much of each primary it passes |
| `effect` | `name`, and optionally `start`, `end` | A gobo, a prism, frost and so on. 0 is off, and with no scale it's 100 |
| `strobe` | `start`, `end` | Flashes a second, above 0 |
| `reset` | | A reset, or any other command that must never be sent |

Axes and effects are matched by name, ignoring case, so use the same names and units in both
profiles. Mark every range that flashes as a `strobe`, since the rules below go by the profile.

In the original, a control that has a `closed` range counts as closed while it's on a `reset`. One
that has a `brightness` range counts as dimmed to 0 while it's on a `reset` or a `closed` range. One
that has both counts as both. A reset on any other control leaves the light as it is.

Where several of the substitute's controls have a `closed` range, its *shutter* is one with no
brightness, angle, primary, color or effect. Failing that it's a dimmer's control, and then any
other. Ties go to the lowest `channel`, whatever the profile's order.

A *flag* is a primary that falls as its value rises. Flags leak, so a substitute that has one closes
its shutter in every dark cue that leaves none of its dimmers at 0% or closed.

## How the lamps hang
If they don't hang as the show's did, add `--hang FILE`, a UTF-8 CSV with a row for each lamp:

    lamp,pan offset,tilt offset,pan invert,tilt invert,reach
    Left,90,-2.5,yes,no,flip
    Right,,,,,turn

| Column | Value | If it's blank or missing |
|-|-|-|
| `lamp` | Its name in the cues | Refused |
| `pan offset`, `tilt offset` | Degrees from -360 to 360, with at most six places | 0 |
| `pan invert`, `tilt invert` | `yes` or `no` | `no` |
| `reach` | `stop`, `turn` or `flip` | `stop` |

Columns come in any order. Surrounding spaces are ignored, and so is case, except in a lamp's name.
Every lamp of the show needs a row, and others may have one. A repeated lamp, an unknown or repeated
column and a bad value are refused.

Each pan and tilt, lit or dark, is negated if it's inverted, and then gains its offset. Other axes,
and idle ones, are left alone. The lamp may then take *half turns*. Each adds 180° to the pan and
negates the tilt, which lights the same spot. With `stop` it takes none, with `turn` an even number
from -4 to 4, and with `flip` any number from -4 to 4. An odd number is a *flip*.

So that the audience never sees a lamp swing round, its rows are taken in the sheet's order, and cut
between every two neighbors that are both dark in the original. Each piece is a *passage*, whose
rows all take the same number. It may flip only if each of its rows sets both pan and tilt, and the
substitute has both. A row's *miss* is the degrees by which its pan is out of reach, plus those for
its tilt, and an axis that the substitute lacks counts as 0. These choose the number, in order:
1. The smallest worst miss among the passage's lit rows.
2. The smallest total miss of all its rows.
3. No flip.
4. The number nearest 0, and then the negative one.

The checklist goes by the corrected and turned angles. It doesn't list a correction or a whole turn,
but it lists a flipped passage once, under its first lit row:

      [ ] Left: flipped over, so any pattern is upside down

## A brief checklist
With `--brief`, a lamp's item is left out if that lamp's previous row in the sheet has the same
item, word for word, whether or not it was printed there. So a color that's held for twenty cues is
listed under the first alone, and again if it comes back after a row without it, such as a blackout.
A shared line names only the lamps that still list its item. A cue with nothing left gets no
heading, and isn't counted among the cues to check. The notices above the first cue stay, and the
second line is:

    Brief: an item may still apply in the cues that follow it.

That shortens the items on color, brightness, resets, and effects that can't be taken out. These are
still listed in every cue, since the rules in NOTES.md promise them there:
- An angle that's OUT OF REACH.
- An angle, an effect or a strobe that can't be reproduced.
- A lit lamp that becomes dark.

## Limits
- **Cells.** A profile describes one beam. For a lamp with several cells or heads, describe just
  one, and give each a row of its own in the cues. A profile that has the same primary on more than
  one control is refused. One that has brightness or an axis on several is accepted, since it may be
  one beam behind two dimmers, and the checklist warns of it.
- **Fades.** Apart from half turns, the rules cover the cues, and not the fades between them. A desk
  that fades a shutter's channel from one cue to the next may pass through a strobe or a reset, so
  set such channels to snap.
- **White emitters.** A profile describes color by red, green and blue alone, and has no white or
  amber emitter. A lamp that's lit only by one of those counts as dark, and comes out dark with no
  note. You can write such an emitter as an effect, but primaries don't dim it in a lit cue. Where
  the original's dimmer counts as 0 or its shutter as closed, and only its primaries make the
  substitute dark, each of the substitute's effects goes off too, if it can. Other dark cues keep
  their effects.

## What's proved
The rules go by what the profiles say. *Dark* means that a closed shutter, a dimmer at 0 or the
colors stop red, green and blue, or that the original's dimmer or shutter is on a reset. So a lamp
that counts as dark may still leak through its color flags, or shine from a white emitter that's
written as an effect. Any other lamp is *lit*. Its brightness and color are only tested.

A *note* is an item for the checklist. The proofs say which notes a row gets, and that they're
printed. Their wording, the numbers in them, and that nothing else is printed are only tested.

**Each row,** for any two profiles and any channel values:
- The hang file changes only pan and tilt, which are corrected and turned as above. The angles below
  are the corrected and turned ones.
- Every channel is from 0 to 255, and every control's value, on one channel or two, lies in a range
  of the substitute's profile. Amounts follow the range's straight line, to a millionth.
- The substitute is never sent a reset. It strobes only where the original is lit and strobing, and
  within 5% of its rate.
- A dark lamp stays dark. A substitute with a shutter, a dimmer that reaches 0 or a #000000 slot
  always manages that. For any other it's checked on every row, and the show is refused if it fails.
- If the substitute has such a shutter, dimmer or slot, a row fails to translate only if it has a
  value in none of the original's ranges.
- If the substitute has brightness on several controls, a dark cue leaves each of them at 0% or
  closed, unless that control can do neither.
- Where the original's colors stop all its light, the substitute's dimmer is at 0% or closed too, if
  it's one that fades to 0.
- Where the original's shutter counts as closed, the substitute's shutter is closed, if it has one.
- If the substitute has a shutter, and a primary that falls over one of its ranges, a dark cue has
  the shutter closed, or a dimmer at 0% or closed.
- Where the original's dimmer counts as 0 or its shutter as closed, and the substitute would be lit
  but for its primaries, no effect is left on. That's proved of each control that has an effect
  whose scale starts or ends at 0, or any range but an effect, a strobe or a reset.
- Every angle beyond the substitute's reach gets a note, and so does every reset.
- A lit lamp stays lit, or gets a note. Each of its angles is reproduced within 0.5°, and each
  effect and strobe within 5%, or gets a note. An effect that it gains gets a note too. If two
  controls have one axis or effect, it's enough that either matches.
- Lit or dark, an axis gets the nearest angle that the substitute has, to a millionth of a degree.
  That's proved where the row gives the axis one angle, and the substitute's controls for it hold
  nothing else but open, idle, strobe and reset ranges.
- A note on an angle, an effect or a strobe means that the new cue really differs. It isn't proved
  that no other setting would have matched.

**The whole show:**
- The new CSV has one row for each old one, in order, with the same cue, lamp and other labels. Its
  channels are that row's translation, as whole numbers under their own headings.
- A row that repeats the headings never becomes a cue.
- Each note is printed under its row's cue, on a line that names its lamp, unless `--brief` leaves
  it out. A line break in a name can't add a line to the checklist. The order of the checklist's
  cues isn't proved.
- `--brief` leaves out an item only if the lamp's previous row has it too, so each is listed in the
  cue where it starts. It leaves out every such repeat, except for an angle that's out of reach, a
  missed angle, effect or strobe, and a lamp that goes out. Those are always listed.
- The new cues are the same with and without `--brief`.
- Once the CSV files have been read, the show fails to translate only if one of its rows does, or if
  one of its lamps has no row in the hang file.
- Each row gets its own lamp's correction. Without `--hang`, none is corrected or turned.
- A lamp's half turns change only between two of its rows that are both dark.
- Each passage takes the best number of half turns that it's allowed, by the four priorities above.
  So no other allowed number gives a smaller worst miss among its lit rows.
- The first lit row of each flipped passage gets a note of the flip, and no other row does.

**The files:**
- A profile has just the controls and ranges that its XML elements give, with their channels, values
  and amounts. Each tag, such as `reset`, `strobe` or `closed`, is read as that kind of range.
- No profile that's accepted has the same primary on two controls.
- A run that succeeds has saved cues.csv and checklist.txt from one translation, from the first
  profile to the second. It first checks that neither is an input, and it saves or removes no file
  of any other name.
- It saves or removes nothing until it has seen that the folder has no cues.csv, or has a
  checklist.txt.

The proofs start from the elements that Python returns, and from the csv library's definition of a
file's cells. They cover runs that finish, and don't rule out a panic or running out of memory.

## What's only tested
Random shows go from XML and CSV to the text of both new files, which is compared with a plain
model. Their lamps have up to three axes, uneven ranges with gaps, and channels in any order. Some
have a random hang file.
- Parsing the XML, reading its names and `rgb` colors, and that valid files are accepted.
- The message on repeated headings, and its line number.
- Reading the hang file: its columns, its values, and what's refused.
- That the command hands each input file's contents to its reader.
- The wording of each note, and that the checklist has no other items.
- A brief checklist's second line, its order, that an empty cue has no heading, and the count of
  cues to check. Random shows' brief checklists are compared with their full ones, less the repeats.
- How bright a lit lamp is, its color, and the notes on those, apart from a lamp that goes out.
- How a lamp goes dark, beyond the rules above: that the dimmer is at 0 where the original's counts
  as 0, when the shutter stays open, that no other control closes in its place, that other dark cues
  keep their effects, that a flag may fall in steps, and that a lone switch stays on behind closed
  flags.
- That nothing is lost needlessly, since the proofs would allow a note in its place. The test is
  that a lamp stands in for itself with no notes. It has up to two controls for effects, and its
  colors, effects and angles don't share a control. On other lamps, a match can be missed and noted.
- The message that refuses two cells, the warning on several dimmers or heads, and where an unused
  axis rests.
- That an input is recognized through a link, that no link is written through, and that cues.csv is
  never beside another run's checklist, even after a crash or with two runs at once.
- The message and the exit code for a cues.csv with no checklist, and that a link counts as one.
