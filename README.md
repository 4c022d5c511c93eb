# Relight

Translates a show's lighting cues from one fixture model to another, and lists what the substitute
can't reproduce. It decodes each cue into brightness, angles, color and effects by the original
lamp's XML profile, and encodes those by the substitute's.

Build it with `stet build`, which needs Python 3.11 or later and a C compiler. Keep tmp/main.foreign
beside the program: it holds the Python that parses the XML. Then try the example:

    tmp/main examples/touring-spot.xml examples/house-spot.xml examples/cues.csv tmp/tonight

The operands are the original's profile, the substitute's, the cues, and a folder. There it writes
cues.csv, and checklist.txt, which has items like these:

    Cue 3
      [ ] Left: pan 216.004° is OUT OF REACH, and becomes pan 180°
      [ ] Left, Right: "waves" can't be reproduced, and is left out
      [ ] Left, Right: color #5fc3ff becomes #80b0ff (steel blue)

It exits with 0 when both are written, whatever is on the checklist. It exits with 1 for a mistake
in a profile or a cue, 2 for a wrong command line or a file it can't read, and 3 if it can't write.

## Cues
A UTF-8 CSV file, with a row for each lamp in each cue. It has the columns `cue` and `lamp`, and one
for each of the lamp's own channels, headed `1`, `2` and so on. Every channel needs a value from 0
to 255. Other columns, such as a fade time, are copied. All the rows are for one model of lamp.

## Profiles
```xml
<fixture name="Small Spot" channels="3">
  <control name="pan" channel="1" fine="2">
    <angle axis="pan" from="0" to="65535" start="-270" end="270"/>
  </control>
  <control name="dimmer and strobe" channel="3">
    <closed from="0" to="9"/>
    <brightness from="10" to="199" start="0" end="100"/>
    <strobe from="200" to="255" start="1" end="20"/>
  </control>
</fixture>
```
Each channel belongs to one control. With a `fine` channel, the control's value is 256 times its
`channel` plus the fine one. A control holds ranges of values, `from` and `to`, which can't overlap.
At least one has to be neither a strobe nor a reset. Over a range, the amount runs in a straight
line from `start` to `end`, up or down.

| Range | Other attributes | Meaning |
|-|-|-|
| `open`, `idle` | | An open shutter, an empty slot, or nothing |
| `closed` | | A closed shutter |
| `brightness` | `start`, `end` | Percent of full |
| `angle` | `axis`, `start`, `end` | Degrees of pan, tilt, zoom or any other axis |
| `red`, `green`, `blue` | `start`, `end` | Percent of that primary. A lamp has all three or none. A cyan flag is `red` from 100 to 0 |
| `color` | `name`, `rgb` | A slot on a wheel. `rgb`, as in `#ffb000`, is how much of each primary it passes |
| `effect` | `name`, and optionally `start`, `end` | A gobo, a prism, frost and so on. 0 is off, and with no scale it's 100 |
| `strobe` | `start`, `end` | Flashes a second, above 0 |
| `reset` | | A reset, or any other command that must never be sent |

Axes and effects are matched by name, ignoring case, so use the same names and units in both
profiles. Mark every range that flashes as a `strobe`, since the rules below go by the profile.

## What's proved
For any two profiles and any row of channel values, about the bytes that the row is translated to:
- Every channel is from 0 to 255, and every control's value, on one channel or two, lies in a range
  of the substitute's profile.
- The substitute is never sent a reset. It strobes only where the original is lit and strobing, and
  within 5% of its rate.
- A dark lamp stays dark. Dark means that a closed shutter, a dimmer at 0 or the colors stop all
  three primaries. A substitute with a shutter, or a dimmer that reaches 0, always manages that. For
  any other it's checked on every row, and the show is refused if it fails.
- With such a shutter or dimmer, a row is refused only if it has a value in none of the original's
  ranges.
- Every angle beyond the substitute's reach gets a note, and so does every reset. A lit lamp's
  effects and strobes are each reproduced within 5%, or get a note.

## What's only tested
- Reading the XML and the CSV, writing the new rows, and printing each note under its cue.
- The amounts between a range's two ends, and that the nearest value or color is chosen.
- The notes on brightness, color, angles that are in reach, and effects that can't be taken out.
  Generated lamps are compared with a plain model for the first three.
- That no input is overwritten, and that cues.csv is never beside another run's checklist, even
  after a crash or with two runs at once.
