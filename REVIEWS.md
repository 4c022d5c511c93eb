# Reviews

## 2027-01-08, at ddc464b

### Bugs, worst first
Each run exits with 0. A control's range below is over the values 0 to 255, unless others are given.

**1. A second heading row is translated as a cue.** That's what joining two acts' files gives. The
original has `brightness` from 0 to 100 on channel 1, and pan from 0° to 255° on channel 2. The
substitute is examples/house-spot.xml.

    cue,lamp,1,2
    1,A,255,10
    cue,lamp,2,1
    2,A,153,0

- Right: line 3 is refused, or read as headings. It isn't a cue, and cue 2 is a blackout.
- Seen: "Translated 3 rows", a row `cue,lamp,228,2,2,128,128,182,0,0,0`, and cue 2 lit at 60%. The
  checklist says "No cue needed an approximation."
- If both acts have their columns in one order, the real cues are right, but the false one is still
  written. Giving examples/cues.csv twice over, with README.md's two profiles, makes 21 rows and a
  section "Cue cue", with "lamp: pan -267.874° is OUT OF REACH".

**2. A blackout leaves the shutter open, though no dimmer makes the lamp dark.** The original is
examples/touring-spot.xml, with the first row of examples/cues.csv, whose dimmer is at 0. The
substitute has a shutter on channel 1 (`closed` 0 to 9, `open` 10 to 255), and flags on 2 to 4
(`red`, `green` and `blue`, from 100 to 0).

- Right: channel 1 is closed. NOTES.md says that the shutter closes "where the dimmer can't make the
  lamp dark", and that the primaries go to 0 only failing that. The owner has said that flags leak.
- Seen: `132,255,255,255`, so the shutter is open behind the flags. Nothing is listed about it.
- With a fifth channel of `brightness` from 20 to 100, `0,0,0` on examples/house-par.xml gives
  `132,255,255,255,255`. The shutter is open and the dimmer is at full.

**3. A lamp with an on/off switch loses every level, if the switch is written as one range.** The
original is one dimmer from 0 to 100, at 102 in cue 1 and 153 in cue 2. The substitute has
`<brightness from="0" to="1" start="0" end="100"/>` on channel 1, and `red`, `green` and `blue` from
0 to 100 on 2 to 4.

- Right: `1,102,102,102` and `1,153,153,153`, with nothing listed. The program gives just that for
  the same lamp when its switch is written as two ranges of one value each.
- Seen: `0,255,255,255` and `1,255,255,255`. They're listed, as "brightness 40% becomes dark" and
  "brightness 60% becomes 100%".

**4. The checklist's cues are out of order if the sheet is sorted by lamp.** Use README.md's two
profiles. The rows are lamp A's cues 1, 2 and 3, and then lamp B's. Each is
`128,0,128,0,255,40,0,0,0,0,0,0`, but channel 10 is 70 in A's cue 3, and in B's cues 1 and 2.

- Right: Cue 1, Cue 2, Cue 3. Both lamps give that order, and a rehearsal runs in it.
- Seen: Cue 3, Cue 1, Cue 2.

### For the owner to decide
Each was seen. They're named gaps, or could fairly be wanted, but could hurt a user.
- **A white emitter can stay at full in a blackout.** Write white as `<effect name="white">` from 0
  to 100 on two RGBW lamps, of which only the original has a dimmer. With all four emitters at 255
  and the dimmer at 0, the new cue is `0,0,0,255`, with no note. The opposite, which README.md's
  Limits name, happens too: a lamp that's lit by white alone goes dark with no note.
- **Ditto marks can swallow a cue.** If a column of remarks has a bare `"` in cues 2 and 3, cue 3
  becomes part of cue 2's remark. It's valid CSV, but a blackout was lost with no warning.
- **`--brief` repeats more than its ticket asks.** A lost gobo that's held for three cues is listed
  three times. This is the open question in NOTES.md.
- **An idle axis moves in view.** A lit lamp whose pan goes from 10° to `idle` swings to the middle
  of the substitute's travel, with no note.
- **Two controls with one effect count as one.** Two frosts at 39% become one at 39%, with no note.
- **A blinder with two dimmers goes dark** if only one is up. The checklist warns at its top, but
  lists no cue.
- **Fades can cross a strobe.** The example's house spot closes at 14 and opens at 228, with its
  strobe between them. README.md warns of it, and the checklist doesn't.
- **A dark lamp's pan is dropped with no note** if it shares a control with the only shutter, so the
  lamp isn't in place for its next cue.
- **A file that's cut inside its last number is accepted,** so 255 is read as 25.
- **With `--hang` twice,** the first is ignored without a word.
- **A miss of 0.0001°** reads "pan 255° is OUT OF REACH, and becomes pan 255°".

### Tried, with nothing else found
- 1,500 random pairs of profiles, with about 70 rows each, through the built program, with and
  without `--brief`. Two in three had a hang file. A separate model checked darkness, resets,
  strobes, reach, half turns, flips, the items and the repeats. It agreed on all 1,403 that were
  translated. The other 97 were refused because the substitute had no way to go dark.
- Inputs in the output folder, reached by links, `..` and standard input. Two runs into one folder
  at once, a folder named checklist.txt, and translating the output back.
- CSV with a byte-order mark, CR or CRLF, uneven rows, stray quotes, and odd headings and names.
- XML that's cut short, nested, very deep or in other encodings, or has an external entity.
- Size: 400,000 rows with both options take 3 s, and 100 rows of a lamp with 512 wheels take 5 s.
