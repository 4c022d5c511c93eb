# Reviews

## 2027-01-08, at ddc464b

### Bugs, worst first
Each run exits with 0. A control's range below is over the values 0 to 255, unless others are given.

**1. A second heading row is translated as a cue.** That's what joining two acts' files gives. The
original has `brightness` from 0 to 100 on channel 1, and pan from 0° to 255° on channel 2. The
substitute is examples/house-spot.xml.

    cue,lamp,1,2
    1,A,255,10
    cue,lamp,2,1
    2,A,153,0

- Right: line 3 is refused, or read as headings. It isn't a cue, and cue 2 is a blackout.
- Seen: "Translated 3 rows", a row `cue,lamp,228,2,2,128,128,182,0,0,0`, and cue 2 lit at 60%. The
  checklist says "No cue needed an approximation."
- If both acts have their columns in one order, the real cues are right, but the false one is still
  written. Giving examples/cues.csv twice over, with README.md's two profiles, makes 21 rows and a
  section "Cue cue", with "lamp: pan -267.874° is OUT OF REACH".

**2. A blackout leaves the shutter open, though no dimmer makes the lamp dark.** The original is
examples/touring-spot.xml, with the first row of examples/cues.csv, whose dimmer is at 0. The
substitute has a shutter on channel 1 (`closed` 0 to 9, `open` 10 to 255), and flags on 2 to 4
(`red`, `green` and `blue`, from 100 to 0).

- Right: channel 1 is closed. NOTES.md says that the shutter closes "where the dimmer can't make the
  lamp dark", and that the primaries go to 0 only failing that. The owner has said that flags leak.
- Seen: `132,255,255,255`, so the shutter is open behind the flags. Nothing is listed about it.
- With a fifth channel of `brightness` from 20 to 100, `0,0,0` on examples/house-par.xml gives
  `132,255,255,255,255`. The shutter is open and the dimmer is at full.

**3. A lamp with an on/off switch loses every level, if the switch is written as one range.** The
original is one dimmer from 0 to 100, at 102 in cue 1 and 153 in cue 2. The substitute has
`<brightness from="0" to="1" start="0" end="100"/>` on channel 1, and `red`, `green` and `blue` from
0 to 100 on 2 to 4.

- Right: `1,102,102,102` and `1,153,153,153`, with nothing listed. The program gives just that for
  the same lamp when its switch is written as two ranges of one value each.
- Seen: `0,255,255,255` and `1,255,255,255`. They're listed, as "brightness 40% becomes dark" and
  "brightness 60% becomes 100%".

**4. The checklist's cues are out of order if the sheet is sorted by lamp.** Use README.md's two
profiles. The rows are lamp A's cues 1, 2 and 3, and then lamp B's. Each is
`128,0,128,0,255,40,0,0,0,0,0,0`, but channel 10 is 70 in A's cue 3, and in B's cues 1 and 2.

- Right: Cue 1, Cue 2, Cue 3. Both lamps give that order, and a rehearsal runs in it.
- Seen: Cue 3, Cue 1, Cue 2.

### For the owner to decide
Each was seen. They're named gaps, or could fairly be wanted, but could hurt a user.
- **A white emitter can stay at full in a blackout.** Write white as `<effect name="white">` from 0
  to 100 on two RGBW lamps, of which only the original has a dimmer. With all four emitters at 255
  and the dimmer at 0, the new cue is `0,0,0,255`, with no note. The opposite, which README.md's
  Limits name, happens too: a lamp that's lit by white alone goes dark with no note.
- **Ditto marks can swallow a cue.** If a column of remarks has a bare `"` in cues 2 and 3, cue 3
  becomes part of cue 2's remark. It's valid CSV, but a blackout was lost with no warning.
- **`--brief` repeats more than its ticket asks.** A lost gobo that's held for three cues is listed
  three times. This is the open question in NOTES.md.
- **An idle axis moves in view.** A lit lamp whose pan goes from 10° to `idle` swings to the middle
  of the substitute's travel, with no note.
- **Two controls with one effect count as one.** Two frosts at 39% become one at 39%, with no note.
- **A blinder with two dimmers goes dark** if only one is up. The checklist warns at its top, but
  lists no cue.
- **Fades can cross a strobe.** The example's house spot closes at 14 and opens at 228, with its
  strobe between them. README.md warns of it, and the checklist doesn't.
- **A dark lamp's pan is dropped with no note** if it shares a control with the only shutter, so the
  lamp isn't in place for its next cue.
- **A file that's cut inside its last number is accepted,** so 255 is read as 25.
- **With `--hang` twice,** the first is ignored without a word.
- **A miss of 0.0001°** reads "pan 255° is OUT OF REACH, and becomes pan 255°".

### Tried, with nothing else found
- 1,500 random pairs of profiles, with about 70 rows each, through the built program, with and
  without `--brief`. Two in three had a hang file. A separate model checked darkness, resets,
  strobes, reach, half turns, flips, the items and the repeats. It agreed on all 1,403 that were
  translated. The other 97 were refused because the substitute had no way to go dark.
- Inputs in the output folder, reached by links, `..` and standard input. Two runs into one folder
  at once, a folder named checklist.txt, and translating the output back.
- CSV with a byte-order mark, CR or CRLF, uneven rows, stray quotes, and odd headings and names.
- XML that's cut short, nested, very deep or in other encodings, or has an external entity.
- Size: 400,000 rows with both options take 3 s, and 100 rows of a lamp with 512 wheels take 5 s.

## 2027-01-08, second review, at 9768366
The code is the same as in the review above, so its bugs are still open. These are others.

### Bugs, worst first
Each run exits with 0. A control's range below is over the values 0 to 255, unless others are given.

**1. A blackout by shutter is made with the gobo wheel, and the shutter stays open.** Use one
profile as both lamps, with its controls in this order. Channel 1 is a wheel (`open` 0 to 9, the
effect `leaves` 10 to 19, `closed` 20 to 255). Channel 2 is `brightness` from 0 to 100. Channel 3 is
the shutter (`closed` 0 to 9, `open` 10 to 255). The cues are `15,255,255`, `15,255,0` and
`15,255,255`.

- Right: cue 2 is `14,255,0`. NOTES.md says that "the shutter closes where the original's does", and
  that "a dark lamp still gets its angles, color and effects, ready for the next cue". The program
  gives just that if the substitute's XML lists the same controls in reverse.
- Seen: `137,255,132`, and "No cue needed an approximation." The lamp ends up dark, but its wheel
  turns at full light, into the blackout and out of it again.
- A dimmer with `closed` on 0 to 9 does the same if it's listed before the shutter: `255,0` becomes
  `0,132`. So a snap of the shutter becomes a move of the dimmer.

**2. A gobo is lost, though a free wheel has it.** Use one profile as both lamps. Channel 1 has
`brightness` from 0 to 100 on 0 to 199, and the effect `leaves` on 200 to 255. Channel 2 has `open`
on 0 to 9, and `leaves` on 10 to 255. The cue is `100,15`.

- Right: `100,132`, with nothing listed. NOTES.md says that "an effect that's on several controls
  takes a free one, if that matches". Again, the program gives that with the controls in reverse.
- Seen: `100,0`, and `"leaves" can't be reproduced, and is left out`.

**3. An effect wins over brightness on a lamp that dims by its primaries.** The original has
`brightness` from 0 to 100 on channel 1, and bug 2's channel 2. The substitute has `red`, `green`
and `blue` from 0 to 100, but blue is on 0 to 199, with `leaves` on 200 to 255. The cue is `26,15`.

- Right: `26,26,20`, a dim white, with the effect listed as left out. NOTES.md says that "where
  things share a control, darkness wins, then brightness, angles, effects and color".
- Seen: `26,26,227`. It's listed, as "brightness 10.196% becomes 100%" and "color #ffffff becomes
  #1a1aff".

**4. Asking for less of an effect gives more, if it has two ranges and no off.** The original has
the effect `iris` from 0 to 100 on the values 0 to 100. The substitute has it from 100 to 60 on 0 to
127, and from 59 to 30 on 128 to 255. The cues are `16`, `15` and `0`.

- Right: `255` in all three, since 30 is the nearest that it has. The program gives that if the iris
  is one range, from 100 to 30.
- Seen: `255`, `127` and `127`. They're listed, the last as `"iris" at 60 can't be taken out`.

### For the owner to decide
Each was seen. They're named gaps, or could fairly be wanted, but could hurt a user.
- **A show's own cues.csv can be overwritten.** If show/ holds act 1 as cues.csv, translating
  show/act2.csv into show/ replaces act 1 without a word. Only that run's inputs are protected. A
  second run also replaces a checklist that's been ticked.
- **A reset can still light a blackout.** If a par's reset is on its red channel, at 251 to 255, a
  reset between two blackouts comes out as full red. If it's on a wheel whose black slot is the only
  blackout, it comes out as full white. Only the reset is listed. The ticket on blackouts left these
  controls as they were, but README.md says that such a reset "leaves the light as it is".
- **A flip takes tilt 0° to lie along the pan's axis,** and README.md doesn't say so. If tilt is
  written from 0° to 180°, with 90° straight down, pan 270° and tilt 10° can be flipped to pan 90°
  and tilt 0°. The same spot needs tilt 170°, but the checklist shows a miss of only 10°.
- **A hang file can do nothing, with no warning.** If both profiles call their axes `Schwenk` and
  `Neigung`, a pan offset of 90 is accepted and no lamp is corrected.
- **An emitter's "off" that's written as `closed` puts the whole lamp out.** With `closed` on 0 to 4
  of each of a par's primaries, full red (`255,0,0`) comes out dark, with no note.
- **Rounding can cost a strobe.** The substitute has primaries in steps of 1%, and its strobe on its
  dimmer. A strobing red at 24 or 26 of 255 keeps its strobe, and one at 25 loses it. That's listed.
- **The nearest filter is chosen however dense it is.** Full blue gets a #000020 slot, at 12.5%,
  though the wheel also has #0008ff. That's listed.
- **Some matches aren't searched for.** Each loss is listed. A lamp with two color wheels can't
  stand in for itself with both in. An RGB lamp whose dimmer stops at 20% gives 20% for 5%. With
  wheels of leaves or prism, and red or prism, a cue with all three keeps red and loses leaves.
- **Two acts' cue 1 have the same heading.** With a column `act`, an item of act II's cue 1 is under
  "Cue 1", and nothing says which act.

### Tried, with nothing else found
- 800 random pairs of lamps with shared controls, 48,000 rows in all, each run again with the
  substitute's controls in reverse. One in four stood in for itself. A separate model agreed on
  darkness, and on which rows get an item on brightness or color. The order changed which control
  closes, as in bug 1, and in 72 rows whether a strobe was kept.
- Options among the operands, `--`, pipes as inputs, odd and non-UTF-8 paths, a file as the folder,
  a pipe named cues.csv, and offsets such as `1e2`, `.5` and `1,5`.
- Starting it through a link, without main.foreign, with no environment, and with a PYTHONPATH that
  shadows its Python. An XML entity bomb is refused. Under `ulimit -f 0` it panics on calling
  Python, and the old files are kept.
- Size: 200,000 lamps in one cue take 2 s, and 100,000 extra columns 0.1 s. A dimmer of 65,536
  ranges takes 12 s for 1,000 rows, and a hung pan of 4,096 ranges 8 s for 7,200.
