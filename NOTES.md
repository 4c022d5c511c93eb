# Notes

## Rules that must always hold
1. Every channel of a new cue is a whole number from 0 to 255, and a value that's spread over two
   channels arrives whole.
2. A lamp that's dark in a cue is dark in the new cue, also while its dimmer or shutter is on a
   reset. If the substitute has several dimmers, none then passes light that it could stop, and the
   blackout is never left to flags that a shutter could back up.
3. The substitute never resets, and only strobes where the show strobes, at the show's rate.
4. Every angle that the substitute can't reach, once it's corrected and turned, is on the checklist,
   with its cue.
5. Every effect that the audience would miss is on the checklist, with its cue.
6. The input files are never overwritten, and a cues.csv with no checklist beside it is never
   replaced or removed. New cues never sit beside another run's checklist.
7. The new cues have one row for each old one, in order, under the same cue and lamp. A row of
   headings never becomes a cue.
8. A lit lamp stays lit and points within 0.5° of its spot, as corrected by any hang file, or the
   checklist says so under its cue and lamp.
9. A lamp's half turns change only between two cues that are both dark, and no allowed number of
   them gives a passage a smaller worst miss among its lit rows.
10. The new cues are the same with and without `--brief`. Without it no item is left out, and with
    it every item is still listed in the cue where it starts for its lamp.

## Other rules
These are the ones that neither SPEC.md nor README.md gives.

### Files
- One row that can't be translated refuses the whole show, and nothing is written.
- A hang file is refused with 1 if it isn't UTF-8, if a heading is blank, or if a row has more or
  fewer cells than there are headings. Empty lines are skipped. The values of a lamp outside the
  show have to be valid too.
- A run that fails while it's writing may leave the folder with no cues.csv, or with neither file.
- Rule 6 goes by the names in the folder, so even a broken link or a folder counts as its cues.csv
  or its checklist.txt. A link of either name that the rule doesn't keep is replaced by the new
  file, but if it leads out of the folder or to an input, the run is refused.

### Angles
- An angle in a gap between two of the substitute's ranges misses by its distance from the nearer.
  One that's between two steps of a range doesn't miss.
- An axis that the substitute lacks is out of reach in every cue.
- An axis that a cue doesn't set rests in the middle of its travel, or on an open or idle range if
  it has one. It's listed once if only the substitute has it, and not at all if it's just idle.
- If the original has pan or tilt on several controls, each of those angles is corrected and turned,
  and a row's miss adds up all their misses.

### Brightness, color, effects and strobes
- Of several controls for brightness, one takes a lit cue's level and the others rest at full.
- A substitute that mixes color does so with its wheels open. Otherwise it gets its one nearest
  filter, and the dimmer makes up for the filter's density as far as it can. Of two shades of one
  color, it gets the show's own, or else the brighter.
- An effect that the substitute lacks is left out, and never swapped for another. It's also left out
  if off is nearer than any amount that the substitute has.
- A strobe is left out unless its rate is matched by a control that isn't dimming, coloring or
  shaping the beam. The substitute then burns steadily, and that's listed.
- Where things share a control, darkness wins, then brightness, angles, effects and color. But where
  the lamp dims by its primaries, an effect on a primary's control wins over brightness. An effect
  that's on several controls takes a free one if that matches, but one that's also on the dimmer's
  control can be lost though a wheel is free. A color can lose its wheel to a gobo though another
  wheel has that color. Each of these losses is listed.

### The checklist
- A difference in brightness is listed if it's over 1 point, and one in color if it's over 0.05
  between the colors at full, with each primary from 0 to 1.
- If two controls set the same axis or effect and neither matches, the checklist names the nearer. A
  lamp that adds the two together needs a name for each in its profile.
- The checklist gives axes and effects in the form that they're matched in, so Größe is "grösse".
- Passages and `--brief` go by a lamp's rows, and not by the cues' names. So a cue that has no row
  for the lamp doesn't cut a passage, and two rows in one cue are neighbors like any others.
- A brief checklist has its cues and lines in the full one's order.
