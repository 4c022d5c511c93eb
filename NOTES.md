# Notes

## Rules that must always hold
1. Every channel of a new cue is a whole number from 0 to 255, and a value that's spread over two
   channels arrives whole.
2. A lamp that's dark in a cue is dark in the new cue, also while its dimmer or shutter is on a
   reset.
3. The substitute never resets, and only strobes where the show strobes, at the show's rate.
4. Every angle that the substitute can't reach, once it's corrected and turned, is on the checklist,
   with its cue.
5. Every effect that the audience would miss is on the checklist, with its cue.
6. My input files are never overwritten, and new cues never sit beside another run's checklist.
7. The new cues have one row for each old one, in order, under the same cue and lamp.
8. A lit lamp stays lit and points within 0.5° of its corrected spot, or the checklist says so under
   its cue and lamp. Without `--hang`, that's where it pointed before.
9. In a dark cue, a substitute with several dimmers has none passing light that could stop it.
10. A lamp's half turns change only between two cues that are both dark.
11. No allowed number of half turns gives a passage a smaller worst miss among its lit rows.
12. The new cues are the same with and without `--brief`, and without it no item is left out.
13. With `--brief`, every item is still listed in the cue where it starts for its lamp.
14. A cues.csv with no checklist beside it is never replaced or removed.
15. A row of headings never becomes a cue.
16. A blackout is never left to flags that a shutter could back up.

## Other rules
- One row that can't be translated refuses the whole show, and nothing is written.
- A strobe is carried over only as a match. Otherwise the substitute burns steadily, and that's
  listed. A reset is never carried over, and is listed for the operator to do by hand.
- A pan wraps round only if the hang file gives its lamp `turn` or `flip`. Otherwise 200° is out of
  the reach of a lamp that turns from -180° to 180°, which stops at its limit.
- An angle in a gap between two of the substitute's ranges misses by its distance from the nearer.
  One that's between two steps of a range doesn't miss.
- Passages go by a lamp's rows, and not by the cues' names. So a cue that has no row for the lamp
  doesn't cut a passage, and two rows in one cue are neighbors like any others.
- A flipped passage with no lit row isn't listed, since nobody sees its pattern.
- If the original has pan or tilt on several controls, each of those angles is corrected and turned,
  and a row's miss adds up all their misses.
- A hang file is refused with 1 if it isn't UTF-8, if a heading is blank, or if a row has more or
  fewer cells than there are headings. Empty lines are skipped. The values of a lamp outside the
  show have to be valid too.
- If two controls set the same axis or effect, it's reproduced if either matches, and the checklist
  names the nearer. A lamp that adds the two together needs a name for each in its profile.
- A cue whose axis is idle isn't listed, and the substitute's axis rests in it.
- A difference goes on the checklist if it's over 0.5° of angle, 1 point of brightness, 5% of an
  effect's amount, or 0.05 between colors at full, with each primary from 0 to 1. A lit lamp that
  becomes dark is always listed.
- An axis that the substitute lacks is out of reach in every cue. One that only the substitute has
  rests in the middle of its travel, or on an open or idle range if it has one, and is listed once.
- Of several controls for brightness, one takes a lit cue's level and the others rest at full.
- A substitute that mixes color does so with its wheels open. Otherwise it gets its one nearest
  filter, and the dimmer makes up for the filter's density as far as it can. Of two shades of one
  color, it gets the show's own, or else the brighter.
- The checklist gives axes and effects in the form that they're matched in, so Größe is "grösse".
- `--brief` keeps every repeat that rule 4, 5 or 8 promises. A missed angle counts on any axis, even
  zoom.
- A brief checklist has its cues and lines in the full one's order, even if the sheet is sorted by
  lamp. Of two rows for a lamp in one cue, the first is the second's previous row.
- An effect that the substitute lacks is left out, and never swapped for another. It's also left out
  if off is nearer than any amount that the substitute has.
- Where things share a control, darkness wins, then brightness, angles, effects and color. But where
  the lamp dims by its primaries, an effect on a primary's control wins over brightness, whose loss
  is listed. A strobe is left out if each control that has it is dimming, coloring or shaping the
  beam. An effect that's on several controls takes one that no color or other effect is using, if
  that matches.
- Not every combination of settings is searched. A color can lose its wheel to a gobo though another
  wheel has that color, and an effect that's also on the dimmer's control can be lost though a wheel
  is free. Each loss is listed.
- A run that fails while it's writing may leave the folder with no cues.csv, or with neither file.
- Rule 14 goes by the names in the folder, so even a broken link or a folder counts as its cues.csv
  or its checklist.txt.
- Unless rule 14 keeps it, a link named cues.csv or checklist.txt in the folder is replaced by the
  new file. If it leads out of the folder or to an input, the run is refused.
