# Relight

Relight is for a theater that has to run a show on lamps that it wasn't programmed for. It
translates the show's lighting cues from the original model of lamp to a substitute, and writes a
rehearsal checklist of what the substitute can't reproduce. It decodes each cue into brightness,
angles, color and effects by the original's XML profile, and encodes those by the substitute's.

## Running it
Building needs Stet, Python 3.11 or later and a C compiler. From the top of the project, these
commands build the program and translate the example show:

    stet build
    tmp/main examples/touring-spot.xml examples/house-spot.xml examples/cues.csv tmp/tonight

The operands are the original's profile, the substitute's, the cues, and a folder. The program
prints this line:

    Translated 10 rows, with 3 cues to check in rehearsal.

The new cues are then in tmp/tonight/cues.csv, and tmp/tonight/checklist.txt reads:

    Rehearsal checklist: Heron Spot in place of Comet 700

    Cue 3
      [ ] Left: pan 216.004° is OUT OF REACH, and becomes pan 180°
      [ ] Left, Right: "waves" can't be reproduced, and is left out
      [ ] Left, Right: color #5fc3ff becomes #80b0ff (steel blue)

    Cue 4
      [ ] Right: strobe at 20 Hz can't be reproduced, and is left out

    Cue 5
      [ ] Right: tilt 135° is OUT OF REACH, and becomes tilt 110°
      [ ] Right: the reset isn't sent, so do it by hand if it's needed

The checklist's cues come in the order of their first items. So a sheet that's sorted by lamp can
mix them up, and it's best to sort it by cue.

If the folder already has both files, they're replaced without a warning, even if you've edited
them. If it has a cues.csv, even a link, and no checklist.txt, the run is refused and nothing
changes.

It exits with 0 when both are written, whatever is on the checklist. It exits with 1 for a mistake
in a profile, a cue or the hang file, 2 for a wrong command line, a file it can't read or one that
it refuses to overwrite, and 3 if it can't write.

If you move the program, keep tmp/main.foreign beside it. That holds the Python that parses the XML.

## Cues
The cues are a UTF-8 CSV file, with a row for each lamp in each cue. It has the columns `cue` and
`lamp`, and one for each of the lamp's own channels, headed `1`, `2` and so on. Every channel needs
a value from 0 to 255. Other columns, such as a fade time, are copied. All the rows are for one
model of lamp.

A later row that has the cells `cue`, `lamp` and every channel's number is refused, since it repeats
the headings, as in two files that were joined. That holds in any order or case, and with
surrounding spaces or a byte-order mark.

## Profiles
A profile says what each value of a lamp's channels means. A maker's or a desk's profile has to be
rewritten in this form:
```xml
<fixture name="Small Spot" channels="3">
  <control name="pan" channel="1" fine="2">
    <angle axis="pan" from="0" to="65535" start="-270" end="270"/>
  </control>
  <control name="dimmer and strobe" channel="3">
    <closed from="0" to="9"/>
    <brightness from="10" to="199" start="0" end="100"/>
    <strobe from="200" to="255" start="1" end="20"/>
  </control>
</fixture>
```
Each channel belongs to one control. With a `fine` channel, the control's value is 256 times its
`channel` plus the fine one. A control holds ranges of values, `from` and `to`, which can't overlap.
At least one has to be neither a strobe nor a reset. Over a range, the amount runs in a straight
line from `start` to `end`, up or down.

| Range | Other attributes | Meaning |
|-|-|-|
| `open`, `idle` | | An open shutter, an empty slot, or nothing. Both pass all the light, even on a dimmer's control |
| `closed` | | A closed shutter |
| `brightness` | `start`, `end` | Percent of full |
| `angle` | `axis`, `start`, `end` | Degrees of pan, tilt, zoom or any other axis |
| `red`, `green`, `blue` | `start`, `end` | Percent of that primary. A lamp has all three or none. A cyan flag is `red` from 100 to 0 |
| `color` | `name`, `rgb` | A slot on a wheel. `rgb`, as in `#ffb000`, is how much of each primary it passes |
| `effect` | `name`, and optionally `start`, `end` | A gobo, a prism, frost and so on. 0 is off, and with no scale it's 100 |
| `strobe` | `start`, `end` | Flashes a second, above 0 |
| `reset` | | A reset, or any other command that must never be sent |

Axes and effects are matched by name, ignoring case, so use the same names and units in both
profiles. Mark every range that flashes as a `strobe`, since the rules below go by the profile.

A lamp that mixes color and has no dimmer dims by its primaries. Two things are easy to write wrong:
- Write an on/off switch as two ranges, one at 0% and one at 100%. A single range from 0% to 100% is
  taken for a dimmer, so the primaries don't dim and each level becomes off or full.
- Write an emitter's off as 0%, and never as `closed`. A `closed` range on any control puts the
  whole lamp out.

## Blackouts
A lamp is *dark* if a closed shutter, a dimmer at 0% or its colors stop all of red, green and blue.
Any other lamp is *lit*. A lamp that's dark in a cue is dark in the new cue.

### In the original
A control that has a `closed` range counts as closed while it's on a `reset`. One that has a
`brightness` range counts as dimmed to 0 while it's on a `reset` or a `closed` range. One that has
both counts as both. A reset on any other control passes all that control's light. So a reset on a
primary's control or on a color wheel can light a blackout, and only the reset is listed.

### In the substitute
Where several controls have a `closed` range, the *shutter* is one with no brightness, angle,
primary, color or effect. Failing that it's a dimmer's control, and then any other. Ties go to the
lowest `channel`, whatever the profile's order and its `fine` channels.

A *flag* is a primary that falls as its value rises, over any of its ranges. A primary that has only
fixed levels is a flag if its last is below its first, where an open or idle range counts as 100%.

A dark cue first gets the show's angles, color, effects and brightness, ready for the next cue, but
no strobe. These steps then follow, in order:
1. **The shutter closes where the original's counts as closed,** so that a snap stays a snap.
2. **If the lamp is still lit, it tries each way to stop the light until one works.** It takes the
   dimmer down, closes the shutter, takes the primaries to 0%, and last puts in a black slot. It
   never crosses two colored filters. If none of those works, the show is refused.
3. **The dimmers go out** in two cases. One that's already closed stays so.
   - If there are several controls for brightness, each goes to 0%, even a switch, or closes if it
     has no 0%. One that can do neither doesn't go to its lowest, so it usually rests at full.
   - If the original's colors stop all its light, a dimmer goes to 0% if it has that and a level
     between off and full. So a lone switch stays on.
4. **The shutter closes behind any flag,** since flags leak, unless a dimmer or a switch is at 0% or
   closed. That changes no other control.
5. **The effects go off if only the primaries make the lamp dark,** and the original's dimmer counts
   as 0 or its shutter as closed. That's because an effect may be a white emitter. Each goes to
   whichever range of its control does the least. One that has no off, or only a strobe or a reset,
   stays as the show has it. Other dark cues keep their effects.

So a lamp whose primaries all rise fades to black by them with its shutter open. While the show's
shutter is open, it closes in just two cases. One is in step 2, as with a dimmer that stops at 20%.
The other is in step 5, for an effect on the shutter's own control that has no off but `closed`.

### On the checklist
A dark cue lists only its resets and its angles that are out of reach. A lamp that counts as dark
may still give some light, with no note. Its flags may leak if it has nothing to back them up. In a
blackout that only primaries make, a white emitter that's written as an effect shines if it has no
off, or if step 5 doesn't apply.

## How the lamps hang
If they don't hang as the show's did, add `--hang FILE`, a UTF-8 CSV with a row for each lamp:

    lamp,pan offset,tilt offset,pan invert,tilt invert,reach
    Left,90,-2.5,yes,no,flip
    Right,,,,,turn

| Column | Value | If it's blank or missing |
|-|-|-|
| `lamp` | Its name in the cues | Refused |
| `pan offset`, `tilt offset` | Degrees from -360 to 360, with at most six places | 0 |
| `pan invert`, `tilt invert` | `yes` or `no` | `no` |
| `reach` | `stop`, `turn` or `flip` | `stop` |

Columns come in any order. Surrounding spaces are ignored, and so is case, except in a lamp's name.
Every lamp of the show needs a row, and others may have one. A repeated lamp, an unknown or repeated
column and a bad value are refused.

A hang file acts only on axes named `pan` and `tilt`. Other axes, and idle ones, are left alone. So
if the profiles call them something else, the file is accepted and changes nothing.

Each pan and tilt, lit or dark, is negated if it's inverted, and then gains its offset. The lamp may
then take *half turns*. Each adds 180° to the pan and negates the tilt. With `stop` it takes none,
with `turn` an even number from -4 to 4, and with `flip` any number from -4 to 4. An odd number is a
*flip*. A flip takes tilt 0° to lie along the pan's axis, and only then lights the same spot, so
write the profiles' tilts that way before you allow one.

So that the audience never sees a lamp swing round, its rows are taken in the sheet's order, and cut
between every two neighbors that are both dark in the original. Each piece is a *passage*, whose
rows all take the same number. It may flip only if each of its rows sets both pan and tilt, and the
substitute has both. A row's *miss* is the degrees by which its pan is out of reach, plus those for
its tilt, and an axis that the substitute lacks counts as 0. These choose the number, in order:
1. The smallest worst miss among the passage's lit rows.
2. The smallest total miss of all its rows.
3. No flip.
4. The number nearest 0, and then the negative one.

The checklist goes by the corrected and turned angles. It doesn't list a correction or a whole turn,
but it lists a flipped passage once, under its first lit row:

      [ ] Left: flipped over, so any pattern is upside down

## A brief checklist
With `--brief`, a lamp's item is left out if that lamp's previous row in the sheet has the same
item, word for word, whether or not it was printed there. So a color that's held for twenty cues is
listed under the first alone, and again if it comes back after a row without it, such as a blackout.
A shared line names only the lamps that still list its item. A cue with nothing left gets no
heading, and isn't counted among the cues to check. The notices above the first cue stay, and the
second line is:

    Brief: an item may still apply in the cues that follow it.

That shortens the items on color, brightness, resets, and effects that can't be taken out. These are
still listed in every cue, since the rules in NOTES.md promise them there:
- An angle that's OUT OF REACH.
- An angle on any axis, an effect or a strobe that can't be reproduced.
- A lit lamp that becomes dark.

## Limits
- **Cells.** A profile describes one beam. For a lamp with several cells or heads, describe just
  one, and give each a row of its own in the cues. A profile that has the same primary on more than
  one control is refused. One that has brightness or an axis on several is accepted, since it may be
  one beam behind two dimmers, and the checklist warns of it.
- **Fades.** Apart from half turns, the rules cover the cues, and not the fades between them. A desk
  that fades a shutter's channel from one cue to the next may pass through a strobe or a reset, so
  set such channels to snap.
- **White emitters.** A profile describes color by red, green and blue alone, and has no white or
  amber emitter. A lamp that's lit only by one of those counts as dark, and comes out dark with no
  note. You can write such an emitter as an effect, but primaries don't dim it in a lit cue.
  [Blackouts](#blackouts) says what it does in a dark one.

## What's proved
To check all that follows, run `stet prove --thorough` and `stet test --thorough --scripts`.

The rules go by what the profiles say, and *dark* and *lit* mean what they do under
[Blackouts](#blackouts). A lit lamp's brightness and color are only tested.

A *note* is an item for the checklist. The proofs say which notes a row gets, and that they're
printed. Their wording, the numbers in them, and that nothing else is printed are only tested.

**Each row,** for any two profiles and any channel values:
- The hang file changes only pan and tilt, which are corrected and turned as above. The angles below
  are the corrected and turned ones.
- Every channel is from 0 to 255, and every control's value, on one channel or two, lies in a range
  of the substitute's profile. Amounts follow the range's straight line, to a millionth.
- The substitute is never sent a reset. It strobes only where the original is lit and strobing, and
  within 5% of its rate.
- Every angle beyond the substitute's reach gets a note, and so does every reset.
- A lit lamp stays lit, or gets a note. Each of its angles is reproduced within 0.5°, and each
  effect and strobe within 5%, or gets a note. An effect that it gains gets a note too. If two
  controls have one axis or effect, it's enough that either matches.
- Lit or dark, an axis gets the nearest angle that the substitute has, to a millionth of a degree.
  That's proved where the row gives the axis one angle, and the substitute's controls for it hold
  nothing else but open, idle, strobe and reset ranges.
- A note on an angle, an effect or a strobe means that the new cue really differs. It isn't proved
  that no other setting would have matched.

**Blackouts,** by the steps above:
- The original is read as dark just where those rules say, and a dark lamp stays dark.
- A substitute with a shutter, a dimmer that reaches 0 or a #000000 slot always manages that, so its
  rows fail to translate only for a value in none of the original's ranges. For any other it's
  checked on every row, and the show is refused if it fails.
- The new cue has the shutter closed where step 1 says, on the control that those rules choose.
- It has each dimmer at 0% or closed where step 3 says.
- It has the shutter closed or a dimmer out where step 4 says, for a flag that falls over a range.
- Where step 5 applies, it has no effect left on if it would still be lit but for its primaries.
  That's proved of each control that has an effect whose scale starts or ends at 0, or any range but
  an effect, a strobe or a reset.

**The whole show:**
- The new CSV has one row for each old one, in order, with the same cue, lamp and other labels. Its
  channels are that row's translation, as whole numbers under their own headings.
- A row that repeats the headings never becomes a cue.
- Each note is printed under its row's cue, on a line that names its lamp, unless `--brief` leaves
  it out. A line break in a name can't add a line to the checklist. The order of the checklist's
  cues isn't proved.
- `--brief` leaves out an item only if the lamp's previous row has it too, so each is listed in the
  cue where it starts. It leaves out every such repeat, except for an angle that's out of reach, a
  missed angle, effect or strobe, and a lamp that goes out. Those are always listed.
- The new cues are the same with and without `--brief`.
- Once the CSV files have been read, the show fails to translate only if one of its rows does, or if
  one of its lamps has no row in the hang file.
- Each row gets its own lamp's correction. Without `--hang`, none is corrected or turned.
- A lamp's half turns change only between two of its rows that are both dark.
- Each passage takes the best number of half turns that it's allowed, by the four priorities above.
  So no other allowed number gives a smaller worst miss among its lit rows.
- The first lit row of each flipped passage gets a note of the flip, and no other row does.

**The files:**
- A profile has just the controls and ranges that its XML elements give, with their channels, values
  and amounts. Each tag, such as `reset`, `strobe` or `closed`, is read as that kind of range.
- No profile that's accepted has the same primary on two controls.
- A run that succeeds has saved cues.csv and checklist.txt from one translation, from the first
  profile to the second. It first checks that neither is an input, and it saves or removes no file
  of any other name.
- It saves or removes nothing until it has seen that the folder has no cues.csv, or has a
  checklist.txt.

The proofs start from the elements that Python returns, and from the csv library's definition of a
file's cells. They cover runs that finish, and don't rule out a panic or running out of memory.

## What's only tested
Random shows go from XML and CSV to the text of both new files, which is compared with a plain
model. Their lamps have up to three axes, uneven ranges with gaps, and channels in any order. Some
have a random hang file.
- Parsing the XML, reading its names and `rgb` colors, and that valid files are accepted.
- The message on repeated headings, and its line number.
- Reading the hang file: its columns, its values, and what's refused.
- That the command hands each input file's contents to its reader.
- The wording of each note, that the checklist has no other items, and the order of its cues.
- A brief checklist's second line, its order, that an empty cue has no heading, and the count of
  cues to check. Random shows' brief checklists are compared with their full ones, less the repeats.
- How bright a lit lamp is, its color, and the notes on those, apart from a lamp that goes out.
- The rest of the blackout rules, such as the order within step 2, that the dimmer is at 0 where the
  original's counts as 0, when the shutter stays open, that no other control closes in its place,
  that other dark cues keep their effects, that a flag may fall in steps, and that a lone switch
  stays on behind closed flags.
- That nothing is lost needlessly, since the proofs would allow a note in its place. The test is
  that a lamp stands in for itself with no notes. It has up to two controls for effects, and its
  colors, effects and angles don't share a control. On other lamps, a match can be missed and noted.
- The message that refuses two cells, the warning on several dimmers or heads, and where an unused
  axis rests.
- That an input is recognized through a link, that no link is written through, and that cues.csv is
  never beside another run's checklist, even after a crash or with two runs at once.
- The message and the exit code for a cues.csv with no checklist, and that a link counts as one.
