# Notes

## Open questions about the spec
- **Which file formats?** The spec names none, so the program has its own XML profile and a CSV cue
  sheet. Profiles in a maker's or a desk's format have to be rewritten.
- **May a strobe be carried over at all?** We say yes, but only as a match and never as an
  approximation. Otherwise the substitute burns steadily, and the checklist says so.
- **May a reset be carried over?** We say no. One model's reset isn't another's, so it's listed on
  the checklist for the operator to do by hand.
- **Is a pan of 200° within the reach of a lamp that can turn to -160°?** We say no. The lamp would
  swing the other way round to get there, so it stops at its limit and the cue is reported.
- **Do the rules cover fades?** We say they cover the cues. A desk that fades a shutter channel from
  one cue to the next may pass through a strobe range, so set such channels to snap.

## Rules that must always hold
1. Every channel of a new cue is a whole number from 0 to 255, and a value that's spread over two
   channels arrives whole.
2. A lamp that's dark in a cue is dark in the new cue.
3. The substitute never resets, and only strobes where the show strobes, at the show's rate.
4. Every angle that the substitute can't reach is on the checklist, with its cue.
5. Every effect that the audience would miss is on the checklist, with its cue.
6. My input files are never overwritten, and new cues never sit beside another run's checklist.
