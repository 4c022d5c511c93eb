#!/bin/sh
# Runs the built program, $PROGRAM, with its real Python, on a show far larger than a real one.
set -eu

# The substitute counts its pan the other way, has half the travel, and has its channels reversed.
cat > original.xml <<'XML'
<fixture name="Original" channels="3">
  <control name="pan" channel="1" fine="2">
    <angle axis="pan" from="0" to="65535" start="0" end="655.35"/>
  </control>
  <control name="dimmer" channel="3"><brightness from="0" to="255" start="0" end="100"/></control>
</fixture>
XML
cat > substitute.xml <<'XML'
<fixture name="Substitute" channels="3">
  <control name="dimmer" channel="1"><brightness from="0" to="255" start="100" end="0"/></control>
  <control name="pan" channel="3" fine="2">
    <angle axis="pan" from="0" to="32767" start="327.67" end="0"/>
    <reset from="32768" to="65535"/>
  </control>
</fixture>
XML

# There's one cue for every value of the pan.
awk 'BEGIN {
  print "cue,lamp,1,2,3" > "cues.csv"
  print "cue,lamp,1,2,3" > "expected.csv"
  for (pan = 0; pan < 65536; pan++) {
    print pan ",a," int(pan / 256) "," pan % 256 "," pan % 251 > "cues.csv"
    value = pan > 32767 ? 0 : 32767 - pan
    print pan ",a," 255 - pan % 251 "," value % 256 "," int(value / 256) > "expected.csv"
    if (pan > 32767) print "Cue " pan > "expected-cues.txt"
  }
}'

"$PROGRAM" original.xml substitute.xml cues.csv out > summary
echo 'Translated 65,536 rows, with 32,768 cues to check in rehearsal.' | diff - summary
cmp expected.csv out/cues.csv
grep '^Cue ' out/checklist.txt | cmp - expected-cues.txt
test "$(grep -c 'OUT OF REACH, and becomes pan 327.67°' out/checklist.txt)" = 32768

# Hung a whole turn off, the lamp turns back. Its rows are one long passage, whose worst lit miss
# is 327.68° with two half turns, and 359.99° with none.
printf 'lamp,pan offset,reach\na,-360,flip\n' > hang.csv
"$PROGRAM" --hang hang.csv original.xml substitute.xml cues.csv hung > summary
cmp expected.csv hung/cues.csv
cmp out/checklist.txt hung/checklist.txt

# The hang file isn't overwritten, even when it's named through a link.
cp hang.csv hung/checklist.txt
ln -s hung/checklist.txt hang-link.csv
code=0
"$PROGRAM" original.xml substitute.xml cues.csv hung --hang hang-link.csv 2> error || code=$?
test "$code" = 2
grep -q 'would be overwritten' error
cmp hang.csv hung/checklist.txt

# An input isn't overwritten, even when it's named through a link.
ln -s out/cues.csv link.csv
code=0
"$PROGRAM" substitute.xml original.xml link.csv out 2> error || code=$?
test "$code" = 2
grep -q 'would be overwritten' error
cmp expected.csv out/cues.csv

# A link under an output's name is replaced, and what it led to is left alone.
for target in cues.csv my-notes.txt; do
  rm -rf linked
  mkdir linked
  echo mine > linked/my-notes.txt
  ln -s "$target" linked/checklist.txt
  "$PROGRAM" original.xml substitute.xml cues.csv linked > summary
  cmp out/checklist.txt linked/checklist.txt
  cmp expected.csv linked/cues.csv
  echo mine | cmp - linked/my-notes.txt
done

# A link named cues.csv stays if it has no checklist beside it, wherever it leads.
for target in act1.csv missing.csv cues.csv ../expected.csv ../missing.csv; do
  rm -rf lone
  mkdir lone
  echo mine > lone/act1.csv
  ln -s "$target" lone/cues.csv
  code=0
  "$PROGRAM" original.xml substitute.xml cues.csv lone 2> error || code=$?
  test "$code" = 2
  grep -q 'would be overwritten' error
  test "$(readlink lone/cues.csv)" = "$target"
  test "$(ls -A lone | wc -l)" -eq 2
  echo mine | cmp - lone/act1.csv
done

# 24 lamps hold each of two levels for twenty cues, and the substitute is only a switch. Lamp n
# changes at cues n, n + 20 and so on, up to lamp 10. The others never change.
cat > switch.xml <<'XML'
<fixture name="Switch" channels="2">
  <control name="relay" channel="1"><brightness from="0" to="1" start="0" end="100"/></control>
  <control name="pan" channel="2">
    <angle axis="pan" from="0" to="255" start="0" end="255"/>
  </control>
</fixture>
XML
awk 'BEGIN {
  print "cue,lamp,1,2,3" > "held.csv"
  for (cue = 1; cue <= 3000; cue++) {
    for (lamp = 1; lamp <= 24; lamp++) {
      is_high = lamp <= 10 && int((cue + 20 - lamp) / 20) % 2
      print cue "," lamp ",0,0," (is_high ? 204 : 153) > "held.csv"
    }
    if (cue % 20 >= 1 && cue % 20 <= 10) print "Cue " cue > "changes.txt"
  }
}'

"$PROGRAM" original.xml switch.xml held.csv full > summary
echo 'Translated 72,000 rows, with 3,000 cues to check in rehearsal.' | diff - summary
"$PROGRAM" --brief original.xml switch.xml held.csv brief > summary
echo 'Translated 72,000 rows, with 1,500 cues to check in rehearsal.' | diff - summary
cmp full/cues.csv brief/cues.csv
grep '^Cue ' brief/checklist.txt | cmp - changes.txt
test "$(grep -c '^  . . [0-9]*: brightness' brief/checklist.txt)" = 1500
