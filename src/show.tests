import ./lamps { dimmer, house_spot, lamp, one_range_switch, percent_dimmer, touring_spot }
import ./profile_xml

const example: [u8] = embed "../examples/cues.csv"

fn checklist_for(
  original: Profile,
  substitute: Profile,
  cues: Str,
  is_brief: Bool = false,
) -> Text {
  translate_show(original, substitute, cues, is_brief: is_brief).checklist
    .text(original, substitute)
}

test "the example show" {
  cues = example.utf8() else panic("the example is text")
  expect translate_show(touring_spot(), house_spot(), cues).cues.text() == """
    cue,lamp,fade,1,2,3,4,5,6,7,8,9
    1,Left,0,228,0,0,128,127,0,255,0,0
    1,Right,0,228,0,0,128,127,0,255,0,0
    2,Left,5,228,204,204,166,190,102,214,49,24
    2,Right,5,228,204,204,89,190,153,214,49,24
    3,Left,8,228,153,153,255,190,255,214,69,0
    3,Right,8,228,153,153,89,190,153,214,69,0
    4,Left,0,100,255,255,128,127,0,255,0,0
    4,Right,0,228,255,255,128,127,0,255,0,0
    5,Left,0,14,255,255,128,127,0,255,0,0
    5,Right,0,14,255,255,128,0,0,0,0,0

    """
  expect checklist_for(touring_spot(), house_spot(), cues) == """
    Rehearsal checklist: Heron Spot in place of Comet 700

    Cue 3
      [ ] Left: pan 216.004° is OUT OF REACH, and becomes pan 180°
      [ ] Left, Right: "waves" can't be reproduced, and is left out
      [ ] Left, Right: color #5fc3ff becomes #80b0ff (steel blue)

    Cue 4
      [ ] Right: strobe at 20 Hz can't be reproduced, and is left out

    Cue 5
      [ ] Right: tilt 135° is OUT OF REACH, and becomes tilt 110°
      [ ] Right: the reset isn't sent, so do it by hand if it's needed

    """
}

test "a pan arrives whole on reversed channels, and a strobe that's too fast is listed" {
  original = profile_xml.read("""
    <fixture name='Tour' channels='3'>
      <control name='pan' channel='1' fine='2'>
        <angle axis='pan' from='0' to='65535' start='0' end='655.35'/>
      </control>
      <control name='shutter' channel='3'>
        <closed from='0' to='9'/><open from='10' to='100'/>
        <strobe from='101' to='120' start='1' end='20'/>
      </control>
    </fixture>
    """)
  substitute = profile_xml.read("""
    <fixture name='House' channels='3'>
      <control name='shutter' channel='1'>
        <closed from='0' to='10'/><strobe from='11' to='20' start='1' end='10'/>
        <open from='100' to='200'/>
      </control>
      <control name='pan' channel='3' fine='2'>
        <angle axis='pan' from='0' to='50000' start='500' end='0'/>
      </control>
    </fixture>
    """)
  show = translate_show(original, substitute, "cue,lamp,1,2,3\n1,A,117,48,105\n2,A,117,48,120\n")
  expect show.cues.text() == "cue,lamp,1,2,3\n1,A,15,32,78\n2,A,150,32,78\n"
  expect show.checklist.cue_count() == 1
}

test "a faithful show says so, and names an axis that it never sets" {
  zoom = "<angle axis='zoom' from='0' to='255' start='10' end='40'/>"
  expect checklist_for(lamp([percent_dimmer]), lamp([zoom, percent_dimmer]), "cue,lamp,1\n1,a,50")
    == """
      Rehearsal checklist: Lamp in place of Lamp

      [ ] The show never sets zoom, so check where it rests.

      No cue needed an approximation.

      """
}

test "a cue's rows are gathered, and a name can't add a line" {
  original = lamp([percent_dimmer, "<effect name='iris' from='0' to='100' start='0' end='100'/>"])
  substitute = lamp([
    one_range_switch,
    "<effect name='iris' from='0' to='50' start='0' end='50'/>",
    "<effect name='dots' from='0' to='255'/>",
  ])

  expect checklist_for(original, substitute, "cue,lamp,1,2\n9,a,1,0\n2,\"b\nc\",100,80\n9,d,70,0")
    == """
      Rehearsal checklist: Lamp in place of Lamp

      Cue 9
        [ ] a: brightness 1% becomes dark
        [ ] a, d: "dots" can't be taken out
        [ ] d: brightness 70% becomes 100%

      Cue 2
        [ ] b\u{fffd}c: "iris" at 80 can't be reproduced, and becomes "iris" at 50
        [ ] b\u{fffd}c: "dots" can't be taken out

      """
}

test "cues come in the order of their first items, even if the sheet is sorted by lamp" {
  cues = "cue,lamp,1\n1,a,100\n2,a,70\n1,b,70\n2,b,100"
  checklist = checklist_for(lamp([percent_dimmer]), lamp([one_range_switch]), cues)
  expect checklist.lines().filter(line => line.starts_with("Cue ")) == ["Cue 2", "Cue 1"]
}

test "a row that can't be translated refuses the show" {
  expect translate_show(
    lamp([percent_dimmer]),
    house_spot(),
    "cue,lamp,1\n1,a,0\n2,a,101",
  ) fails InvalidSheet {
    reason: `line 3: cue 2, lamp a: the original's profile has no range for 101 on "c1"`,
  }

  always_on = lamp(["<open from='0' to='255'/>"])
  expect translate_show(
    lamp([percent_dimmer]),
    always_on,
    "cue,lamp,1\n1,a,9\n2,a,0",
  ) fails InvalidSheet {
    reason: "line 3: cue 2, lamp a: it's dark, and the substitute has no way to go dark",
  }
}

test "a value just past the end of a range refuses the show" {
  original = lamp([dimmer, "<open from='0' to='9'/><effect name='leaves' from='20' to='29'/>"])
  cues = "cue,lamp,1,2\n1,A,255,9\n2,A,255,10\n"
  expect translate_show(original, lamp([dimmer]), cues) fails InvalidSheet {
    reason: `line 3: cue 2, lamp A: the original's profile has no range for 10 on "c2"`,
  }
}

test "an angle that's one step out of reach doesn't look like the limit itself" {
  cues = "cue,lamp,1,2,3,4,5,6,7,8,9,10,11,12\n1,a,213,85,128,0,0,0,0,0,0,0,0,0"
  expect checklist_for(touring_spot(), house_spot(), cues)
    .contains("a: pan 180.004° is OUT OF REACH, and becomes pan 180°")
}

test "an item names the setting that stands in, and not another control that's at rest" {
  frost = "<effect name='frost' from='0' to='100' start='0' end='100'/>"
  substitute = lamp([
    "<effect name='frost' from='0' to='20' start='0' end='20'/>",
    "<effect name='frost' from='0' to='50' start='0' end='50'/>",
  ])

  expect checklist_for(lamp([frost]), substitute, "cue,lamp,1\n1,a,80")
    .contains(`a: "frost" at 80 can't be reproduced, and becomes "frost" at 50`)
}

test "a blinder with two dimmers isn't passed as faithful" {
  expect checklist_for(
    lamp([percent_dimmer]),
    lamp([percent_dimmer, percent_dimmer]),
    "cue,lamp,1\n1,a,0",
  ) == """
    Rehearsal checklist: Lamp in place of Lamp

    [ ] The substitute has several controls for brightness, which are taken to act on one beam.
        If they're separate cells or heads, the cues are WRONG, and a blackout may be lit.

    No cue needed an approximation.

    """
}

test "a brief checklist says so on its second line, above the notices" {
  zoom = "<angle axis='zoom' from='0' to='255' start='10' end='40'/>"
  expect checklist_for(
    lamp([percent_dimmer]),
    lamp([zoom, percent_dimmer, percent_dimmer]),
    "cue,lamp,1\n1,a,0",
    is_brief: true,
  ) == """
    Rehearsal checklist: Lamp in place of Lamp
    Brief: an item may still apply in the cues that follow it.

    [ ] The substitute has several controls for brightness, which are taken to act on one beam.
        If they're separate cells or heads, the cues are WRONG, and a blackout may be lit.

    [ ] The show never sets zoom, so check where it rests.

    No cue needed an approximation.

    """
}

test "a brief checklist repeats a lost angle, effect, strobe or beam, and nothing else" {
  original = lamp([
    percent_dimmer,
    "<angle axis='pan' from='0' to='200' start='0' end='200'/>",
    "<effect name='frost' from='0' to='100' start='0' end='100'/>",
    "<open from='0' to='0'/><strobe from='1' to='20' start='1' end='20'/>",
    "<idle from='0' to='0'/><reset from='1' to='1'/>",
  ])

  substitute = lamp([
    one_range_switch,
    "<angle axis='pan' from='0' to='10' start='0' end='100'/>",
    "<effect name='dots' from='0' to='255'/>",
  ])

  cues = """
    cue,lamp,1,2,3,4,5
    1,a,70,150,40,5,1
    1,b,1,13,0,0,0
    1,dark,0,150,0,0,1
    2,a,70,150,40,5,1
    2,b,1,13,0,0,0
    2,dark,0,150,0,0,1
    """
  expect checklist_for(original, substitute, cues, is_brief: true) == """
    Rehearsal checklist: Lamp in place of Lamp
    Brief: an item may still apply in the cues that follow it.

    Cue 1
      [ ] a, dark: pan 150° is OUT OF REACH, and becomes pan 100°
      [ ] a: "frost" at 40 can't be reproduced, and is left out
      [ ] a: strobe at 5 Hz can't be reproduced, and is left out
      [ ] a, dark: the reset isn't sent, so do it by hand if it's needed
      [ ] a: brightness 70% becomes 100%
      [ ] a, b: "dots" can't be taken out
      [ ] b: pan 13° can't be reproduced, and becomes pan 10°
      [ ] b: brightness 1% becomes dark

    Cue 2
      [ ] a, dark: pan 150° is OUT OF REACH, and becomes pan 100°
      [ ] a: "frost" at 40 can't be reproduced, and is left out
      [ ] a: strobe at 5 Hz can't be reproduced, and is left out
      [ ] b: pan 13° can't be reproduced, and becomes pan 10°
      [ ] b: brightness 1% becomes dark

    """
}

test "a brief checklist keeps its cues in order when the sheet is sorted by lamp" {
  switch = lamp([one_range_switch])
  cues = "cue,lamp,1\n1,a,70\n2,a,70\n3,a,80\n1,b,100\n2,b,60\n3,b,60"
  expect checklist_for(lamp([percent_dimmer]), switch, cues, is_brief: true) == """
    Rehearsal checklist: Lamp in place of Lamp
    Brief: an item may still apply in the cues that follow it.

    Cue 1
      [ ] a: brightness 70% becomes 100%

    Cue 2
      [ ] b: brightness 60% becomes 100%

    Cue 3
      [ ] a: brightness 80% becomes 100%

    """
}
