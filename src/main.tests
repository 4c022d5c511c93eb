// These tests run the real main on a simulated machine.
import server/scenarios { CommandResult, check_concurrent, run_command, write_file }
import ./lamps { dimmer, emitters, lamp_xml, percent_dimmer, sweep }

const dimmer_xml = lamp_xml([dimmer], "Dimmer")
const switch_xml = lamp_xml(["<open from='0' to='0'/><closed from='1' to='1'/>"], "Switch")

const cues = "cue,lamp,1\n1,a,51\n2,a,0\n"
const switch_cues = "cue,lamp,1\n1,a,0\n2,a,1\n"
const switch_checklist = """
  Rehearsal checklist: Switch in place of Dimmer

  Cue 1
    [ ] a: brightness 20% becomes 100%

  """

fn with_tool(scene: fn()) {
  files = [
    ("dimmer.xml", dimmer_xml.bytes),
    ("switch.xml", switch_xml.bytes),
    ("show/cues.csv", cues.bytes),
  ]
  scenarios.run(main, autostart: false, files: files, scene)
}

fn refusal(exit_code: u8, message: Str) -> CommandResult {
  CommandResult { exit_code, stderr: "relight: {message}\n" }
}

test "it writes new cues and a checklist" with scenarios {
  with_tool(() => {
    expect run_command("dimmer.xml switch.xml show/cues.csv out")
      == CommandResult { stdout: "Translated 2 rows, with 1 cue to check in rehearsal.\n" }
    expect scenarios.read_file("out/cues.csv") == switch_cues
    expect scenarios.read_file("out/checklist.txt") == switch_checklist
  })
}

test "bad input is named, and leaves the last run's files alone" with scenarios {
  with_tool(() => {
    expect run_command("dimmer.xml switch.xml show/cues.csv out").exit_code == 0
    write_file("bad.xml", "<fixture")
    write_file("bad.csv", "cue,lamp,1\n1,a,256\n")
    write_file("latin.csv", [0xe9])
    expect run_command("dimmer.xml bad.xml show/cues.csv out")
      == refusal(1, "bad.xml: unclosed token: line 1, column 0")
    expect run_command("dimmer.xml switch.xml bad.csv out")
      == refusal(1, "bad.csv: line 2: channel 1 has to be a whole number from 0 to 255")
    expect run_command("dimmer.xml switch.xml latin.csv out")
      == refusal(1, "latin.csv: it isn't UTF-8")
    expect run_command("x.xml switch.xml show/cues.csv out")
      == refusal(2, "x.xml: no such file or folder")
    expect run_command("dimmer.xml").exit_code == 2
    expect scenarios.read_file("out/cues.csv") == switch_cues
    expect scenarios.read_file("out/checklist.txt") == switch_checklist
  })
}

test "a bar with two cells is refused, as the original or the substitute" with scenarios {
  with_tool(() => {
    write_file("par.xml", lamp_xml(emitters))
    write_file("bar.xml", lamp_xml(emitters + emitters))
    write_file("par.csv", "cue,lamp,1,2,3\n1,A,255,0,0\n2,A,0,0,0\n")
    write_file("bar.csv", "cue,lamp,1,2,3,4,5,6\n1,A,0,0,0,0,0,0\n")
    for inputs in ["par.xml bar.xml par.csv", "bar.xml par.xml bar.csv"] {
      expect run_command("{inputs} out")
        == refusal(1, `bar.xml: red is on both "c1" and "c4", so describe just one cell`)
      expect scenarios.read_file("out/cues.csv") is none
      expect scenarios.read_file("out/checklist.txt") is none
    }
  })
}

test "two acts' files that were joined are refused at the second's headings" with scenarios {
  with_tool(() => {
    write_file("spot.xml", lamp_xml([dimmer, dimmer]))
    write_file("acts.csv", "cue,lamp,1,2\n1,A,255,10\ncue,lamp,2,1\n2,A,153,0\n")
    expect run_command("spot.xml spot.xml acts.csv out")
      == refusal(1, "acts.csv: line 3: this row repeats the headings")
    expect scenarios.read_file("out/cues.csv") is none
    expect scenarios.read_file("out/checklist.txt") is none
  })
}

const headings = "cue,lamp,1,2,3\n"

// The pan moves 2° a step and the tilt 1°. The original's are both 0° at 125, and the substitute's
// at 90 and 110.
fn run_hung(rows: Str, hang: [u8], hang_path: Str = "hang.csv") -> CommandResult {
  tour: List<Text> = [
    sweep("pan", -250, 250, last: 250),
    sweep("tilt", -125, 125, last: 250),
    dimmer,
  ]
  house: List<Text> = [
    sweep("pan", -180, 180, last: 180),
    sweep("tilt", -110, 110, last: 220),
    dimmer,
  ]
  write_file("tour.xml", lamp_xml(tour, "Mover 250"))
  write_file("house.xml", lamp_xml(house, "Mover 180"))
  write_file("cues.csv", headings + rows)
  write_file(hang_path, hang)
  run_command("tour.xml house.xml cues.csv out --hang {hang_path}")
}

fn check_hung(rows: Str, listed: Str) {
  expect scenarios.read_file("out/cues.csv") == headings + rows
  expect scenarios.read_file("out/checklist.txt")
    == "Rehearsal checklist: Mover 180 in place of Mover 250\n\n{listed}\n"
}

test "each lamp is corrected by its own row, lit or dark" with scenarios {
  with_tool(() => {
    hang = """
      lamp,pan offset,tilt offset,pan invert,tilt invert,reach
      A,90,-5,yes,no,stop
      B,,2.0,,yes,turn
      C,,,,,
      Spare,10,,,,flip
      """
    expect run_hung("1,A,140,165,255\n1,B,233,175,255\n1,C,135,185,255\n2,A,75,166,0\n", hang)
      == CommandResult { stdout: "Translated 4 rows, with 1 cue to check in rehearsal.\n" }
    check_hung(
      "1,A,120,145,255\n1,B,18,62,255\n1,C,100,170,255\n2,A,180,146,0\n",
      "Cue 2\n  [ ] A: pan 190° is OUT OF REACH, and becomes pan 180°",
    )
  })
}

test "a flipped passage is listed once, under its first lit row" with scenarios {
  with_tool(() => {
    first = "1,A,210,165,0\n2,A,210,166,255\n3,A,233,175,255\n4,A,233,176,0\n"
    second = "5,A,225,155,0\n6,A,225,156,255\n"
    expect run_hung(first + second, "Reach, Lamp ,tilt offset\n FLIP ,A,5\n")
      == CommandResult { stdout: "Translated 6 rows, with 1 cue to check in rehearsal.\n" }

    flipped = "1,A,85,65,0\n2,A,85,64,255\n3,A,108,55,255\n4,A,108,54,0\n"
    turned = "5,A,10,145,0\n6,A,10,146,255\n"
    check_hung(flipped + turned, "Cue 2\n  [ ] A: flipped over, so any pattern is upside down")
  })
}

test "a lamp doesn't swing round in a fade, even to reach a lit cue" with scenarios {
  with_tool(() => {
    rows = """
      1,A,210,165,255
      1,B,215,135,255
      2,A,225,170,0
      2,B,215,136,0
      3,A,233,175,255
      3,B,220,137,0
      """
    expect run_hung(rows, "lamp,reach\nA,turn\nB,turn\n")
      == CommandResult { stdout: "Translated 6 rows, with 1 cue to check in rehearsal.\n" }
    check_hung(
      "1,A,0,150,255\n1,B,180,120,255\n2,A,10,155,0\n2,B,180,121,0\n3,A,18,160,255\n3,B,5,122,0\n",
      "Cue 1\n  [ ] A: pan -190° is OUT OF REACH, and becomes pan -180°",
    )
  })
}

test "a bad hang file is named, and nothing is written" with scenarios {
  with_tool(() => {
    rows = "1,Left,125,125,255\n1,Right,125,125,255\n"
    for name in ["Rihgt", "right"] {
      expect run_hung(rows, "lamp,pan offset\nLeft,90\n{name},90\n")
        == refusal(1, "hang.csv: lamp Right is in the show, but has no row")
    }

    expect run_hung(rows, "lamp,pan ofset\nLeft,90\nRight,90\n")
      == refusal(1, `hang.csv: there's an unknown column, "pan ofset"`)
    expect run_hung(rows, [0xe9]) == refusal(1, "hang.csv: it isn't UTF-8")
    expect run_hung("1,Left,0,0,256\n", "lamp\nLeft")
      == refusal(1, "cues.csv: line 2: channel 3 has to be a whole number from 0 to 255")
    expect run_hung("1,Left,251,0,0\n", "lamp\nLeft") == refusal(
      1,
      `cues.csv: line 2: cue 1, lamp Left: the original's profile has no range for 251 on "c1"`,
    )
    expect run_command("dimmer.xml switch.xml show/cues.csv out --hang x.csv")
      == refusal(2, "x.csv: no such file or folder")
    expect scenarios.read_file("out/cues.csv") is none
    expect scenarios.read_file("out/checklist.txt") is none
  })
}

const wheel = """
  <open from='0' to='9'/>
  <color name='red' rgb='#ff0000' from='10' to='19'/>
  <color name='blue' rgb='#0000ff' from='20' to='29'/>
  """

// The original has a color wheel, and the substitute is a plain dimmer that ends at `top` percent.
fn run_colored(rows: Str, options: Str = "--brief", top: Int = 100) -> CommandResult {
  write_file("tour.xml", lamp_xml([percent_dimmer, wheel]))
  write_file("house.xml", lamp_xml(["<brightness from='0' to='{top}' start='0' end='{top}'/>"]))
  write_file("cues.csv", "cue,lamp,1,2\n" + rows)
  run_command("tour.xml house.xml cues.csv out {options}")
}

fn summary(rows: Int, cues_to_check: Str) -> CommandResult {
  CommandResult { stdout: "Translated {rows} rows, with {cues_to_check} to check in rehearsal.\n" }
}

const title = "Rehearsal checklist: Lamp in place of Lamp\n"
const red = "color #ff0000 (red) becomes #ffffff"
const blue = "color #0000ff (blue) becomes #ffffff"

fn section(cue: Int, lines: [Text]) -> Text {
  "\nCue {cue}\n" + lines.map(line => "  [ ] {line}\n").join("")
}

fn check_brief(sections: [Text]) {
  expect scenarios.read_file("out/checklist.txt")
    == "{title}Brief: an item may still apply in the cues that follow it.\n{sections.join("")}"
}

test "--brief lists a held color once, and writes the same cues" with scenarios {
  with_tool(() => {
    rows = "1,A,100,10\n2,A,60,10\n3,A,60,15\n"
    new_cues = "cue,lamp,1\n1,A,100\n2,A,60\n3,A,60\n"
    expect run_colored(rows) == summary(3, "1 cue")
    expect scenarios.read_file("out/cues.csv") == new_cues
    check_brief([section(1, ["A: {red}"])])

    expect run_colored(rows, "") == summary(3, "3 cues")
    expect scenarios.read_file("out/cues.csv") == new_cues
    expect scenarios.read_file("out/checklist.txt")
      == title + [1, 2, 3].map(cue => section(cue, ["A: {red}"])).join("")
    expect run_colored(rows, "--brief=yes").exit_code == 2
  })
}

test "--brief lists an item again when it comes back" with scenarios {
  with_tool(() => {
    reds = "1,A,100,10\n2,A,100,10\n3,A,0,10\n4,A,100,10\n"
    blues = "5,A,100,20\n6,A,100,20\n7,A,100,0\n8,A,100,20\n"
    expect run_colored(reds + blues) == summary(8, "4 cues")
    check_brief([
      section(1, ["A: {red}"]),
      section(4, ["A: {red}"]),
      section(5, ["A: {blue}"]),
      section(8, ["A: {blue}"]),
    ])
  })
}

test "--brief goes by each lamp's own rows, in the sheet's order" with scenarios {
  with_tool(() => {
    rows = "1,A,100,10\n1,B,100,0\n2,A,100,10\n2,B,100,10\n3,B,100,10\n4,A,100,10\n4,B,100,10\n"
    expect run_colored(rows) == summary(7, "2 cues")
    check_brief([section(1, ["A: {red}"]), section(2, ["B: {red}"])])

    expect run_colored("1,A,100,10\n3,A,100,10\n2,A,100,0\n") == summary(3, "1 cue")
    check_brief([section(1, ["A: {red}"])])
  })
}

test "--brief compares each item word for word" with scenarios {
  with_tool(() => {
    rows = "1,A,100,10\n2,A,100,10\n3,A,90,10\n4,A,50,10\n5,A,50,0\n"
    expect run_colored(rows, top: 80) == summary(5, "2 cues")
    expect scenarios.read_file("out/cues.csv")
      == "cue,lamp,1\n1,A,80\n2,A,80\n3,A,80\n4,A,50\n5,A,50\n"
    check_brief([
      section(1, ["A: brightness 100% becomes 80%", "A: {red}"]),
      section(3, ["A: brightness 90% becomes 80%"]),
    ])

    expect run_command("house.xml house.xml out/cues.csv again --brief") == summary(5, "0 cues")
  })
}

test "--brief works with --hang, and lists each flip" with scenarios {
  with_tool(() => {
    (wide, narrow) = (sweep("pan", -180, 180, last: 180), sweep("pan", -90, 90, last: 180))
    tilt = sweep("tilt", -100, 100, last: 200)
    write_file("tour.xml", lamp_xml([percent_dimmer, wheel, wide, tilt]))
    write_file("house.xml", lamp_xml([percent_dimmer, narrow, tilt]))
    write_file("hang.csv", "lamp,reach\nA,flip\n")
    first = "1,A,100,10,160,120\n2,A,100,10,165,120\n3,A,0,10,165,120\n"
    write_file("cues.csv", "cue,lamp,1,2,3,4\n{first}4,A,0,0,20,120\n5,A,100,0,20,120\n")
    expect run_command("tour.xml house.xml cues.csv out --brief --hang hang.csv")
      == summary(5, "2 cues")

    flip = "A: flipped over, so any pattern is upside down"
    check_brief([section(1, ["A: {red}", flip]), section(5, [flip])])
  })
}

test "the hang file is never overwritten" with scenarios {
  path = each("out/cues.csv", "out/checklist.txt")
  with_tool(() => {
    expect run_hung("1,A,125,125,255\n", "lamp\nA", path)
      == refusal(2, "{path} would be overwritten, so choose another folder")
    expect scenarios.read_file(path) == "lamp\nA"
  })
}

test "an input is never overwritten" with scenarios {
  with_tool(() => {
    expect run_command("dimmer.xml switch.xml show/cues.csv show")
      == refusal(2, "show/cues.csv would be overwritten, so choose another folder")
    expect scenarios.read_file("show/cues.csv") == cues

    write_file("odd/checklist.txt", dimmer_xml)
    expect run_command("odd/checklist.txt switch.xml show/cues.csv odd").exit_code == 2
    expect run_command("dimmer.xml odd/checklist.txt show/cues.csv odd").exit_code == 2
    expect scenarios.read_file("odd/checklist.txt") == dimmer_xml
  })
}

test "a cues.csv with no checklist beside it is left alone" with scenarios {
  with_tool(() => {
    write_file("show/act2.csv", "cue,lamp,1\n3,a,128\n")
    expect run_command("dimmer.xml dimmer.xml show/act2.csv show") == refusal(
      2,
      "show/cues.csv has no checklist.txt beside it and would be overwritten, so choose another folder",
    )
    expect scenarios.read_file("show/cues.csv") == cues
    expect scenarios.read_file("show/checklist.txt") is none

    write_file("show/checklist.txt", "")
    expect run_command("dimmer.xml dimmer.xml show/act2.csv show").exit_code == 0
    expect scenarios.read_file("show/cues.csv") == "cue,lamp,1\n3,a,128\n"
  })
}

test "cues aren't left without their checklist when it can't be written" with scenarios {
  with_tool(() => {
    write_file("out/cues.csv", "old")
    write_file("out/checklist.txt/in-the-way", "")
    expect run_command("dimmer.xml switch.xml show/cues.csv out").exit_code == 3
    expect scenarios.read_file("out/cues.csv") is none
  })
}

test "two runs into one folder act as if one ran after the other" with scenarios {
  is_used = each(false, true)
  with_tool(() => {
    if is_used {
      write_file("out/cues.csv", "old cues")
      write_file("out/checklist.txt", "old checklist")
    }

    check_concurrent(
      "dimmer.xml switch.xml show/cues.csv out",
      "dimmer.xml dimmer.xml show/cues.csv out",
    )
  })
}

test "whatever fails, cues.csv is never beside another run's checklist" with scenarios {
  with_tool(() => {
    write_file("out/cues.csv", "old cues")
    write_file("out/checklist.txt", "old checklist")
    simulate(() => { _ = run_command("dimmer.xml switch.xml show/cues.csv out") })

    checklist = scenarios.read_file("out/checklist.txt")
    if scenarios.read_file("out/cues.csv") is some(saved) {
      expect (saved == "old cues" and checklist == "old checklist")
        or (saved == switch_cues and checklist == switch_checklist)
    }

    expect scenarios.read_file("show/cues.csv") == cues
  })
}

test "whatever fails, a cues.csv with no checklist beside it stays so" with scenarios {
  with_tool(() => {
    write_file("out/cues.csv", "act 1")
    simulate(() => { _ = run_command("dimmer.xml switch.xml show/cues.csv out") })

    expect scenarios.read_file("out/cues.csv") == "act 1"
    expect scenarios.read_file("out/checklist.txt") is none
  })
}
