import random
import ./model_lamps { pick }

fn refusal(text: Str) -> Text {
  _ = read(text, 2) catch e { return e.reason }
  "accepted"
}

test "columns may come in any order, and labels are kept" {
  sheet = read("\u{feff}2,Lamp,fade,1,Cue\r\n255,FOH 1,\"3, slow\", 7 ,1.5\r\n", 2)
  expect sheet.rows == [
    Row {
      line: 2,
      cue: "1.5",
      lamp: "FOH 1",
      labels: ["FOH 1", "3, slow", "1.5"],
      frame: [7, 255],
    },
  ]
  expect sheet.text() == "Lamp,fade,Cue,1,2\nFOH 1,\"3, slow\",1.5,7,255\n"
}

test "a channel is a whole number from 0 to 255" {
  cell = each("256", "-1", "1.5", "", "FL", "99999999999999999999")
  expect refusal("cue,lamp,1,2\n1,a,0,0\n2,a,0,{cell}\n")
    == "line 3: channel 2 has to be a whole number from 0 to 255"
}

test refusal {
  "cue,lamp,1,2\n"          => "accepted"
  ""                        => "there has to be one column headed cue"
  "cue,Cue,lamp,1,2\n"      => "there has to be one column headed cue"
  "cue,lamp,1\n"            => "there has to be one column headed 2"
  "cue,lamp,1,2,3\n"        => "there's a column 3, but the original lamp's channels are 1 to 2"
  "cue,lamp,1,2\n ,a,0,0\n" => "line 2: a row needs its cue and its lamp"
}

expect refusal("cue,lamp,1,2\n1,a,0\n").contains("line 2")

test "what's written reads back the same" (note: Text, first: u8, second: u8) {
  row = Row { line: 2, cue: "1", lamp: "a", labels: ["1", "a", note], frame: [first, second] }
  sheet = Sheet { label_headings: ["cue", "lamp", "note"], channel_count: 2, rows: [row] }
  expect read(sheet.text(), 2) == sheet
}

test "a second file's headings are refused, however it writes them" (seed: u64) {
  var rng = random.new(seed)
  var names: List<Text> = [
    pick(edit rng, ["cue", "CUE"]),
    pick(edit rng, ["lamp", "Lamp"]),
    "1",
    "2",
  ]
  for label in ["fade", "", "3"] {
    if rng.below(3) == 0 { names.push(label) }
  }

  var cells = names.map(name => {
    quote = pick(edit rng, ["", "\""])
    "{quote}{pick(edit rng, ["", " "])}{name}{pick(edit rng, ["", " \t"])}{quote}"
  })

  if rng.below(4) == 0 { cells.push("\"two\nlines\"") }
  rng.shuffle(edit cells)
  (mark, end) = (pick(edit rng, ["", "\u{feff}"]), pick(edit rng, ["\n", "\r\n"]))
  first = "{mark}cue,lamp,note,1,2{end}1,a,\"two{end}lines\",0,0{end}{end}"
  second = mark + cells.join(",") + pick(edit rng, ["", "\r\n2,a,,0,0", "\n\""])
  expect refusal(first + second) == "line 5: this row repeats the headings"
}

expect read("cue,lamp,1\n1,A,255\nLamp,Cue,fade,1\nA,2,5,0\n", 1) fails InvalidSheet {
  reason: "line 3: this row repeats the headings",
}

test "a row that lacks any of the headings is a cue" {
  row = each("cue,a,1,2", "1,lamp,1,2", "cue,lamp,1,1", "lamp,cue,2,0", "cues,lamp,1,2")
  expect refusal("cue,lamp,1,2\n{row}\n") == "accepted"
}

test "other invalid CSV isn't taken for repeated headings" {
  (text, error) = each(
    ("cue,lamp,1,2,2\n", csv.ParseError { line: 1, kind: :duplicate_column }),
    ("\n\ncue,lamp,1,2,2\n", csv.ParseError { line: 3, kind: :duplicate_column }),
    ("cue,lamp,1,2\ncue,lamp,1\n", csv.ParseError { line: 2, kind: :wrong_cell_count }),
    ("cue,lamp,1,2\n\"cue,lamp,1,2\n", csv.ParseError { line: 2, kind: :unclosed_quote }),
  )
  expect refusal(text) == "{error}"
}
