import ./mount { Correction }

fn refusal(text: Str) -> Text {
  _ = read(text) catch e { return e.reason }
  "accepted"
}

test "each column sets its own part of the mount" {
  hang = read("""
    lamp,pan offset,tilt offset,pan invert,tilt invert,reach
    Left,90,-2.5,yes,no,flip
    Right,-360,+3.6E2,no,yes,turn
    """)
  expect hang.mounts["Left"] == Mount {
    pan: Correction { is_inverted: true, offset: 90 },
    tilt: Correction { offset: -2.5 },
    reach: :flip,
  }

  expect hang.mounts["Right"] == Mount {
    pan: Correction { offset: -360 },
    tilt: Correction { is_inverted: true, offset: 360 },
    reach: :turn,
  }
}

test "a blank cell or a missing column means 0, no or stop" {
  headings = "lamp,pan offset,tilt offset,pan invert,tilt invert,reach"
  expect read(each("lamp\nA", "{headings}\nA,, ,,, ")) == read("{headings}\nA,0,0,no,no,stop")
}

test "order, spaces and case are ignored, except for the case of a lamp's name" {
  hang = read("\u{feff}Reach, LAMP ,Tilt Invert\r\n FLIP , Brücke 1 , Yes\r\n\r\n,brücke 1,NO\r\n")
  expect hang.mounts == Map.of_pairs([
    ("Brücke 1", Mount { tilt: Correction { is_inverted: true }, reach: :flip }),
    ("brücke 1", Mount {}),
  ])
}

test "an offset is a number from -360 to 360, as in a profile" {
  column = each("pan offset", "tilt offset")
  cell = each("360.000001", "-360.000001", "0.0000001", "90°", "nan", "1e99", "\"1,5\"")
  expect refusal("lamp,{column}\nA,{cell}")
    == "line 2: lamp A: {column} has to be a number from -360 to 360, with at most six places"
}

test refusal {
  "lamp"                  => "accepted"
  ""                      => "there has to be a column headed lamp"
  "reach\nflip"           => "there has to be a column headed lamp"
  "lamp,pan ofset"        => `there's an unknown column, "pan ofset"`
  "lamp,"                 => `there's an unknown column, ""`
  "lamp,reach,reach"      => "there's more than one column headed reach"
  "lamp, Lamp"            => "there's more than one column headed lamp"
  "lamp,reach\n ,flip"    => "line 2: a row needs its lamp"
  "reach,lamp\nflip"      => "line 2: a row needs its lamp"
  "lamp\nA\nB\n A"        => "line 4: lamp A: it already has a row"
  "lamp,reach\nA"         => "line 2: lamp A: it needs one cell for each column"
  "lamp\nA,flip"          => "line 2: lamp A: it needs one cell for each column"
  "lamp,reach\nA,spin"    => "line 2: lamp A: reach has to be stop, turn or flip"
  "lamp,pan invert\nA,1"  => "line 2: lamp A: pan invert has to be yes or no"
  "lamp,tilt invert\nA,y" => "line 2: lamp A: tilt invert has to be yes or no"
}

expect refusal("lamp\n\"A").contains("line 2")
