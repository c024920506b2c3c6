import ./samples { label }

const header = "page,line,from,to,text,score,left,top,right,bottom"

fn refusal(text: Str) -> Text {
  _ = read(text) catch e { return "{e}" }
  "accepted"
}

test "rows become numbered choices, whatever their order" {
  book = read("{header}\n1a,1,1,2,,1,50,6,70,8\n1a,1,0,1,ཀ་,0.87316,1,2,3,4\n")
  expect book.entries.size == 1
  expect book.entries[0].line.choices == [
    Choice {
      number: 1,
      from: 0,
      to: 1,
      text: label("ཀ་"),
      score: 0.8732,
      area: Area { left: 1, top: 2, right: 3, bottom: 4 },
    },
    Choice {
      number: 2,
      from: 1,
      to: 2,
      text: label(""),
      score: 1.0,
      area: Area { left: 50, top: 6, right: 70, bottom: 8 },
    },
  ]
}

test "a line follows the one before it unless something is missing between them" {
  rows = ["9b,2,", "9b,1,", "10a,1,false", "9b,4,", "10b,2,", "12a,1,true", "12a,2,"]
  book = read(
    "page,line,after_gap,from,to,text,score,left,top,right,bottom\n"
      + rows.map(row => "{row},0,1,ཀ,1,0,0,1,1\n").join("")
  )
  expect book.entries.map(entry => "{entry.place} {entry.follows_previous}") == [
    "9b.1 false", "9b.2 true", "9b.4 false", "10a.1 true", "10b.2 false", "12a.1 false",
    "12a.2 true",
  ]
}

test "any one of a line's rows can mark a gap" {
  marked = each(0..3)
  rows = List.filled_by(3, i => "1a,2,0,1,ཀ,1,0,0,1,1,{i == marked}\n").join("")
  book = read("{header},after_gap\n1a,1,0,1,ཀ,1,0,0,1,1,\n{rows}")
  expect not book.entries[1].follows_previous
}

test "an area may have no width or height" {
  expect refusal("{header}\n1a,1,0,1,,1,5,7,5,7\n") == "accepted"
}

table BadRow  | row: Str                  | message: Str {
  blank_page  | " ,1,0,1,ཀ,1,0,0,1,1"     | "page: can't be blank, on line 2"
  line_zero   | "1a,0,0,1,ཀ,1,0,0,1,1"    | "line: must be 1 or more, on line 2"
  loop_back   | "1a,1,1,1,ཀ,1,0,0,1,1"    | "to: must be more than from, on line 2"
  percent     | "1a,1,0,1,ཀ,87,0,0,1,1"   | "score: must be from 0 to 1, on line 2"
  mirrored    | "1a,1,0,1,ཀ,1,2,0,1,1"    | "right: can't be less than left, on line 2"
  upside_down | "1a,1,0,1,ཀ,1,0,2,1,1"    | "bottom: can't be less than top, on line 2"
  no_start    | "1a,1,1,2,ཀ,1,0,0,1,1"    | "page 1a, line 1: no path leads from point 0 to point 2"
  empty       | ""                        | "the CSV file has no choices"
  negative    | "1a,1,-1,1,ཀ,1,0,0,1,1"   | "from: must be from 0 to 4294967295, on line 2"
  control     | "1a,1,0,1,ཀ\tཁ,1,0,0,1,1" | "text: must be one line of text, with no control characters, on line 2"
  short       | "1a,1,0,1"                | "a row has a different number of cells than the header, on line 2"
}

test "a bad row is refused, and the message says where it is" {
  bad = each(BadRow.all)
  expect refusal("{header}\n{bad.row}\n") == bad.message
}
