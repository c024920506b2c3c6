import random
import server/scenarios { CommandResult, read_file, run_command, write_file }
import /src/main { no_match, output, refused, sample, with_book, with_machine }
import /src/samples { csv_header }

test "pack reads standard input, and never replaces a file" with scenarios {
  with_book(() => {
    expect run_command("pack - other", input: sample).exit_code == 0
    expect output("read other") == output("read book")

    write_file("notes", "precious")
    expect run_command("pack scan.csv notes") == refused("notes: it already exists")
    expect read_file("notes") == "precious"
  })
}

test "pack says that it ignored a misspelled column, but only if it succeeds" with scenarios {
  with_book(() => {
    header = "{csv_header},after gap"
    write_file("typo.csv", "{header}\n1a,1,0,1,ཀ,1,0,0,1,1,true\n")
    expect run_command("pack typo.csv typo") == CommandResult {
      stdout: "packed 1 line, 1 choice, 0 confirmed\n",
      stderr: "pecha: ignored the column \"after gap\"\n",
    }

    expect run_command("pack typo.csv typo") == refused("typo: it already exists")
    expect run_command("pack - other", input: "{header}\n")
      == refused("the CSV file has no choices")
  })
}

// A heading as it's written in the CSV file, and as pack names it.
const unknown_columns: List<(Text, Text)> = [
  ("note", "note"),
  ("After_Gap", "After_Gap"),
  (" after_gap", " after_gap"),
  ("pages", "pages"),
  ("མཆན", "མཆན"),
  ("", ""),
  ("", ""),
  (`"a, ""b"""`, `a, "b"`),
  ("\"two\nlines\"", `two\x0alines`),
  ("\u{1b}[2J", `\x1b[2J`),
  ("long".repeat(300), "long".repeat(300)),
]

test "pack names just the columns that it doesn't use, each on one line, in the header's order" (
  seed: u32,
) with scenarios {
  var rng = random.new(seed), columns = List<(Text, Text, Text?)>()
  for name in "page line to text score left top right bottom".words() {
    columns.push((name, "1", none))
  }

  columns.push(("from", "0", none))
  if rng.below(2) == 0 { columns.push(("after_gap", "true", none)) }
  for (heading, name) in unknown_columns {
    if rng.below(2) == 0 { columns.push((heading, "true", name)) }
  }

  rng.shuffle(edit columns)
  byte_order_mark = if rng.below(2) == 0 { "\u{feff}" } else { "" }
  header = columns.map(column => column.0).join(",")
  row = columns.map(column => column.1).join(",")
  ignored = columns.filter_map(column => column.2)
  with_machine(() => {
    expect run_command("pack - other", input: "{byte_order_mark}{header}\r\n{row}\r\n")
      == CommandResult {
        stdout: "packed 1 line, 1 choice, 0 confirmed\n",
        stderr: ignored.map(name => "pecha: ignored the column \"{name}\"\n").join(""),
      }
  })
}

test "a stray space in a page's name doesn't split the page" with scenarios {
  with_book(() => {
    write_file("spaced.csv", sample.replace("\n1a,2,", "\n1a ,2,"))
    _ = output("pack spaced.csv spaced")
    expect output("search spaced ཆོས་དང་ཚོགས") == output("search book ཆོས་དང་ཚོགས")
    expect output("extract spaced part 1a").ends_with("kept 2 lines, 15 choices, 0 confirmed\n")
  })
}

// That same input, as it was packed when a page's name kept its spaces.
const spaced_page: [u8] = embed "../../test/spaced-page.pecha"

test "a file that's packed already keeps the spaces in a page's name" with scenarios {
  with_book(() => {
    write_file("old", spaced_page)
    _ = output("confirm old '1a .2' 1 --by Pema")
    _ = output("extract old part '1a '")
    expect output("read part") == "1a .2  ཚོགས་ཀྱི་མཆོག་རྣམས་ལ།\n"
    expect output("read old '1a '") == output("read part")
  })
}

test "input that can't be used is refused, and makes no file" with scenarios {
  with_book(() => {
    expect run_command("pack book other") == refused("the CSV file isn't UTF-8")
    expect run_command("read other") == refused("other: no such file or folder")
    expect run_command("read scan.csv")
      == refused("the file can't be read, since it isn't a pecha file")
  })
}

test "a phrase runs on to the next page, even if the CSV file is sorted as text" with scenarios {
  with_book(() => {
    write_file(
      "sorted.csv",
      """
        {csv_header}
        10a,1,0,1,ག,1,0,0,1,1
        1a,1,0,1,ཀ,1,0,0,1,1
        9b,1,0,1,ཁ,1,0,0,1,1
        """,
    )
    _ = output("pack sorted.csv sorted")
    expect run_command("search sorted ག་ཀ") == no_match
    expect output("search sorted ཁ་ག").starts_with("0 of 2 confirmed, score 1.0000\n  9b.1 ")
    expect output("read sorted") == "1a.1  ཀ\n9b.1  ཁ\n10a.1  ག\n"
  })
}
