// These tests run the real main on a simulated machine.
import random
import server/scenarios {
  CommandResult, check_all_or_nothing, check_concurrent, read_file, read_file_bytes, run_command,
  write_file,
}

const sample: [u8] = embed "../sample/refuge.csv"

// Runs a test's commands on a machine that has the sample, both as CSV and packed as `book`.
fn with_book(scene: fn()) {
  scenarios.run(main, autostart: false, () => {
    write_file("scan.csv", sample)
    expect output("pack scan.csv book") == "packed 3 lines, 21 choices, 0 confirmed\n"
    scene()
  })
}

fn output(arguments: Str) -> Text {
  ran = run_command(arguments)
  expect ran.stderr == "" and ran.exit_code == 0
  ran.stdout
}

fn refused(message: Str) -> CommandResult {
  CommandResult { exit_code: 2, stderr: "pecha: {message}\n" }
}

test "read prints the best reading of each line, or of one page" with scenarios {
  with_book(() => {
    expect output("read book") == """
      1a.1  ༄༅། །སངས་རྒྱས་ཚོས་དང་
      1a.2  ཚོགས་ཀྱི་མཆོག་རྣམས་ལ།
      1b.1  །བྱང་ཆུབ་པར་དུ་

      """
    expect output("read book 1b") == "1b.1  །བྱང་ཆུབ་པར་དུ་\n"
    expect run_command("read book 2a") == refused("there's no page 2a")
  })
}

test "show lists a line's choices" with scenarios {
  with_book(() => {
    expect output("show book 1b.1") == """
      choice  from  to  score   area           standing  text
           1     0   1  0.9600  20,30,90,90    best      །བྱང་
           2     1   2  0.8500  90,30,150,90   best      ཆུབ་
           3     1   2  0.1500  90,30,150,90   possible  ཚུབ་
           4     2   3  0.6000  150,30,210,90  best      པར་
           5     2   3  0.4000  150,30,210,90  possible  སར་
           6     3   4  0.9000  210,30,250,90  best      དུ་

      """
    expect run_command("show book 1b.2") == refused("there's no line 1b.2")
  })
}

test "pack reads standard input, and never replaces a file" with scenarios {
  with_book(() => {
    expect run_command("pack - other", input: sample).exit_code == 0
    expect output("read other") == output("read book")

    write_file("notes", "precious")
    expect run_command("pack scan.csv notes") == refused("notes: it already exists")
    expect read_file("notes") == "precious"
  })
}

test "pack says that it ignored a misspelled column, but only if it succeeds" with scenarios {
  with_book(() => {
    header = "page,line,from,to,text,score,left,top,right,bottom,after gap"
    write_file("typo.csv", "{header}\n1a,1,0,1,ཀ,1,0,0,1,1,true\n")
    expect run_command("pack typo.csv typo") == CommandResult {
      stdout: "packed 1 line, 1 choice, 0 confirmed\n",
      stderr: "pecha: ignored the column \"after gap\"\n",
    }

    expect run_command("pack typo.csv typo") == refused("typo: it already exists")
    expect run_command("pack - other", input: "{header}\n")
      == refused("the CSV file has no choices")
  })
}

// A heading as it's written in the CSV file, and as pack names it.
const unknown_columns: List<(Text, Text)> = [
  ("note", "note"),
  ("After_Gap", "After_Gap"),
  (" after_gap", " after_gap"),
  ("pages", "pages"),
  ("མཆན", "མཆན"),
  ("", ""),
  ("", ""),
  (`"a, ""b"""`, `a, "b"`),
  ("\"two\nlines\"", `two\x0alines`),
  ("\u{1b}[2J", `\x1b[2J`),
  ("long".repeat(300), "long".repeat(300)),
]

test "pack names just the columns that it doesn't use, each on one line, in the header's order" (
  seed: u32,
) with scenarios {
  var rng = random.new(seed), columns = List<(Text, Text, Text?)>()
  for name in "page line to text score left top right bottom".words() {
    columns.push((name, "1", none))
  }

  columns.push(("from", "0", none))
  if rng.below(2) == 0 { columns.push(("after_gap", "true", none)) }
  for (heading, name) in unknown_columns {
    if rng.below(2) == 0 { columns.push((heading, "true", name)) }
  }

  rng.shuffle(edit columns)
  byte_order_mark = if rng.below(2) == 0 { "\u{feff}" } else { "" }
  header = columns.map(column => column.0).join(",")
  row = columns.map(column => column.1).join(",")
  ignored = columns.filter_map(column => column.2)
  scenarios.run(main, autostart: false, () => {
    expect run_command("pack - other", input: "{byte_order_mark}{header}\r\n{row}\r\n")
      == CommandResult {
        stdout: "packed 1 line, 1 choice, 0 confirmed\n",
        stderr: ignored.map(name => "pecha: ignored the column \"{name}\"\n").join(""),
      }
  })
}

test "a stray space in a page's name doesn't split the page" with scenarios {
  with_book(() => {
    write_file("spaced.csv", sample.replace("\n1a,2,", "\n1a ,2,"))
    _ = output("pack spaced.csv spaced")
    expect output("search spaced ཆོས་དང་ཚོགས") == output("search book ཆོས་དང་ཚོགས")
    expect output("extract spaced part 1a").ends_with("kept 2 lines, 15 choices, 0 confirmed\n")
  })
}

// That same input, as it was packed when a page's name kept its spaces.
const spaced_page: [u8] = embed "../test/spaced-page.pecha"

test "a file that's packed already keeps the spaces in a page's name" with scenarios {
  with_book(() => {
    write_file("old", spaced_page)
    _ = output("confirm old '1a .2' 1 --by Pema")
    _ = output("extract old part '1a '")
    expect output("read part") == "1a .2  ཚོགས་ཀྱི་མཆོག་རྣམས་ལ།\n"
    expect output("read old '1a '") == output("read part")
  })
}

test "input that can't be used is refused, and makes no file" with scenarios {
  with_book(() => {
    expect run_command("pack book other") == refused("the CSV file isn't UTF-8")
    expect run_command("read other") == refused("other: no such file or folder")
    expect run_command("read scan.csv")
      == refused("the file can't be read, since it isn't a pecha file")
  })
}

test "a confirmation is recorded, outranks a better score, and can be withdrawn" with scenarios {
  with_book(() => {
    (listing, reading) = (output("show book 1b.1"), output("read book"))
    table_after = """
      choice  from  to  score   area           standing             text
           1     0   1  0.9600  20,30,90,90    best                 །བྱང་
           2     1   2  0.8500  90,30,150,90   ruled out            ཆུབ་
           3     1   2  0.1500  90,30,150,90   confirmed by Tenzin  ཚུབ་
           4     2   3  0.6000  150,30,210,90  best                 པར་
           5     2   3  0.4000  150,30,210,90  possible             སར་
           6     3   4  0.9000  210,30,250,90  confirmed by Tenzin  དུ་

      """
    expect output("confirm book 1b.1 3 6 --by Tenzin") == table_after
    expect output("confirm book 1b.1 3 --by Pema") == table_after
    expect output("show book 1b.1") == table_after
    expect output("read book 1b") == "1b.1  །བྱང་ཚུབ་པར་དུ་\n"

    _ = output("withdraw book 1b.1 6 3")
    expect output("show book 1b.1") == listing and output("read book") == reading
  })
}

test "a choice that's named twice is confirmed once, and withdrawn once" with scenarios {
  with_book(() => {
    listing = output("show book 1b.1")
    _ = output("pack scan.csv once")
    expect output("confirm book 1b.1 3 3 --by Tenzin") == output("confirm once 1b.1 3 --by Tenzin")
    expect output("withdraw book 1b.1 3 3") == listing
    _ = output("withdraw once 1b.1 3")
    expect read_file_bytes("book") == read_file_bytes("once")
  })
}

test "a correction is confirmed at once, and is gone when it's withdrawn" with scenarios {
  with_book(() => {
    (listing, reading) = (output("show book 1b.1"), output("read book"))
    expect output("correct book 1b.1 2 3 བར་ --by Pema")
      .contains("7     2   3  typed   150,30,210,90  confirmed by Pema  བར་\n")
    expect output("correct book 1b.1 3 4 '' --by Pema").ends_with("confirmed by Pema  (nothing)\n")
    expect output("read book 1b") == "1b.1  །བྱང་ཆུབ་བར་\n"

    _ = output("withdraw book 1b.1 7 8")
    expect output("show book 1b.1") == listing and output("read book") == reading
  })
}

test "a withdrawal from an old listing can't remove another monk's correction" with scenarios {
  text = each("མར་", "བར་")
  with_book(() => {
    _ = output("correct book 1b.1 2 3 བར་ --by Pema")
    _ = output("withdraw book 1b.1 7")
    listing = output("correct book 1b.1 2 3 {text} --by Tenzin")
    expect listing.contains("8     2   3  typed   150,30,210,90  confirmed by Tenzin  {text}\n")
    expect run_command("withdraw book 1b.1 7") == refused("the line has no choice 7")
    expect output("show book 1b.1") == listing
  })
}

test "a correction in a copy doesn't take the number of a choice that was pruned" with scenarios {
  file = each("small", "smaller")
  with_book(() => {
    _ = output("prune book small --below 0.5")
    _ = output("prune small smaller --below 1")
    expect output("correct {file} 1a.1 4 5 རང་ --by Pema").contains(" 9     4   5  typed ")
  })
}

const no_match = CommandResult { exit_code: 1, stderr: "pecha: no match\n" }

test "search says where a match is, on each of its lines and pages" with scenarios {
  with_book(() => {
    expect output("search book ཆོས་དང་ཚོགས") == """
      0 of 3 confirmed, score 0.2835
        1a.1  choices 6 7  at 250,30,370,90  ཆོས་དང་
        1a.2  choice 1  at 20,100,120,160  ཚོགས་

      """
    expect output("search book 'ལ བྱང'") == """
      0 of 2 confirmed, score 0.9408
        1a.2  choice 7  at 320,100,370,160  ལ།
        1b.1  choice 1  at 20,30,90,90  །བྱང་

      """
    expect run_command("search book ཚོགས་གས") == no_match
    expect run_command("search book །") == refused("PHRASE: must have a syllable (see --help)")
  })
}

test "a phrase runs on to the next page, even if the CSV file is sorted as text" with scenarios {
  with_book(() => {
    write_file(
      "sorted.csv",
      """
        page,line,from,to,text,score,left,top,right,bottom
        10a,1,0,1,ག,1,0,0,1,1
        1a,1,0,1,ཀ,1,0,0,1,1
        9b,1,0,1,ཁ,1,0,0,1,1
        """,
    )
    _ = output("pack sorted.csv sorted")
    expect run_command("search sorted ག་ཀ") == no_match
    expect output("search sorted ཁ་ག").starts_with("0 of 2 confirmed, score 1.0000\n  9b.1 ")
    expect output("read sorted") == "1a.1  ཀ\n9b.1  ཁ\n10a.1  ག\n"
  })
}

test "search prints every match, with the best first and those that are ruled out last"
    with scenarios {
  with_book(() => {
    write_file(
      "many.csv",
      """
        page,line,from,to,text,score,left,top,right,bottom
        1a,1,0,1,ཀ,0.9,0,0,1,1
        1a,1,1,2,ཁ,0.9,1,0,2,1
        1a,1,0,2,ག,0.1,0,0,2,1
        1a,2,0,1,ཀ་ཁ,0.1,0,1,2,2
        1a,3,0,1,ཀ,0.2,0,2,1,5
        1a,3,1,2,ཁ,0.5,1,3,2,4
        1a,4,0,1,ཀ་ཁ,0.3,0,5,2,6
        """,
    )
    _ = output("pack many.csv many")
    _ = output("confirm many 1a.1 2 --by Tenzin")
    expect output("search many ཀ་ཁ --all") == """
      0 of 2 confirmed, score 0.3000
        1a.4  choice 1  at 0,5,2,6  ཀ་ཁ
      0 of 2 confirmed, score 0.1000
        1a.2  choice 1  at 0,1,2,2  ཀ་ཁ
      0 of 2 confirmed, score 0.1000
        1a.3  choices 1 2  at 0,2,2,5  ཀ་ཁ
      0 of 2 confirmed, score 0.8100, ruled out
        1a.1  choices 1 3  at 0,0,2,1  ཀ་ཁ

      """
  })
}

// Packs `specks`, a page of seven lines with these syllables. Each may also be nothing at all.
fn pack_specks(syllables: Str) {
  var rows = "page,line,from,to,text,score,left,top,right,bottom\n"
  for line in 1..=7 {
    for at, syllable in syllables.words().list() {
      for reading in ["{syllable}་,0.9", ",0.01"] {
        rows.add("1a,{line},{at},{at + 1},{reading},0,0,1,1\n")
      }
    }
  }

  write_file("specks.csv", rows)
  _ = output("pack specks.csv specks")
}

fn headings(listing: Str) -> List<Text> {
  listing.lines().filter(row => row.contains("score")).map(row => copy row)
}

test "a match doesn't skip a long stretch whose syllables may each be nothing" with scenarios {
  option = each("", "--all")
  scenarios.run(main, autostart: false, () => {
    pack_specks("རྒྱ གར སྐད དུ ཀ ཁ ག ང དུ ཅ")
    expect headings(output("search specks རྒྱ་གར་སྐད་དུ {option}"))
      == List<Text>.filled(7, "0 of 4 confirmed, score 0.6561")
  })
}

test "a confirmed syllable doesn't take over the matches on later lines" with scenarios {
  scenarios.run(main, autostart: false, () => {
    pack_specks("སངས རྒྱས ཀ ཁ ག")
    _ = output("confirm specks 1a.1 1 --by Tenzin")
    expect headings(output("search specks སངས་རྒྱས"))
      == ["1 of 2 confirmed, score 0.9000"] + List<Text>.filled(6, "0 of 2 confirmed, score 0.8100")
  })
}

test "a confirmation narrows the search" with scenarios {
  with_book(() => {
    expect output("search book ཚོས").starts_with("0 of 1 confirmed, score 0.5500\n")
    _ = output("confirm book 1a.1 6 --by Tenzin")
    expect run_command("search book ཚོས") == no_match
    expect output("search book ཚོས --all").starts_with("0 of 1 confirmed, score 0.5500, ruled out\n")
    expect output("search book ཆོས་དང").starts_with("1 of 2 confirmed, score 0.9000\n")
  })
}

test "a pruned copy is smaller, reads the same, and keeps the confirmed readings" with scenarios {
  with_book(() => {
    _ = output("confirm book 1b.1 3 --by Tenzin")
    original = read_file_bytes("book") else panic("it was packed")
    expect output("prune book small --below 0.4") == """
      from 3 lines, 21 choices, 1 confirmed
      kept 3 lines, 16 choices, 1 confirmed

      """
    expect read_file_bytes("small") is some(small) and small.size < original.size
    expect read_file_bytes("book") == original
    expect output("read small") == output("read book")
    expect output("show small 1b.1") == """
      choice  from  to  score   area           standing             text
           1     0   1  0.9600  20,30,90,90    best                 །བྱང་
           3     1   2  0.1500  90,30,150,90   confirmed by Tenzin  ཚུབ་
           4     2   3  0.6000  150,30,210,90  best                 པར་
           5     2   3  0.4000  150,30,210,90  possible             སར་
           6     3   4  0.9000  210,30,250,90  best                 དུ་

      """
  })
}

test "a choice that scores 0 doesn't wipe out a long line" with scenarios {
  score = each("0", "0.00004")
  scenarios.run(main, autostart: false, () => {
    var rows = "page,line,from,to,text,score,left,top,right,bottom\n1a,1,0,60,,{score},0,0,1,1\n"
    for at in 0..60 { rows.add("1a,1,{at},{at + 1},ཀ་,0.8,0,0,1,1\n") }
    write_file("long.csv", rows)
    _ = output("pack long.csv long")
    expect output("prune long small --below 0.9")
      .ends_with("kept 1 line, 60 choices, 0 confirmed\n")
    for file in ["long", "small"] { expect output("read {file}") == "1a.1  {"ཀ་".repeat(60)}\n" }
  })
}

test "a match with a choice that scores 0 comes after any other, and prints 0" with scenarios {
  scenarios.run(main, autostart: false, () => {
    write_file(
      "zero.csv",
      """
        page,line,from,to,text,score,left,top,right,bottom
        1a,1,0,1,ཀ་ཁ,0,0,0,1,1
        1a,2,0,1,ཀ,0.001,0,0,1,1
        1a,2,1,2,ཁ,0.001,0,0,1,1
        """,
    )
    _ = output("pack zero.csv zero")
    expect output("search zero ཀ་ཁ") == """
      0 of 2 confirmed, score 0.0000
        1a.2  choices 1 2  at 0,0,1,1  ཀ་ཁ
      0 of 2 confirmed, score 0.0000
        1a.1  choice 1  at 0,0,1,1  ཀ་ཁ

      """
  })
}

test "numbers, pages, columns and fixed forms work together" with scenarios {
  scenarios.run(main, autostart: false, () => {
    write_file(
      "book.csv",
      """
        page,line,from,to,text,score,left,top,right,bottom,after gap
        10a,1,0,1,ཏཱ་རཱ་,0.9,20,30,120,90,
        10a,1,0,1,ཏ་ར་,0.1,20,30,120,90,
        9b,1,0,1,ན་མ་,0.8,20,30,100,90,
        9b,1,1,2,ཨཱཪྻ་,0.5,100,30,180,90,

        """,
    )
    expect run_command("pack book.csv book.pecha") == CommandResult {
      stdout: "packed 2 lines, 4 choices, 0 confirmed\n",
      stderr: "pecha: ignored the column \"after gap\"\n",
    }

    expect output("search book.pecha ཨཱརྱ་ཏཱ་རཱ") == """
      0 of 3 confirmed, score 0.4500
        9b.1  choice 2  at 100,30,180,90  ཨཱཪྻ་
        10a.1  choice 1  at 20,30,120,90  ཏཱ་རཱ་

      """
    expect output("correct book.pecha 9b.1 0 1 ན་མོ་ --by Pema") == """
      choice  from  to  score   area           standing           text
           1     0   1  0.8000  20,30,100,90   ruled out          ན་མ་
           3     0   1  typed   20,30,100,90   confirmed by Pema  ན་མོ་
           2     1   2  0.5000  100,30,180,90  best               ཨཱཪྻ་

      """
    expect output("withdraw book.pecha 9b.1 3") == """
      choice  from  to  score   area           standing  text
           1     0   1  0.8000  20,30,100,90   best      ན་མ་
           2     1   2  0.5000  100,30,180,90  best      ཨཱཪྻ་

      """
    expect output("correct book.pecha 9b.1 1 2 ཨཱརྱ་ --by Tenzin") == """
      choice  from  to  score   area           standing             text
           1     0   1  0.8000  20,30,100,90   best                 ན་མ་
           2     1   2  0.5000  100,30,180,90  ruled out            ཨཱཪྻ་
           4     1   2  typed   100,30,180,90  confirmed by Tenzin  ཨཱརྱ་

      """
    expect run_command("withdraw book.pecha 9b.1 3") == refused("the line has no choice 3")
    expect output("prune book.pecha small.pecha --below 0.5") == """
      from 2 lines, 5 choices, 1 confirmed
      kept 2 lines, 3 choices, 1 confirmed

      """
    expect output("correct small.pecha 10a.1 0 1 ཏཱ་རེ་ --by Pema") == """
      choice  from  to  score   area          standing           text
           1     0   1  0.9000  20,30,120,90  ruled out          ཏཱ་རཱ་
           3     0   1  typed   20,30,120,90  confirmed by Pema  ཏཱ་རེ་

      """
  })
}

// This was written in version 1 of the format, and can't be made again. It's the sample after a
// page 10a, pruned at 0.18, and then given a confirmation and a correction.
const version_1: [u8] = embed "../test/version-1.pecha"

test "a version 1 file opens, with its choices, numbers, confirmations and order of pages"
    with scenarios {
  with_book(() => {
    write_file("old", version_1)
    expect output("read old") == """
      10a.1  ཨཱཪྻ་
      1a.1  ༄༅། །སངས་རྒྱས་ཆོས་དང་
      1a.2  ཚོགས་ཀྱི་མཆོག་རྣམས་ལ།
      1b.1  །བྱང་ཆུབ་བར་དུ་

      """
    expect output("show old 1b.1") == """
      choice  from  to  score   area           standing           text
           1     0   1  0.9600  20,30,90,90    best               །བྱང་
           2     1   2  0.8500  90,30,150,90   best               ཆུབ་
           4     2   3  0.6000  150,30,210,90  ruled out          པར་
           5     2   3  0.4000  150,30,210,90  ruled out          སར་
           7     2   3  typed   150,30,210,90  confirmed by Pema  བར་
           6     3   4  0.9000  210,30,250,90  best               དུ་

      """
    expect output("search old ཨཱཪྻ་སངས་རྒྱལ་ཆོས") == """
      1 of 4 confirmed, score 0.1693
        10a.1  choice 1  at 20,30,120,90  ཨཱཪྻ་
        1a.1  choices 1 2 4 6  at 20,30,310,90  ༄༅། །སངས་རྒྱལ་ཆོས་

      """
  })
}

test "a version 1 file's lines go on from the highest number that they hold" with scenarios {
  with_book(() => {
    write_file("old", version_1)
    _ = output("withdraw old 1b.1 7")
    expect output("correct old 1b.1 2 3 མར་ --by Pema").contains(" 8     2   3  typed ")
    expect output("correct old 1a.1 4 5 རང་ --by Pema").contains(" 8     4   5  typed ")
  })
}

test "a version 1 file is only rewritten by a command that changes it" with scenarios {
  (command, exit_code) = each(
    ("read old", 0),
    ("show old 1a.1", 0),
    ("search old དང", 0),
    ("prune old small --below 0.5", 0),
    ("extract old part 1b", 0),
    ("confirm old 1a.1 6 --by Pema", 0),
    ("correct old 1b.1 2 3 བར་ --by Tenzin", 0),
    ("confirm old 1a.1 5 --by Pema", 2),
  )
  with_book(() => {
    write_file("old", version_1)
    expect run_command(command).exit_code == exit_code
    expect read_file_bytes("old") == version_1
  })
}

// This was written in version 2, and can't be made again either. It's the sample, pruned at 0.18
// after some monks' work. Then choice 6 of 1a.1 and choice 7 of 1b.1 were withdrawn.
const version_2: [u8] = embed "../test/version-2.pecha"

test "a version 2 file opens, with its choices, confirmations and highest numbers" with scenarios {
  with_book(() => {
    write_file("old", version_2)
    expect output("read old") == """
      1a.1  ༄༅། །སངས་རྒྱལ་ཆོས་དང་
      1a.2  ཚོག་གས་ཀྱི་མཆོག་རྣམས་ལ།
      1b.1  །བྱང་ཆུབ་བར་དུ་

      """
    expect output("show old 1b.1") == """
      choice  from  to  score   area           standing  text
           1     0   1  0.9600  20,30,90,90    best      །བྱང་
           2     1   2  0.8500  90,30,150,90   best      ཆུབ་
           7     2   3  typed   150,30,210,90  best      བར་
           6     3   4  0.9000  210,30,250,90  best      དུ་

      """
    expect output("show old 1a.2")
      .contains(" 8     0   1  typed   20,100,55,160    confirmed by Dolma  ཚོག་\n")
    expect output("correct old 1a.1 4 5 རང་ --by Pema").contains(" 9     4   5  typed ")
  })
}

test "a version 2 file is only rewritten by a command that changes it" with scenarios {
  (command, exit_code) = each(
    ("prune old small --below 0.5", 0),
    ("extract old part 1b", 0),
    ("confirm old 1a.1 4 --by Pema", 0),
    ("withdraw old 1b.1 7", 2),
  )
  with_book(() => {
    write_file("old", version_2)
    expect run_command(command).exit_code == exit_code
    expect read_file_bytes("old") == version_2
  })
}

table Mistake   | arguments: Str                      | message: Str {
  contradiction | "confirm book 1b.1 1 2 --by Pema"   | "no path has both that reading and what's confirmed. Withdraw choice 3 first"
  overwrite     | "correct book 1b.1 0 2 ཀ --by Pema" | "no path has both that reading and what's confirmed. Withdraw choice 3 first"
  two_rivals    | "confirm book 1b.1 4 5 --by Pema"   | "no path has all of those choices"
  one_confirmed | "confirm book 1b.1 2 3 --by Pema"   | "no path has all of those choices"
  past_end      | "correct book 1b.1 3 5 ཀ --by Pema" | "no path leads from point 3 to point 5"
  in_place      | "prune book book --below 0.5"       | "book: it already exists"
  percent       | "prune book other --below 50"       | "--below must be 0 to 1 (see --help)"
  no_choice     | "confirm book 1b.1 1 7 --by Pema"   | "the line has no choice 7"
  no_line       | "confirm book 1b.2 1 --by Pema"     | "there's no line 1b.2"
  no_file       | "confirm other 1b.1 1 --by Pema"    | "other: no such file or folder"
  no_name       | "confirm book 1b.1 1 --by ' '"      | "--by needs a name (see --help)"
  not_confirmed | "withdraw book 1b.1 3 4"            | "choice 4 isn't confirmed"
}

test "a refused command changes nothing" with scenarios {
  mistake = each(Mistake.all)
  with_book(() => {
    _ = output("confirm book 1b.1 3 --by Tenzin")
    before = read_file_bytes("book")
    expect run_command(mistake.arguments) == refused(mistake.message)
    expect read_file_bytes("book") == before and read_file_bytes("other") is none
  })
}

table Work   | arguments: Str {
  confirm    | "confirm book 1b.1 3 --by Tenzin"
  correct    | "correct book 1b.1 2 3 བར་ --by Pema"
  another    | "correct book 1b.1 3 4 ཏུ་ --by Dolma"
  contradict | "confirm book 1b.1 2 --by Pema"
  withdraw   | "withdraw book 1a.1 6"
  read       | "read book"
}

test "two monks at once act as if one came after the other" (first: Work, second: Work)
    with scenarios {
  with_book(() => {
    _ = output("confirm book 1a.1 6 --by Pema")
    check_concurrent(first.arguments, second.arguments)
  })
}

test "whatever fails, a file is the old one or the new one" with scenarios {
  set_time_limit(120s)
  command = each(
    "confirm book 1b.1 3 5 --by Tenzin",
    "correct book 1b.1 2 3 བར་ --by Pema",
    "withdraw book 1a.1 4 6",
    "pack scan.csv other",
    "prune book other --below 0.5",
    "extract book other 1a",
  )
  with_book(() => {
    _ = output("confirm book 1a.1 4 6 --by Pema")
    check_all_or_nothing(command, reads: ["read book", "read other"])
  })
}

// ## Merging

// Returns what a merge prints, once a dry run has done the same and changed nothing.
fn merged(file: Str, other: Str, exit_code: u8) -> Text {
  (ours, theirs) = (read_file_bytes(file), read_file_bytes(other))
  dry_run = run_command("merge {file} {other} --dry-run")
  expect dry_run.stderr == "" and dry_run.exit_code == exit_code
  expect read_file_bytes(file) == ours
  expect run_command("merge {file} {other}") == dry_run
  expect read_file_bytes(other) == theirs
  expect (read_file_bytes(file) == ours) == dry_run.stdout.contains("0 brought in")
  dry_run.stdout
}

test "another library's work is brought home, and a mistake that's withdrawn stays out"
    with scenarios {
  scenarios.run(main, autostart: false, () => {
    write_file(
      "book.csv",
      """
        page,line,from,to,text,score,left,top,right,bottom
        1b,1,0,1,།བྱང་,0.96,20,30,90,90
        1b,1,1,2,ཆུབ་,0.85,90,30,150,90
        1b,1,1,2,ཚུབ་,0.15,90,30,150,90
        1b,1,2,3,པར་,0.6,150,30,210,90
        1b,1,2,3,སར་,0.4,150,30,210,90
        1b,1,3,4,དུ་,0.9,210,30,250,90

        """,
    )
    expect output("pack book.csv home.pecha") == "packed 1 line, 6 choices, 0 confirmed\n"
    expect output("prune home.pecha copy.pecha --below 0.3") == """
      from 1 line, 6 choices, 0 confirmed
      kept 1 line, 5 choices, 0 confirmed

      """
    expect output("confirm copy.pecha 1b.1 2 6 --by Tenzin") == """
      choice  from  to  score   area           standing             text
           1     0   1  0.9600  20,30,90,90    best                 །བྱང་
           2     1   2  0.8500  90,30,150,90   confirmed by Tenzin  ཆུབ་
           4     2   3  0.6000  150,30,210,90  best                 པར་
           5     2   3  0.4000  150,30,210,90  possible             སར་
           6     3   4  0.9000  210,30,250,90  confirmed by Tenzin  དུ་

      """
    expect output("correct copy.pecha 1b.1 2 3 བར་ --by Pema") == """
      choice  from  to  score   area           standing             text
           1     0   1  0.9600  20,30,90,90    best                 །བྱང་
           2     1   2  0.8500  90,30,150,90   confirmed by Tenzin  ཆུབ་
           4     2   3  0.6000  150,30,210,90  ruled out            པར་
           5     2   3  0.4000  150,30,210,90  ruled out            སར་
           7     2   3  typed   150,30,210,90  confirmed by Pema    བར་
           6     3   4  0.9000  210,30,250,90  confirmed by Tenzin  དུ་

      """
    expect output("correct home.pecha 1b.1 3 4 ཏུ་ --by Dolma") == """
      choice  from  to  score   area           standing            text
           1     0   1  0.9600  20,30,90,90    best                །བྱང་
           2     1   2  0.8500  90,30,150,90   best                ཆུབ་
           3     1   2  0.1500  90,30,150,90   possible            ཚུབ་
           4     2   3  0.6000  150,30,210,90  best                པར་
           5     2   3  0.4000  150,30,210,90  possible            སར་
           6     3   4  0.9000  210,30,250,90  ruled out           དུ་
           7     3   4  typed   210,30,250,90  confirmed by Dolma  ཏུ་

      """
    expect merged("home.pecha", "copy.pecha", 1) == """
      1b.1  1-2  Tenzin  confirmed choice 2  ཆུབ་
      1b.1  2-3  Pema  added choice 8  བར་
      1b.1  3-4  Tenzin  conflicts with choice 7  དུ་
      2 brought in, 0 already here, 1 held back

      """
    expect output("withdraw home.pecha 1b.1 7 8") == """
      choice  from  to  score   area           standing             text
           1     0   1  0.9600  20,30,90,90    best                 །བྱང་
           2     1   2  0.8500  90,30,150,90   confirmed by Tenzin  ཆུབ་
           3     1   2  0.1500  90,30,150,90   ruled out            ཚུབ་
           4     2   3  0.6000  150,30,210,90  best                 པར་
           5     2   3  0.4000  150,30,210,90  possible             སར་
           6     3   4  0.9000  210,30,250,90  best                 དུ་

      """
    expect merged("home.pecha", "copy.pecha", 1) == """
      1b.1  2-3  Pema  withdrawn here  བར་
      1b.1  3-4  Tenzin  confirmed choice 6  དུ་
      1 brought in, 1 already here, 1 held back

      """
  })
}

test "a merge prints each outcome, in the order of the other file" with scenarios {
  with_book(() => {
    write_file("more.csv", concat([sample, "1,1,0,1,ཀ,1,0,0,1,1\n"]))
    _ = output("pack more.csv more")
    _ = output("prune book small --below 0.5")
    _ = output("correct small 1b.1 1 2 ཆུ་ --by Dolma")
    _ = output("confirm small 1b.1 4 --by Dolma")
    _ = output("confirm more 1a.2 2 --by Pema")
    _ = output("correct more 1b.1 1 3 ཀ --by Pema")
    _ = output("correct more 1a.1 4 5 '' --by 'Pema Norbu'")
    _ = output("confirm more 1a.1 2 --by Tenzin")
    _ = output("confirm more 1.1 1 --by Pema")
    expect merged("small", "more", 1) == """
      1.1  0-1  Pema  no line  ཀ
      1a.1  1-2  Tenzin  confirmed choice 2  སངས་
      1a.1  4-5  Pema Norbu  added choice 9  (nothing)
      1a.2  0-1  Pema  no path  ཚོ་
      1b.1  1-3  Pema  conflicts with choices 7 4  ཀ
      2 brought in, 0 already here, 3 held back

      """
    expect output("show small 1a.1").ends_with("confirmed by Pema Norbu  (nothing)\n")
  })
}

test "a copy of a copy remembers a withdrawal, though a monk may confirm it again" with scenarios {
  again = each("confirm smaller 1b.1 2 --by Dolma", "correct smaller 1b.1 1 2 ཆུབ་ --by Dolma")
  with_book(() => {
    _ = output("confirm book 1b.1 2 --by Tenzin")
    _ = output("prune book sent --below 0")
    _ = output("withdraw book 1b.1 2")
    _ = output("prune book small --below 0.5")
    _ = output("prune small smaller --below 1")
    expect merged("smaller", "sent", 1)
      == "1b.1  1-2  Tenzin  withdrawn here  ཆུབ་\n0 brought in, 0 already here, 1 held back\n"

    _ = output(again)
    expect merged("smaller", "sent", 0) == "0 brought in, 1 already here, 0 held back\n"
    expect output("show smaller 1b.1").contains("confirmed by Dolma")
  })
}

test "a merge says that a reading has been withdrawn there, but leaves it confirmed"
    with scenarios {
  with_book(() => {
    listing = output("confirm book 1a.1 5 --by Tenzin")
    _ = output("extract book part 1a")
    _ = output("withdraw part 1a.1 5")
    expect merged("book", "part", 1) == """
      1a.1  3-4  Tenzin  withdrawn there, still choice 5  ཚོས་
      0 brought in, 0 already here, 0 held back, 1 withdrawn there

      """
    expect output("show book 1a.1") == listing

    _ = output("confirm part 1a.1 5 --by Pema")
    expect merged("book", "part", 0) == "0 brought in, 1 already here, 0 held back\n"
  })
}

test "what's withdrawn there comes last, with this file's monk and number" with scenarios {
  with_book(() => {
    _ = output("extract book part 1a 1b")
    _ = output("correct book 1b.1 3 4 '' --by Dolma")
    _ = output("correct book 1b.1 2 3 བར་ --by Dolma")
    _ = output("confirm book 1a.1 5 --by Tenzin")
    _ = output("correct part 1b.1 2 3 བར་ --by Pema")
    _ = output("correct part 1b.1 3 4 '' --by Pema")
    _ = output("withdraw part 1b.1 8 7")
    _ = output("confirm part 1b.1 2 --by Pema")
    _ = output("confirm part 1a.1 5 --by Pema")
    _ = output("withdraw part 1a.1 5")
    _ = output("confirm part 1a.1 6 --by Pema")
    expect merged("book", "part", 1) == """
      1a.1  3-4  Pema  conflicts with choice 5  ཆོས་
      1b.1  1-2  Pema  confirmed choice 2  ཆུབ་
      1a.1  3-4  Tenzin  withdrawn there, still choice 5  ཚོས་
      1b.1  2-3  Dolma  withdrawn there, still choice 8  བར་
      1b.1  3-4  Dolma  withdrawn there, still choice 7  (nothing)
      1 brought in, 0 already here, 1 held back, 3 withdrawn there

      """
  })
}

test "monks agree on a syllable, though one of them leaves out its tsheg" with scenarios {
  with_book(() => {
    _ = output("prune book sent --below 0")
    _ = output("confirm book 1a.1 6 --by Tenzin")
    _ = output("correct sent 1a.1 3 4 ཆོས --by Pema")
    expect merged("book", "sent", 0) == "0 brought in, 1 already here, 0 held back\n"

    _ = output("withdraw book 1a.1 6")
    expect merged("book", "sent", 1)
      == "1a.1  3-4  Pema  withdrawn here  ཆོས\n0 brought in, 0 already here, 1 held back\n"
    expect merged("sent", "book", 1) == """
      1a.1  3-4  Pema  withdrawn there, still choice 9  ཆོས
      0 brought in, 0 already here, 0 held back, 1 withdrawn there

      """

    _ = output("correct book 1a.1 3 4 ཆོས་་ --by Dolma")
    expect merged("sent", "book", 0) == "0 brought in, 1 already here, 0 held back\n"
  })
}

test "an older file has had no withdrawals, and is only rewritten if something's brought in"
    with scenarios {
  with_book(() => {
    write_file("old", version_2)
    write_file("older", version_1)
    expect merged("old", "book", 0) == "0 brought in, 0 already here, 0 held back\n"
    expect merged("older", "older", 0) == "0 brought in, 2 already here, 0 held back\n"
    expect merged("old", "older", 0) == """
      1a.1  3-4  Tenzin  confirmed choice 6  ཆོས་
      1b.1  2-3  Pema  confirmed choice 7  བར་
      2 brought in, 0 already here, 0 held back

      """
  })
}

table BadMerge  | files: Str      | message: Str {
  wrong_book    | "book wrong"    | "the files aren't copies of one book, since line 1b.1 differs"
  no_file       | "missing sent"  | "missing: no such file or folder"
  no_other      | "book missing"  | "missing: no such file or folder"
  damaged_file  | "damaged sent"  | "damaged can't be read, since it's damaged: its checksum is wrong"
  damaged_other | "book scan.csv" | "scan.csv can't be read, since it isn't a pecha file"
}

test "a refused merge prints nothing, and changes nothing" with scenarios {
  (mistake, option) = (each(BadMerge.all), each("", "--dry-run"))
  with_book(() => {
    write_file("wrong.csv", concat([sample, "1b,1,4,5,ཀ,1,0,0,1,1\n"]))
    write_file("damaged", version_2[..100])
    _ = output("pack wrong.csv wrong")
    _ = output("pack scan.csv sent")
    for file in ["wrong", "sent"] { _ = output("confirm {file} 1a.1 6 --by Pema") }

    names = ["book", "wrong", "sent", "damaged", "missing"]
    before = names.map(name => read_file_bytes(name))
    expect run_command("merge {mistake.files} {option}") == refused(mistake.message)
    expect names.map(name => read_file_bytes(name)) == before
  })
}

// The copy that's sent out comes back with readings on two lines.
fn with_returned_copy(scene: fn()) {
  with_book(() => {
    _ = output("confirm book 1a.1 6 --by Pema")
    _ = output("prune book sent --below 0")
    _ = output("confirm sent 1a.1 4 --by Sonam")
    _ = output("correct sent 1b.1 1 3 ཀ --by Sonam")
    scene()
  })
}

test "a merge and a monk at once act as if one came after the other" with scenarios {
  merge = "merge book sent"
  other = each(Work.all.map(work => work.arguments) + [merge])
  (first, second) = each((merge, other), (other, merge))
  with_returned_copy(() => check_concurrent(first, second))
}

test "whatever fails, all of a merge is saved or none of it" with scenarios {
  with_returned_copy(() => check_all_or_nothing("merge book sent"))
}

test "strays, spaces, scores of 0, tshegs and withdrawals work together" with scenarios {
  scenarios.run(main, autostart: false, () => {
    write_file(
      "book.csv",
      """
        page,line,from,to,text,score,left,top,right,bottom
        1a,1,0,1,ཆོས་,0.9,20,30,80,90
        1a,1,1,2,ཀ་,0.8,80,30,120,90
        1a,1,1,2,,0.2,80,30,120,90
        1a ,2,0,1,ཁ་,0.8,20,100,60,160
        1a ,2,0,1,་,0.2,20,100,60,160
        1a ,2,1,2,ག་,0.2,60,100,100,160
        1a ,2,1,2,,0.8,60,100,100,160
        1a ,2,2,3,ང་,0.8,100,100,140,160
        1a ,2,2,3,,0.2,100,100,140,160
        1a ,2,3,4,དང་,0.9,140,100,200,160
        1a ,2,3,4,,0.1,140,100,200,160
        1a ,2,4,5,དང་,0.9,200,100,260,160
        1b,1,0,1,ཆུབ་,0.6,20,30,90,90
        1b,1,0,1,ཚུབ་,0.4,20,30,90,90
        1b,1,1,2,བར་,0.7,90,30,150,90
        1b,1,2,4,,0,150,30,250,90
        1b,1,2,3,དུ་,0.005,150,30,190,90
        1b,1,3,4,བདག་,0.005,190,30,250,90

        """,
    )
    expect output("pack book.csv home.pecha") == "packed 3 lines, 18 choices, 0 confirmed\n"
    expect output("search home.pecha ཆོས་དང") == """
      0 of 2 confirmed, score 0.0052
        1a.1  choices 1 3  at 20,30,120,90  ཆོས་
        1a.2  choices 2 4 6 7  at 20,100,200,160  ་དང་

      """
    expect output("confirm home.pecha 1b.1 2 --by Tenzin") == """
      choice  from  to  score   area           standing             text
           1     0   1  0.6000  20,30,90,90    ruled out            ཆུབ་
           2     0   1  0.4000  20,30,90,90    confirmed by Tenzin  ཚུབ་
           3     1   2  0.7000  90,30,150,90   best                 བར་
           4     2   4  0.0000  150,30,250,90  possible             (nothing)
           5     2   3  0.0050  150,30,190,90  best                 དུ་
           6     3   4  0.0050  190,30,250,90  best                 བདག་

      """
    expect output("extract home.pecha part.pecha 1b") == """
      from 3 lines, 18 choices, 1 confirmed
      kept 1 line, 6 choices, 1 confirmed

      """
    expect output("withdraw part.pecha 1b.1 2") == """
      choice  from  to  score   area           standing  text
           1     0   1  0.6000  20,30,90,90    best      ཆུབ་
           2     0   1  0.4000  20,30,90,90    possible  ཚུབ་
           3     1   2  0.7000  90,30,150,90   best      བར་
           4     2   4  0.0000  150,30,250,90  possible  (nothing)
           5     2   3  0.0050  150,30,190,90  best      དུ་
           6     3   4  0.0050  190,30,250,90  best      བདག་

      """
    expect output("correct part.pecha 1b.1 1 2 བར --by Pema") == """
      choice  from  to  score   area           standing           text
           1     0   1  0.6000  20,30,90,90    best               ཆུབ་
           2     0   1  0.4000  20,30,90,90    possible           ཚུབ་
           3     1   2  0.7000  90,30,150,90   ruled out          བར་
           7     1   2  typed   90,30,150,90   confirmed by Pema  བར
           4     2   4  0.0000  150,30,250,90  possible           (nothing)
           5     2   3  0.0050  150,30,190,90  best               དུ་
           6     3   4  0.0050  190,30,250,90  best               བདག་

      """
    expect output("confirm home.pecha 1b.1 3 --by Dolma") == """
      choice  from  to  score   area           standing             text
           1     0   1  0.6000  20,30,90,90    ruled out            ཆུབ་
           2     0   1  0.4000  20,30,90,90    confirmed by Tenzin  ཚུབ་
           3     1   2  0.7000  90,30,150,90   confirmed by Dolma   བར་
           4     2   4  0.0000  150,30,250,90  possible             (nothing)
           5     2   3  0.0050  150,30,190,90  best                 དུ་
           6     3   4  0.0050  190,30,250,90  best                 བདག་

      """
    expect merged("home.pecha", "part.pecha", 1) == """
      1b.1  0-1  Tenzin  withdrawn there, still choice 2  ཚུབ་
      0 brought in, 1 already here, 0 held back, 1 withdrawn there

      """
  })
}

// ## Extracting

test "a monk is handed some pages, and his work comes home" with scenarios {
  scenarios.run(main, autostart: false, () => {
    write_file(
      "book.csv",
      """
        page,line,from,to,text,score,left,top,right,bottom
        1a,1,0,1,སངས་,0.95,20,30,100,90
        1a,1,1,2,རྒྱས་,0.8,100,30,160,90
        1a,2,0,1,ཆོས་,0.9,20,100,80,160
        1a,2,1,2,དང་,0.9,80,100,140,160
        1b,1,0,1,།བྱང་,0.96,20,30,90,90
        1b,1,1,2,ཆུབ་,0.85,90,30,150,90
        1b,1,1,2,ཚུབ་,0.15,90,30,150,90
        1b,1,2,3,པར་,0.6,150,30,210,90
        2a,1,0,1,དུ་,0.4,20,30,60,90
        2a,1,0,1,ཏུ་,0.6,20,30,60,90
        2a,1,1,2,བདག་,0.9,60,30,140,90

        """,
    )
    expect output("pack book.csv home.pecha") == "packed 4 lines, 11 choices, 0 confirmed\n"
    expect output("correct home.pecha 1b.1 2 3 བར་ --by Pema") == """
      choice  from  to  score   area           standing           text
           1     0   1  0.9600  20,30,90,90    best               །བྱང་
           2     1   2  0.8500  90,30,150,90   best               ཆུབ་
           3     1   2  0.1500  90,30,150,90   possible           ཚུབ་
           4     2   3  0.6000  150,30,210,90  ruled out          པར་
           5     2   3  typed   150,30,210,90  confirmed by Pema  བར་

      """
    expect run_command("extract home.pecha part.pecha 1b 9b 2a 3a") == refused("there's no page 9b")
    expect output("extract home.pecha part.pecha 2a 1b 2a") == """
      from 4 lines, 12 choices, 1 confirmed
      kept 2 lines, 8 choices, 1 confirmed

      """
    expect output("read part.pecha") == """
      1b.1  །བྱང་ཆུབ་བར་
      2a.1  ཏུ་བདག་

      """
    expect output("search part.pecha བར་དུ") == """
      1 of 2 confirmed, score 0.4000
        1b.1  choice 5  at 150,30,210,90  བར་
        2a.1  choice 1  at 20,30,60,90  དུ་

      """
    expect output("confirm part.pecha 2a.1 1 --by Sonam") == """
      choice  from  to  score   area          standing            text
           1     0   1  0.4000  20,30,60,90   confirmed by Sonam  དུ་
           2     0   1  0.6000  20,30,60,90   ruled out           ཏུ་
           3     1   2  0.9000  60,30,140,90  best                བདག་

      """
    expect output("merge home.pecha part.pecha") == """
      2a.1  0-1  Sonam  confirmed choice 1  དུ་
      1 brought in, 1 already here, 0 held back

      """
  })
}

test "an extract's lines are as they stand, with their numbers and withdrawals" with scenarios {
  with_book(() => {
    _ = output("correct book 1b.1 2 3 བར་ --by Pema")
    _ = output("prune book sent --below 0")
    _ = output("withdraw book 1b.1 7")
    _ = output("confirm book 1b.1 3 --by Tenzin")
    before = read_file_bytes("book")
    _ = output("extract book part 1b")
    _ = output("extract book whole 1b 1a")
    expect read_file_bytes("book") == before and read_file_bytes("whole") == before

    expect output("read part") == output("read book 1b")
    expect output("show part 1b.1") == output("show book 1b.1")
    expect run_command("show part 1a.1") == refused("there's no line 1a.1")
    expect merged("part", "sent", 1)
      == "1b.1  2-3  Pema  withdrawn here  བར་\n0 brought in, 0 already here, 1 held back\n"

    listing = output("correct part 1b.1 2 3 མར་ --by Dolma")
    expect listing.contains(" 8     2   3  typed ")
    expect listing == output("correct book 1b.1 2 3 མར་ --by Dolma")
  })
}

// Packs a book with one line on each of these pages, which reads ཀ on the first, then ཁ, and so on.
fn pack_pages(file: Str, pages: [Str]) {
  letters = "ཀཁགངཅཆཇཉ".char_list()
  var rows = "page,line,from,to,text,score,left,top,right,bottom\n"
  for i, page in pages { rows.add("\"{page}\",1,0,1,{letters[i]},1,0,0,1,1\n") }
  write_file("pages.csv", rows)
  _ = output("pack pages.csv {file}")
}

test "a phrase isn't found across a page that's left out, even in a copy of the extract"
    with scenarios {
  file = each("part", "small", "again")
  scenarios.run(main, autostart: false, () => {
    pack_pages("book", ["1a", "1b", "2a", "2b"])
    _ = output("extract book part 2b 2a 1a")
    _ = output("prune part small --below 1")
    _ = output("extract part again 1a 2a 2b")
    expect run_command("search {file} ཀ་ག --all") == no_match
    expect output("search {file} ག་ང") == output("search book ག་ང")
  })
}

test "any page can be extracted, by the name that read takes" with scenarios {
  pages: List<Str> = ["title", "1 a", "1a", "ka.1", "1,2", "ka/1", "ཀ་༡", "-x"]
  page = each(pages)
  scenarios.run(main, autostart: false, () => {
    pack_pages("book", pages)
    _ = output("extract book part -- '{page}'")
    expect output("read part") == output("read book -- '{page}'")
  })
}

table BadExtract | arguments: Str       | message: Str {
  no_pages       | "book part"          | "too few arguments for FILE PART PAGES...: expected at least 3 (see --help)"
  no_page        | "book part 1a 9b 3a" | "there's no page 9b"
  part_exists    | "book damaged 1a"    | "damaged: it already exists"
  in_place       | "book book 1a"       | "book: it already exists"
  two_faults     | "book damaged 9b"    | "there's no page 9b"
  no_file        | "missing part 1a"    | "missing: no such file or folder"
  damaged        | "damaged part 1a"    | "the file can't be read, since it's damaged: its checksum is wrong"
}

test "a refused extract prints nothing, and makes or changes no file" with scenarios {
  mistake = each(BadExtract.all)
  with_book(() => {
    write_file("damaged", version_2[..100])
    names = ["book", "part", "damaged", "missing"]
    before = names.map(name => read_file_bytes(name))
    expect run_command("extract {mistake.arguments}") == refused(mistake.message)
    expect names.map(name => read_file_bytes(name)) == before
  })
}

test "an extract and another command at once act as if one came after the other" with scenarios {
  extract = "extract book part 1b"
  other = each("extract book part 1a", "confirm book 1b.1 3 --by Tenzin", "read part")
  (first, second) = each((extract, other), (other, extract))
  with_book(() => check_concurrent(first, second))
}
