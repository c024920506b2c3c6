import server/scenarios { run_command, write_file }
import /src/main { no_match, output, refused, with_book, with_machine }
import /src/samples { csv_header }

test "search says where a match is, on each of its lines and pages" with scenarios {
  with_book(() => {
    expect output("search book ཆོས་དང་ཚོགས") == """
      0 of 3 confirmed, score 0.2835
        1a.1  choices 6 7  at 250,30,370,90  ཆོས་དང་
        1a.2  choice 1  at 20,100,120,160  ཚོགས་

      """
    expect output("search book 'ལ བྱང'") == """
      0 of 2 confirmed, score 0.9408
        1a.2  choice 7  at 320,100,370,160  ལ།
        1b.1  choice 1  at 20,30,90,90  །བྱང་

      """
    expect run_command("search book ཚོགས་གས") == no_match
    expect run_command("search book །") == refused("PHRASE: must have a syllable (see --help)")
  })
}

test "search prints every match, with the best first and those that are ruled out last"
    with scenarios {
  with_book(() => {
    write_file(
      "many.csv",
      """
        {csv_header}
        1a,1,0,1,ཀ,0.9,0,0,1,1
        1a,1,1,2,ཁ,0.9,1,0,2,1
        1a,1,0,2,ག,0.1,0,0,2,1
        1a,2,0,1,ཀ་ཁ,0.1,0,1,2,2
        1a,3,0,1,ཀ,0.2,0,2,1,5
        1a,3,1,2,ཁ,0.5,1,3,2,4
        1a,4,0,1,ཀ་ཁ,0.3,0,5,2,6
        """,
    )
    _ = output("pack many.csv many")
    _ = output("confirm many 1a.1 2 --by Tenzin")
    expect output("search many ཀ་ཁ --all") == """
      0 of 2 confirmed, score 0.3000
        1a.4  choice 1  at 0,5,2,6  ཀ་ཁ
      0 of 2 confirmed, score 0.1000
        1a.2  choice 1  at 0,1,2,2  ཀ་ཁ
      0 of 2 confirmed, score 0.1000
        1a.3  choices 1 2  at 0,2,2,5  ཀ་ཁ
      0 of 2 confirmed, score 0.8100, ruled out
        1a.1  choices 1 3  at 0,0,2,1  ཀ་ཁ

      """
  })
}

test "a match with a choice that scores 0 comes after any other, and prints 0" with scenarios {
  with_machine(() => {
    write_file(
      "zero.csv",
      """
        {csv_header}
        1a,1,0,1,ཀ་ཁ,0,0,0,1,1
        1a,2,0,1,ཀ,0.001,0,0,1,1
        1a,2,1,2,ཁ,0.001,0,0,1,1
        """,
    )
    _ = output("pack zero.csv zero")
    expect output("search zero ཀ་ཁ") == """
      0 of 2 confirmed, score 0.0000
        1a.2  choices 1 2  at 0,0,1,1  ཀ་ཁ
      0 of 2 confirmed, score 0.0000
        1a.1  choice 1  at 0,0,1,1  ཀ་ཁ

      """
  })
}

test "a confirmation narrows the search" with scenarios {
  with_book(() => {
    expect output("search book ཚོས").starts_with("0 of 1 confirmed, score 0.5500\n")
    _ = output("confirm book 1a.1 6 --by Tenzin")
    expect run_command("search book ཚོས") == no_match
    expect output("search book ཚོས --all").starts_with("0 of 1 confirmed, score 0.5500, ruled out\n")
    expect output("search book ཆོས་དང").starts_with("1 of 2 confirmed, score 0.9000\n")
  })
}

// ## Lines where every syllable may be nothing

// Packs `specks`, a page of seven lines with these syllables. Each may also be nothing at all.
fn pack_specks(syllables: Str) {
  var rows = "{csv_header}\n"
  for line in 1..=7 {
    for at, syllable in syllables.words().list() {
      for reading in ["{syllable}་,0.9", ",0.01"] {
        rows.add("1a,{line},{at},{at + 1},{reading},0,0,1,1\n")
      }
    }
  }

  write_file("specks.csv", rows)
  _ = output("pack specks.csv specks")
}

fn headings(listing: Str) -> List<Text> {
  listing.lines().filter(row => row.contains("score")).map(row => copy row)
}

test "a match doesn't skip a long stretch whose syllables may each be nothing" with scenarios {
  option = each("", "--all")
  with_machine(() => {
    pack_specks("རྒྱ གར སྐད དུ ཀ ཁ ག ང དུ ཅ")
    expect headings(output("search specks རྒྱ་གར་སྐད་དུ {option}"))
      == List<Text>.filled(7, "0 of 4 confirmed, score 0.6561")
  })
}

test "a confirmed syllable doesn't take over the matches on later lines" with scenarios {
  with_machine(() => {
    pack_specks("སངས རྒྱས ཀ ཁ ག")
    _ = output("confirm specks 1a.1 1 --by Tenzin")
    expect headings(output("search specks སངས་རྒྱས"))
      == ["1 of 2 confirmed, score 0.9000"] + List<Text>.filled(6, "0 of 2 confirmed, score 0.8100")
  })
}
