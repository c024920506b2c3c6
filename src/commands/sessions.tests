// Whole sessions of several commands, with all that each one prints.
import server/scenarios { CommandResult, run_command, write_file }
import /src/main { merged, no_match, output, refused, with_machine }
import /src/samples { csv_header }

// The scan also has a misspelled column, and a fixed-form letter in the phrase that's found.
test "in a book packed out of order, a phrase is found and no correction reuses a number"
    with scenarios {
  with_machine(() => {
    write_file(
      "book.csv",
      """
        {csv_header},after gap
        10a,1,0,1,ཏཱ་རཱ་,0.9,20,30,120,90,
        10a,1,0,1,ཏ་ར་,0.1,20,30,120,90,
        9b,1,0,1,ན་མ་,0.8,20,30,100,90,
        9b,1,1,2,ཨཱཪྻ་,0.5,100,30,180,90,

        """,
    )
    expect run_command("pack book.csv book.pecha") == CommandResult {
      stdout: "packed 2 lines, 4 choices, 0 confirmed\n",
      stderr: "pecha: ignored the column \"after gap\"\n",
    }

    expect output("search book.pecha ཨཱརྱ་ཏཱ་རཱ") == """
      0 of 3 confirmed, score 0.4500
        9b.1  choice 2  at 100,30,180,90  ཨཱཪྻ་
        10a.1  choice 1  at 20,30,120,90  ཏཱ་རཱ་

      """
    expect output("correct book.pecha 9b.1 0 1 ན་མོ་ --by Pema") == """
      choice  from  to  score   area           standing           text
           1     0   1  0.8000  20,30,100,90   ruled out          ན་མ་
           3     0   1  typed   20,30,100,90   confirmed by Pema  ན་མོ་
           2     1   2  0.5000  100,30,180,90  best               ཨཱཪྻ་

      """
    expect output("withdraw book.pecha 9b.1 3") == """
      choice  from  to  score   area           standing  text
           1     0   1  0.8000  20,30,100,90   best      ན་མ་
           2     1   2  0.5000  100,30,180,90  best      ཨཱཪྻ་

      """
    expect output("correct book.pecha 9b.1 1 2 ཨཱརྱ་ --by Tenzin") == """
      choice  from  to  score   area           standing             text
           1     0   1  0.8000  20,30,100,90   best                 ན་མ་
           2     1   2  0.5000  100,30,180,90  ruled out            ཨཱཪྻ་
           4     1   2  typed   100,30,180,90  confirmed by Tenzin  ཨཱརྱ་

      """
    expect run_command("withdraw book.pecha 9b.1 3") == refused("the line has no choice 3")
    expect output("prune book.pecha small.pecha --below 0.5") == """
      from 2 lines, 5 choices, 1 confirmed
      kept 2 lines, 3 choices, 1 confirmed

      """
    expect output("correct small.pecha 10a.1 0 1 ཏཱ་རེ་ --by Pema") == """
      choice  from  to  score   area          standing           text
           1     0   1  0.9000  20,30,120,90  ruled out          ཏཱ་རཱ་
           3     0   1  typed   20,30,120,90  confirmed by Pema  ཏཱ་རེ་

      """
  })
}

test "another library's work is brought home, and a mistake that's withdrawn stays out"
    with scenarios {
  with_machine(() => {
    write_file(
      "book.csv",
      """
        {csv_header}
        1b,1,0,1,།བྱང་,0.96,20,30,90,90
        1b,1,1,2,ཆུབ་,0.85,90,30,150,90
        1b,1,1,2,ཚུབ་,0.15,90,30,150,90
        1b,1,2,3,པར་,0.6,150,30,210,90
        1b,1,2,3,སར་,0.4,150,30,210,90
        1b,1,3,4,དུ་,0.9,210,30,250,90

        """,
    )
    expect output("pack book.csv home.pecha") == "packed 1 line, 6 choices, 0 confirmed\n"
    expect output("prune home.pecha copy.pecha --below 0.3") == """
      from 1 line, 6 choices, 0 confirmed
      kept 1 line, 5 choices, 0 confirmed

      """
    expect output("confirm copy.pecha 1b.1 2 6 --by Tenzin") == """
      choice  from  to  score   area           standing             text
           1     0   1  0.9600  20,30,90,90    best                 །བྱང་
           2     1   2  0.8500  90,30,150,90   confirmed by Tenzin  ཆུབ་
           4     2   3  0.6000  150,30,210,90  best                 པར་
           5     2   3  0.4000  150,30,210,90  possible             སར་
           6     3   4  0.9000  210,30,250,90  confirmed by Tenzin  དུ་

      """
    expect output("correct copy.pecha 1b.1 2 3 བར་ --by Pema") == """
      choice  from  to  score   area           standing             text
           1     0   1  0.9600  20,30,90,90    best                 །བྱང་
           2     1   2  0.8500  90,30,150,90   confirmed by Tenzin  ཆུབ་
           4     2   3  0.6000  150,30,210,90  ruled out            པར་
           5     2   3  0.4000  150,30,210,90  ruled out            སར་
           7     2   3  typed   150,30,210,90  confirmed by Pema    བར་
           6     3   4  0.9000  210,30,250,90  confirmed by Tenzin  དུ་

      """
    expect output("correct home.pecha 1b.1 3 4 ཏུ་ --by Dolma") == """
      choice  from  to  score   area           standing            text
           1     0   1  0.9600  20,30,90,90    best                །བྱང་
           2     1   2  0.8500  90,30,150,90   best                ཆུབ་
           3     1   2  0.1500  90,30,150,90   possible            ཚུབ་
           4     2   3  0.6000  150,30,210,90  best                པར་
           5     2   3  0.4000  150,30,210,90  possible            སར་
           6     3   4  0.9000  210,30,250,90  ruled out           དུ་
           7     3   4  typed   210,30,250,90  confirmed by Dolma  ཏུ་

      """
    expect merged("home.pecha", "copy.pecha", 1) == """
      1b.1  1-2  Tenzin  confirmed choice 2  ཆུབ་
      1b.1  2-3  Pema  added choice 8  བར་
      1b.1  3-4  Tenzin  conflicts with choice 7  དུ་
      2 brought in, 0 already here, 1 held back

      """
    expect output("withdraw home.pecha 1b.1 7 8") == """
      choice  from  to  score   area           standing             text
           1     0   1  0.9600  20,30,90,90    best                 །བྱང་
           2     1   2  0.8500  90,30,150,90   confirmed by Tenzin  ཆུབ་
           3     1   2  0.1500  90,30,150,90   ruled out            ཚུབ་
           4     2   3  0.6000  150,30,210,90  best                 པར་
           5     2   3  0.4000  150,30,210,90  possible             སར་
           6     3   4  0.9000  210,30,250,90  best                 དུ་

      """
    expect merged("home.pecha", "copy.pecha", 1) == """
      1b.1  2-3  Pema  withdrawn here  བར་
      1b.1  3-4  Tenzin  confirmed choice 6  དུ་
      1 brought in, 1 already here, 1 held back

      """
  })
}

test "a monk is handed some pages, and his work comes home" with scenarios {
  with_machine(() => {
    write_file(
      "book.csv",
      """
        {csv_header}
        1a,1,0,1,སངས་,0.95,20,30,100,90
        1a,1,1,2,རྒྱས་,0.8,100,30,160,90
        1a,2,0,1,ཆོས་,0.9,20,100,80,160
        1a,2,1,2,དང་,0.9,80,100,140,160
        1b,1,0,1,།བྱང་,0.96,20,30,90,90
        1b,1,1,2,ཆུབ་,0.85,90,30,150,90
        1b,1,1,2,ཚུབ་,0.15,90,30,150,90
        1b,1,2,3,པར་,0.6,150,30,210,90
        2a,1,0,1,དུ་,0.4,20,30,60,90
        2a,1,0,1,ཏུ་,0.6,20,30,60,90
        2a,1,1,2,བདག་,0.9,60,30,140,90

        """,
    )
    expect output("pack book.csv home.pecha") == "packed 4 lines, 11 choices, 0 confirmed\n"
    expect output("correct home.pecha 1b.1 2 3 བར་ --by Pema") == """
      choice  from  to  score   area           standing           text
           1     0   1  0.9600  20,30,90,90    best               །བྱང་
           2     1   2  0.8500  90,30,150,90   best               ཆུབ་
           3     1   2  0.1500  90,30,150,90   possible           ཚུབ་
           4     2   3  0.6000  150,30,210,90  ruled out          པར་
           5     2   3  typed   150,30,210,90  confirmed by Pema  བར་

      """
    expect run_command("extract home.pecha part.pecha 1b 9b 2a 3a") == refused("there's no page 9b")
    expect output("extract home.pecha part.pecha 2a 1b 2a") == """
      from 4 lines, 12 choices, 1 confirmed
      kept 2 lines, 8 choices, 1 confirmed

      """
    expect output("read part.pecha") == """
      1b.1  །བྱང་ཆུབ་བར་
      2a.1  ཏུ་བདག་

      """
    expect output("search part.pecha བར་དུ") == """
      1 of 2 confirmed, score 0.4000
        1b.1  choice 5  at 150,30,210,90  བར་
        2a.1  choice 1  at 20,30,60,90  དུ་

      """
    expect output("confirm part.pecha 2a.1 1 --by Sonam") == """
      choice  from  to  score   area          standing            text
           1     0   1  0.4000  20,30,60,90   confirmed by Sonam  དུ་
           2     0   1  0.6000  20,30,60,90   ruled out           ཏུ་
           3     1   2  0.9000  60,30,140,90  best                བདག་

      """
    expect output("merge home.pecha part.pecha") == """
      2a.1  0-1  Sonam  confirmed choice 1  དུ་
      1 brought in, 1 already here, 0 held back

      """
  })
}

// The scan has a space after a page's name, three strays in the phrase and a choice that scores 0.
// The two monks agree on a syllable, though one leaves out its tsheg.
test "an untidy scan is searched, and a monk's withdrawal in an extract is reported at home"
    with scenarios {
  with_machine(() => {
    write_file(
      "book.csv",
      """
        {csv_header}
        1a,1,0,1,ཆོས་,0.9,20,30,80,90
        1a,1,1,2,ཀ་,0.8,80,30,120,90
        1a,1,1,2,,0.2,80,30,120,90
        1a ,2,0,1,ཁ་,0.8,20,100,60,160
        1a ,2,0,1,་,0.2,20,100,60,160
        1a ,2,1,2,ག་,0.2,60,100,100,160
        1a ,2,1,2,,0.8,60,100,100,160
        1a ,2,2,3,ང་,0.8,100,100,140,160
        1a ,2,2,3,,0.2,100,100,140,160
        1a ,2,3,4,དང་,0.9,140,100,200,160
        1a ,2,3,4,,0.1,140,100,200,160
        1a ,2,4,5,དང་,0.9,200,100,260,160
        1b,1,0,1,ཆུབ་,0.6,20,30,90,90
        1b,1,0,1,ཚུབ་,0.4,20,30,90,90
        1b,1,1,2,བར་,0.7,90,30,150,90
        1b,1,2,4,,0,150,30,250,90
        1b,1,2,3,དུ་,0.005,150,30,190,90
        1b,1,3,4,བདག་,0.005,190,30,250,90

        """,
    )
    expect output("pack book.csv home.pecha") == "packed 3 lines, 18 choices, 0 confirmed\n"
    expect output("search home.pecha ཆོས་དང") == """
      0 of 2 confirmed, score 0.0052
        1a.1  choices 1 3  at 20,30,120,90  ཆོས་
        1a.2  choices 2 4 6 7  at 20,100,200,160  ་དང་

      """
    expect output("confirm home.pecha 1b.1 2 --by Tenzin") == """
      choice  from  to  score   area           standing             text
           1     0   1  0.6000  20,30,90,90    ruled out            ཆུབ་
           2     0   1  0.4000  20,30,90,90    confirmed by Tenzin  ཚུབ་
           3     1   2  0.7000  90,30,150,90   best                 བར་
           4     2   4  0.0000  150,30,250,90  possible             (nothing)
           5     2   3  0.0050  150,30,190,90  best                 དུ་
           6     3   4  0.0050  190,30,250,90  best                 བདག་

      """
    expect output("extract home.pecha part.pecha 1b") == """
      from 3 lines, 18 choices, 1 confirmed
      kept 1 line, 6 choices, 1 confirmed

      """
    expect output("withdraw part.pecha 1b.1 2") == """
      choice  from  to  score   area           standing  text
           1     0   1  0.6000  20,30,90,90    best      ཆུབ་
           2     0   1  0.4000  20,30,90,90    possible  ཚུབ་
           3     1   2  0.7000  90,30,150,90   best      བར་
           4     2   4  0.0000  150,30,250,90  possible  (nothing)
           5     2   3  0.0050  150,30,190,90  best      དུ་
           6     3   4  0.0050  190,30,250,90  best      བདག་

      """
    expect output("correct part.pecha 1b.1 1 2 བར --by Pema") == """
      choice  from  to  score   area           standing           text
           1     0   1  0.6000  20,30,90,90    best               ཆུབ་
           2     0   1  0.4000  20,30,90,90    possible           ཚུབ་
           3     1   2  0.7000  90,30,150,90   ruled out          བར་
           7     1   2  typed   90,30,150,90   confirmed by Pema  བར
           4     2   4  0.0000  150,30,250,90  possible           (nothing)
           5     2   3  0.0050  150,30,190,90  best               དུ་
           6     3   4  0.0050  190,30,250,90  best               བདག་

      """
    expect output("confirm home.pecha 1b.1 3 --by Dolma") == """
      choice  from  to  score   area           standing             text
           1     0   1  0.6000  20,30,90,90    ruled out            ཆུབ་
           2     0   1  0.4000  20,30,90,90    confirmed by Tenzin  ཚུབ་
           3     1   2  0.7000  90,30,150,90   confirmed by Dolma   བར་
           4     2   4  0.0000  150,30,250,90  possible             (nothing)
           5     2   3  0.0050  150,30,190,90  best                 དུ་
           6     3   4  0.0050  190,30,250,90  best                 བདག་

      """
    expect merged("home.pecha", "part.pecha", 1) == """
      1b.1  0-1  Tenzin  withdrawn there, still choice 2  ཚུབ་
      0 brought in, 1 already here, 0 held back, 1 withdrawn there

      """
  })
}

// The scan also has a gap, a score that's rounded, and syllables with no tsheg.
test "a confirmation rules out its rival, and a dry run would add it to a pruned copy"
    with scenarios {
  with_machine(() => {
    scan = """
      {csv_header},after_gap
      1a,1,0,1,སངས་,0.9,20,30,100,90,
      1a,1,1,2,རྒྱས་,0.4,100,30,160,90,
      1a,1,1,2,རྒྱལ་,0.6,100,30,160,90,
      1a,2,0,1,ཆོས,0.87316,20,100,80,160,
      1a,2,1,2,དང,0.5,80,100,140,160,
      3a,1,0,1,ཚོགས་,0.7,20,30,120,90,true

      """
    expect run_command("pack - home.pecha", input: scan)
      == CommandResult { stdout: "packed 3 lines, 6 choices, 0 confirmed\n" }
    expect run_command("search home.pecha དང་ཚོགས") == no_match
    expect output("prune home.pecha copy.pecha --below 1") == """
      from 3 lines, 6 choices, 0 confirmed
      kept 3 lines, 5 choices, 0 confirmed

      """
    expect output("confirm home.pecha 1a.1 2 2 --by Tenzin") == """
      choice  from  to  score   area           standing             text
           1     0   1  0.9000  20,30,100,90   best                 སངས་
           2     1   2  0.4000  100,30,160,90  confirmed by Tenzin  རྒྱས་
           3     1   2  0.6000  100,30,160,90  ruled out            རྒྱལ་

      """
    expect run_command("confirm home.pecha 1a.1 3 --by Pema")
      == refused("no path has both that reading and what's confirmed. Withdraw choice 2 first")
    expect output("search home.pecha རྒྱལ་ཆོས་དང --all") == """
      0 of 3 confirmed, score 0.2620, ruled out
        1a.1  choice 3  at 100,30,160,90  རྒྱལ་
        1a.2  choices 1 2  at 20,100,140,160  ཆོས་དང

      """
    expect output("merge copy.pecha home.pecha --dry-run") == """
      1a.1  1-2  Tenzin  added choice 4  རྒྱས་
      1 brought in, 0 already here, 0 held back

      """
    expect output("read copy.pecha 1a") == """
      1a.1  སངས་རྒྱལ་
      1a.2  ཆོས་དང

      """
  })
}
