import server/scenarios { write_file }
import /src/main { merged, output, sample, with_book }

test "a merge prints each outcome, in the order of the other file" with scenarios {
  with_book(() => {
    write_file("more.csv", concat([sample, "1,1,0,1,ཀ,1,0,0,1,1\n"]))
    _ = output("pack more.csv more")
    _ = output("prune book small --below 0.5")
    _ = output("correct small 1b.1 1 2 ཆུ་ --by Dolma")
    _ = output("confirm small 1b.1 4 --by Dolma")
    _ = output("confirm more 1a.2 2 --by Pema")
    _ = output("correct more 1b.1 1 3 ཀ --by Pema")
    _ = output("correct more 1a.1 4 5 '' --by 'Pema Norbu'")
    _ = output("confirm more 1a.1 2 --by Tenzin")
    _ = output("confirm more 1.1 1 --by Pema")
    expect merged("small", "more", 1) == """
      1.1  0-1  Pema  no line  ཀ
      1a.1  1-2  Tenzin  confirmed choice 2  སངས་
      1a.1  4-5  Pema Norbu  added choice 9  (nothing)
      1a.2  0-1  Pema  no path  ཚོ་
      1b.1  1-3  Pema  conflicts with choices 7 4  ཀ
      2 brought in, 0 already here, 3 held back

      """
    expect output("show small 1a.1").ends_with("confirmed by Pema Norbu  (nothing)\n")
  })
}

test "a copy of a copy remembers a withdrawal, though a monk may confirm it again" with scenarios {
  again = each("confirm smaller 1b.1 2 --by Dolma", "correct smaller 1b.1 1 2 ཆུབ་ --by Dolma")
  with_book(() => {
    _ = output("confirm book 1b.1 2 --by Tenzin")
    _ = output("prune book sent --below 0")
    _ = output("withdraw book 1b.1 2")
    _ = output("prune book small --below 0.5")
    _ = output("prune small smaller --below 1")
    expect merged("smaller", "sent", 1)
      == "1b.1  1-2  Tenzin  withdrawn here  ཆུབ་\n0 brought in, 0 already here, 1 held back\n"

    _ = output(again)
    expect merged("smaller", "sent", 0) == "0 brought in, 1 already here, 0 held back\n"
    expect output("show smaller 1b.1").contains("confirmed by Dolma")
  })
}

test "a merge says that a reading has been withdrawn there, but leaves it confirmed"
    with scenarios {
  with_book(() => {
    listing = output("confirm book 1a.1 5 --by Tenzin")
    _ = output("extract book part 1a")
    _ = output("withdraw part 1a.1 5")
    expect merged("book", "part", 1) == """
      1a.1  3-4  Tenzin  withdrawn there, still choice 5  ཚོས་
      0 brought in, 0 already here, 0 held back, 1 withdrawn there

      """
    expect output("show book 1a.1") == listing

    _ = output("confirm part 1a.1 5 --by Pema")
    expect merged("book", "part", 0) == "0 brought in, 1 already here, 0 held back\n"
  })
}

test "what's withdrawn there comes last, with this file's monk and number" with scenarios {
  with_book(() => {
    _ = output("extract book part 1a 1b")
    _ = output("correct book 1b.1 3 4 '' --by Dolma")
    _ = output("correct book 1b.1 2 3 བར་ --by Dolma")
    _ = output("confirm book 1a.1 5 --by Tenzin")
    _ = output("correct part 1b.1 2 3 བར་ --by Pema")
    _ = output("correct part 1b.1 3 4 '' --by Pema")
    _ = output("withdraw part 1b.1 8 7")
    _ = output("confirm part 1b.1 2 --by Pema")
    _ = output("confirm part 1a.1 5 --by Pema")
    _ = output("withdraw part 1a.1 5")
    _ = output("confirm part 1a.1 6 --by Pema")
    expect merged("book", "part", 1) == """
      1a.1  3-4  Pema  conflicts with choice 5  ཆོས་
      1b.1  1-2  Pema  confirmed choice 2  ཆུབ་
      1a.1  3-4  Tenzin  withdrawn there, still choice 5  ཚོས་
      1b.1  2-3  Dolma  withdrawn there, still choice 8  བར་
      1b.1  3-4  Dolma  withdrawn there, still choice 7  (nothing)
      1 brought in, 0 already here, 1 held back, 3 withdrawn there

      """
  })
}

test "monks agree on a syllable, though one of them leaves out its tsheg" with scenarios {
  with_book(() => {
    _ = output("prune book sent --below 0")
    _ = output("confirm book 1a.1 6 --by Tenzin")
    _ = output("correct sent 1a.1 3 4 ཆོས --by Pema")
    expect merged("book", "sent", 0) == "0 brought in, 1 already here, 0 held back\n"

    _ = output("withdraw book 1a.1 6")
    expect merged("book", "sent", 1)
      == "1a.1  3-4  Pema  withdrawn here  ཆོས\n0 brought in, 0 already here, 1 held back\n"
    expect merged("sent", "book", 1) == """
      1a.1  3-4  Pema  withdrawn there, still choice 9  ཆོས
      0 brought in, 0 already here, 0 held back, 1 withdrawn there

      """

    _ = output("correct book 1a.1 3 4 ཆོས་་ --by Dolma")
    expect merged("sent", "book", 0) == "0 brought in, 1 already here, 0 held back\n"
  })
}
