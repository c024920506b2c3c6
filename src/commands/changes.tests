// Tests `confirm`, `correct` and `withdraw`.
import server/scenarios { read_file_bytes, run_command }
import /src/main { output, refused, with_book }

test "a confirmation is recorded, outranks a better score, and can be withdrawn" with scenarios {
  with_book(() => {
    (listing, reading) = (output("show book 1b.1"), output("read book"))
    table_after = """
      choice  from  to  score   area           standing             text
           1     0   1  0.9600  20,30,90,90    best                 །བྱང་
           2     1   2  0.8500  90,30,150,90   ruled out            ཆུབ་
           3     1   2  0.1500  90,30,150,90   confirmed by Tenzin  ཚུབ་
           4     2   3  0.6000  150,30,210,90  best                 པར་
           5     2   3  0.4000  150,30,210,90  possible             སར་
           6     3   4  0.9000  210,30,250,90  confirmed by Tenzin  དུ་

      """
    expect output("confirm book 1b.1 3 6 --by Tenzin") == table_after
    expect output("confirm book 1b.1 3 --by Pema") == table_after
    expect output("show book 1b.1") == table_after
    expect output("read book 1b") == "1b.1  །བྱང་ཚུབ་པར་དུ་\n"

    _ = output("withdraw book 1b.1 6 3")
    expect output("show book 1b.1") == listing and output("read book") == reading
  })
}

test "a choice that's named twice is confirmed once, and withdrawn once" with scenarios {
  with_book(() => {
    listing = output("show book 1b.1")
    _ = output("pack scan.csv once")
    expect output("confirm book 1b.1 3 3 --by Tenzin") == output("confirm once 1b.1 3 --by Tenzin")
    expect output("withdraw book 1b.1 3 3") == listing
    _ = output("withdraw once 1b.1 3")
    expect read_file_bytes("book") == read_file_bytes("once")
  })
}

test "a correction is confirmed at once, and is gone when it's withdrawn" with scenarios {
  with_book(() => {
    (listing, reading) = (output("show book 1b.1"), output("read book"))
    expect output("correct book 1b.1 2 3 བར་ --by Pema")
      .contains("7     2   3  typed   150,30,210,90  confirmed by Pema  བར་\n")
    expect output("correct book 1b.1 3 4 '' --by Pema").ends_with("confirmed by Pema  (nothing)\n")
    expect output("read book 1b") == "1b.1  །བྱང་ཆུབ་བར་\n"

    _ = output("withdraw book 1b.1 7 8")
    expect output("show book 1b.1") == listing and output("read book") == reading
  })
}

test "a withdrawal from an old listing can't remove another monk's correction" with scenarios {
  text = each("མར་", "བར་")
  with_book(() => {
    _ = output("correct book 1b.1 2 3 བར་ --by Pema")
    _ = output("withdraw book 1b.1 7")
    listing = output("correct book 1b.1 2 3 {text} --by Tenzin")
    expect listing.contains("8     2   3  typed   150,30,210,90  confirmed by Tenzin  {text}\n")
    expect run_command("withdraw book 1b.1 7") == refused("the line has no choice 7")
    expect output("show book 1b.1") == listing
  })
}

test "a correction in a copy doesn't take the number of a choice that was pruned" with scenarios {
  file = each("small", "smaller")
  with_book(() => {
    _ = output("prune book small --below 0.5")
    _ = output("prune small smaller --below 1")
    expect output("correct {file} 1a.1 4 5 རང་ --by Pema").contains(" 9     4   5  typed ")
  })
}
