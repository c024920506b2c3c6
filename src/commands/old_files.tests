// Files that earlier versions of the program wrote still open.
import server/scenarios { read_file_bytes, run_command, write_file }
import /src/main { merged, output, with_book }

// This was written in version 1 of the format, and can't be made again. It's the sample after a
// page 10a, pruned at 0.18, and then given a confirmation and a correction.
const version_1: [u8] = embed "../../test/version-1.pecha"

test "a version 1 file opens, with its choices, numbers, confirmations and order of pages"
    with scenarios {
  with_book(() => {
    write_file("old", version_1)
    expect output("read old") == """
      10a.1  ཨཱཪྻ་
      1a.1  ༄༅། །སངས་རྒྱས་ཆོས་དང་
      1a.2  ཚོགས་ཀྱི་མཆོག་རྣམས་ལ།
      1b.1  །བྱང་ཆུབ་བར་དུ་

      """
    expect output("show old 1b.1") == """
      choice  from  to  score   area           standing           text
           1     0   1  0.9600  20,30,90,90    best               །བྱང་
           2     1   2  0.8500  90,30,150,90   best               ཆུབ་
           4     2   3  0.6000  150,30,210,90  ruled out          པར་
           5     2   3  0.4000  150,30,210,90  ruled out          སར་
           7     2   3  typed   150,30,210,90  confirmed by Pema  བར་
           6     3   4  0.9000  210,30,250,90  best               དུ་

      """
    expect output("search old ཨཱཪྻ་སངས་རྒྱལ་ཆོས") == """
      1 of 4 confirmed, score 0.1693
        10a.1  choice 1  at 20,30,120,90  ཨཱཪྻ་
        1a.1  choices 1 2 4 6  at 20,30,310,90  ༄༅། །སངས་རྒྱལ་ཆོས་

      """
  })
}

test "a version 1 file's lines go on from the highest number that they hold" with scenarios {
  with_book(() => {
    write_file("old", version_1)
    _ = output("withdraw old 1b.1 7")
    expect output("correct old 1b.1 2 3 མར་ --by Pema").contains(" 8     2   3  typed ")
    expect output("correct old 1a.1 4 5 རང་ --by Pema").contains(" 8     4   5  typed ")
  })
}

// This was written in version 2, and can't be made again either. It's the sample, pruned at 0.18
// after some monks' work. Then choice 6 of 1a.1 and choice 7 of 1b.1 were withdrawn.
pub const version_2: [u8] = embed "../../test/version-2.pecha"

test "a version 2 file opens, with its choices, confirmations and highest numbers" with scenarios {
  with_book(() => {
    write_file("old", version_2)
    expect output("read old") == """
      1a.1  ༄༅། །སངས་རྒྱལ་ཆོས་དང་
      1a.2  ཚོག་གས་ཀྱི་མཆོག་རྣམས་ལ།
      1b.1  །བྱང་ཆུབ་བར་དུ་

      """
    expect output("show old 1b.1") == """
      choice  from  to  score   area           standing  text
           1     0   1  0.9600  20,30,90,90    best      །བྱང་
           2     1   2  0.8500  90,30,150,90   best      ཆུབ་
           7     2   3  typed   150,30,210,90  best      བར་
           6     3   4  0.9000  210,30,250,90  best      དུ་

      """
    expect output("show old 1a.2")
      .contains(" 8     0   1  typed   20,100,55,160    confirmed by Dolma  ཚོག་\n")
    expect output("correct old 1a.1 4 5 རང་ --by Pema").contains(" 9     4   5  typed ")
  })
}

test "an older file is only rewritten by a command that changes it" with scenarios {
  (file, command, exit_code) = each(
    (version_1, "read old", 0),
    (version_1, "show old 1a.1", 0),
    (version_1, "search old དང", 0),
    (version_1, "prune old small --below 0.5", 0),
    (version_1, "extract old part 1b", 0),
    (version_1, "confirm old 1a.1 6 --by Pema", 0),
    (version_1, "correct old 1b.1 2 3 བར་ --by Tenzin", 0),
    (version_1, "confirm old 1a.1 5 --by Pema", 2),
    (version_2, "prune old small --below 0.5", 0),
    (version_2, "extract old part 1b", 0),
    (version_2, "confirm old 1a.1 4 --by Pema", 0),
    (version_2, "withdraw old 1b.1 7", 2),
  )
  with_book(() => {
    write_file("old", file)
    expect run_command(command).exit_code == exit_code
    expect read_file_bytes("old") == file
  })
}

test "an older file has had no withdrawals, and is only rewritten if something's brought in"
    with scenarios {
  with_book(() => {
    write_file("old", version_2)
    write_file("older", version_1)
    expect merged("old", "book", 0) == "0 brought in, 0 already here, 0 held back\n"
    expect merged("older", "older", 0) == "0 brought in, 2 already here, 0 held back\n"
    expect merged("old", "older", 0) == """
      1a.1  3-4  Tenzin  confirmed choice 6  ཆོས་
      1b.1  2-3  Pema  confirmed choice 7  བར་
      2 brought in, 0 already here, 0 held back

      """
  })
}
