import server/scenarios { read_file_bytes }
import /src/main { output, with_book }

test "a pruned copy is smaller, reads the same, and keeps the confirmed readings" with scenarios {
  with_book(() => {
    _ = output("confirm book 1b.1 3 --by Tenzin")
    original = read_file_bytes("book") else panic("it was packed")
    expect output("prune book small --below 0.4") == """
      from 3 lines, 21 choices, 1 confirmed
      kept 3 lines, 16 choices, 1 confirmed

      """
    expect read_file_bytes("small") is some(small) and small.size < original.size
    expect read_file_bytes("book") == original
    expect output("read small") == output("read book")
    expect output("show small 1b.1") == """
      choice  from  to  score   area           standing             text
           1     0   1  0.9600  20,30,90,90    best                 །བྱང་
           3     1   2  0.1500  90,30,150,90   confirmed by Tenzin  ཚུབ་
           4     2   3  0.6000  150,30,210,90  best                 པར་
           5     2   3  0.4000  150,30,210,90  possible             སར་
           6     3   4  0.9000  210,30,250,90  best                 དུ་

      """
  })
}
