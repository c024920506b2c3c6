import server/scenarios { run_command }
import /src/main { output, refused, with_book }

test "show lists a line's choices" with scenarios {
  with_book(() => {
    expect output("show book 1b.1") == """
      choice  from  to  score   area           standing  text
           1     0   1  0.9600  20,30,90,90    best      །བྱང་
           2     1   2  0.8500  90,30,150,90   best      ཆུབ་
           3     1   2  0.1500  90,30,150,90   possible  ཚུབ་
           4     2   3  0.6000  150,30,210,90  best      པར་
           5     2   3  0.4000  150,30,210,90  possible  སར་
           6     3   4  0.9000  210,30,250,90  best      དུ་

      """
    expect run_command("show book 1b.2") == refused("there's no line 1b.2")
  })
}
