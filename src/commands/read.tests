import server/scenarios { run_command, write_file }
import /src/main { output, refused, with_book, with_machine }
import /src/samples { csv_header }

test "read prints the best reading of each line, or of one page" with scenarios {
  with_book(() => {
    expect output("read book") == """
      1a.1  ༄༅། །སངས་རྒྱས་ཚོས་དང་
      1a.2  ཚོགས་ཀྱི་མཆོག་རྣམས་ལ།
      1b.1  །བྱང་ཆུབ་པར་དུ་

      """
    expect output("read book 1b") == "1b.1  །བྱང་ཆུབ་པར་དུ་\n"
    expect run_command("read book 2a") == refused("there's no page 2a")
  })
}

test "a choice that scores 0 doesn't wipe out a long line" with scenarios {
  score = each("0", "0.00004")
  with_machine(() => {
    var rows = "{csv_header}\n1a,1,0,60,,{score},0,0,1,1\n"
    for at in 0..60 { rows.add("1a,1,{at},{at + 1},ཀ་,0.8,0,0,1,1\n") }
    write_file("long.csv", rows)
    _ = output("pack long.csv long")
    expect output("prune long small --below 0.9")
      .ends_with("kept 1 line, 60 choices, 0 confirmed\n")
    for file in ["long", "small"] { expect output("read {file}") == "1a.1  {"ཀ་".repeat(60)}\n" }
  })
}
