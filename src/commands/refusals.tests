// A command that's refused says why, and changes nothing.
import server/scenarios { read_file_bytes, run_command, write_file }
import /src/main { output, refused, sample, with_book }
import ./old_files { version_2 }

table Mistake   | arguments: Str                      | message: Str {
  contradiction | "confirm book 1b.1 1 2 --by Pema"   | "no path has both that reading and what's confirmed. Withdraw choice 3 first"
  overwrite     | "correct book 1b.1 0 2 ཀ --by Pema" | "no path has both that reading and what's confirmed. Withdraw choice 3 first"
  two_rivals    | "confirm book 1b.1 4 5 --by Pema"   | "no path has all of those choices"
  one_confirmed | "confirm book 1b.1 2 3 --by Pema"   | "no path has all of those choices"
  past_end      | "correct book 1b.1 3 5 ཀ --by Pema" | "no path leads from point 3 to point 5"
  in_place      | "prune book book --below 0.5"       | "book: it already exists"
  percent       | "prune book other --below 50"       | "--below must be 0 to 1 (see --help)"
  no_choice     | "confirm book 1b.1 1 7 --by Pema"   | "the line has no choice 7"
  no_line       | "confirm book 1b.2 1 --by Pema"     | "there's no line 1b.2"
  no_file       | "confirm other 1b.1 1 --by Pema"    | "other: no such file or folder"
  no_name       | "confirm book 1b.1 1 --by ' '"      | "--by needs a name (see --help)"
  not_confirmed | "withdraw book 1b.1 3 4"            | "choice 4 isn't confirmed"
}

test "a refused command changes nothing" with scenarios {
  mistake = each(Mistake.all)
  with_book(() => {
    _ = output("confirm book 1b.1 3 --by Tenzin")
    before = read_file_bytes("book")
    expect run_command(mistake.arguments) == refused(mistake.message)
    expect read_file_bytes("book") == before and read_file_bytes("other") is none
  })
}

table BadMerge  | files: Str      | message: Str {
  wrong_book    | "book wrong"    | "the files aren't copies of one book, since line 1b.1 differs"
  no_file       | "missing sent"  | "missing: no such file or folder"
  no_other      | "book missing"  | "missing: no such file or folder"
  damaged_file  | "damaged sent"  | "damaged can't be read, since it's damaged: its checksum is wrong"
  damaged_other | "book scan.csv" | "scan.csv can't be read, since it isn't a pecha file"
}

test "a refused merge prints nothing, and changes nothing" with scenarios {
  (mistake, option) = (each(BadMerge.all), each("", "--dry-run"))
  with_book(() => {
    write_file("wrong.csv", concat([sample, "1b,1,4,5,ཀ,1,0,0,1,1\n"]))
    write_file("damaged", version_2[..100])
    _ = output("pack wrong.csv wrong")
    _ = output("pack scan.csv sent")
    for file in ["wrong", "sent"] { _ = output("confirm {file} 1a.1 6 --by Pema") }

    names = ["book", "wrong", "sent", "damaged", "missing"]
    before = names.map(name => read_file_bytes(name))
    expect run_command("merge {mistake.files} {option}") == refused(mistake.message)
    expect names.map(name => read_file_bytes(name)) == before
  })
}

table BadExtract | arguments: Str       | message: Str {
  no_pages       | "book part"          | "too few arguments for FILE PART PAGES...: expected at least 3 (see --help)"
  no_page        | "book part 1a 9b 3a" | "there's no page 9b"
  part_exists    | "book damaged 1a"    | "damaged: it already exists"
  in_place       | "book book 1a"       | "book: it already exists"
  two_faults     | "book damaged 9b"    | "there's no page 9b"
  no_file        | "missing part 1a"    | "missing: no such file or folder"
  damaged        | "damaged part 1a"    | "the file can't be read, since it's damaged: its checksum is wrong"
}

test "a refused extract prints nothing, and makes or changes no file" with scenarios {
  mistake = each(BadExtract.all)
  with_book(() => {
    write_file("damaged", version_2[..100])
    names = ["book", "part", "damaged", "missing"]
    before = names.map(name => read_file_bytes(name))
    expect run_command("extract {mistake.arguments}") == refused(mistake.message)
    expect names.map(name => read_file_bytes(name)) == before
  })
}
