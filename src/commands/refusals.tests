// A command that's refused says why, and changes nothing.
import server/scenarios { read_file_bytes, run_command, write_file }
import /src/main { output, refused, sample, with_book }
import ./old_files { version_2 }

table Mistake            | arguments: Str                      | message: Str {
  confirm_conflict       | "confirm book 1b.1 1 2 --by Pema"   | "no path has both that reading and what's confirmed. Withdraw choice 3 first"
  confirm_two_rivals     | "confirm book 1b.1 4 5 --by Pema"   | "no path has all of those choices"
  confirm_with_its_rival | "confirm book 1b.1 2 3 --by Pema"   | "no path has all of those choices"
  confirm_no_choice      | "confirm book 1b.1 1 7 --by Pema"   | "the line has no choice 7"
  confirm_no_line        | "confirm book 1b.2 1 --by Pema"     | "there's no line 1b.2"
  confirm_no_file        | "confirm other 1b.1 1 --by Pema"    | "other: no such file or folder"
  confirm_no_name        | "confirm book 1b.1 1 --by ' '"      | "--by needs a name (see --help)"
  correct_conflict       | "correct book 1b.1 0 2 ཀ --by Pema" | "no path has both that reading and what's confirmed. Withdraw choice 3 first"
  correct_past_end       | "correct book 1b.1 3 5 ཀ --by Pema" | "no path leads from point 3 to point 5"
  withdraw_unconfirmed   | "withdraw book 1b.1 3 4"            | "choice 4 isn't confirmed"
  prune_in_place         | "prune book book --below 0.5"       | "book: it already exists"
  prune_percent          | "prune book other --below 50"       | "--below must be 0 to 1 (see --help)"
  extract_no_pages       | "extract book part"                 | "too few arguments for FILE PART PAGES...: expected at least 3 (see --help)"
  extract_no_page        | "extract book part 1a 9b 3a"        | "there's no page 9b"
  extract_part_exists    | "extract book damaged 1a"           | "damaged: it already exists"
  extract_in_place       | "extract book book 1a"              | "book: it already exists"
  extract_two_faults     | "extract book damaged 9b"           | "there's no page 9b"
  extract_no_file        | "extract missing part 1a"           | "missing: no such file or folder"
  extract_damaged        | "extract damaged part 1a"           | "the file can't be read, since it's damaged: its checksum is wrong"
  merge_wrong_book       | "merge book wrong"                  | "the files aren't copies of one book, since line 1b.1 differs"
  merge_no_file          | "merge missing sent"                | "missing: no such file or folder"
  merge_no_other         | "merge book missing"                | "missing: no such file or folder"
  merge_damaged_file     | "merge damaged sent"                | "damaged can't be read, since it's damaged: its checksum is wrong"
  merge_damaged_other    | "merge book scan.csv"               | "scan.csv can't be read, since it isn't a pecha file"
}

// Every file that a mistake names. The last three don't exist.
const file_names: List<Text> = [
  "book", "sent", "wrong", "damaged", "scan.csv", "other", "part", "missing",
]

test "a refused command prints only why, and makes or changes no file" with scenarios {
  mistake = each(Mistake.all)
  option = if mistake.arguments.starts_with("merge") { each("", "--dry-run") } else { "" }
  with_book(() => {
    write_file("wrong.csv", concat([sample, "1b,1,4,5,ཀ,1,0,0,1,1\n"]))
    write_file("damaged", version_2[..100])
    _ = output("pack wrong.csv wrong")
    _ = output("pack scan.csv sent")
    for file in ["wrong", "sent"] { _ = output("confirm {file} 1a.1 6 --by Pema") }
    _ = output("confirm book 1b.1 3 --by Tenzin")

    before = file_names.map(name => read_file_bytes(name))
    expect run_command("{mistake.arguments} {option}") == refused(mistake.message)
    expect file_names.map(name => read_file_bytes(name)) == before
  })
}
