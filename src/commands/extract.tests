import server/scenarios { read_file_bytes, run_command, write_file }
import /src/main { merged, no_match, output, refused, with_book, with_machine }
import /src/samples { csv_header }

test "an extract's lines are as they stand, with their numbers and withdrawals" with scenarios {
  with_book(() => {
    _ = output("correct book 1b.1 2 3 བར་ --by Pema")
    _ = output("prune book sent --below 0")
    _ = output("withdraw book 1b.1 7")
    _ = output("confirm book 1b.1 3 --by Tenzin")
    before = read_file_bytes("book")
    _ = output("extract book part 1b")
    _ = output("extract book whole 1b 1a")
    expect read_file_bytes("book") == before and read_file_bytes("whole") == before

    expect output("read part") == output("read book 1b")
    expect output("show part 1b.1") == output("show book 1b.1")
    expect run_command("show part 1a.1") == refused("there's no line 1a.1")
    expect merged("part", "sent", 1)
      == "1b.1  2-3  Pema  withdrawn here  བར་\n0 brought in, 0 already here, 1 held back\n"

    listing = output("correct part 1b.1 2 3 མར་ --by Dolma")
    expect listing.contains(" 8     2   3  typed ")
    expect listing == output("correct book 1b.1 2 3 མར་ --by Dolma")
  })
}

// Packs a book with one line on each of these pages, which reads ཀ on the first, then ཁ, and so on.
fn pack_pages(file: Str, pages: [Str]) {
  letters = "ཀཁགངཅཆཇཉ".char_list()
  var rows = "{csv_header}\n"
  for i, page in pages { rows.add("\"{page}\",1,0,1,{letters[i]},1,0,0,1,1\n") }
  write_file("pages.csv", rows)
  _ = output("pack pages.csv {file}")
}

test "a phrase isn't found across a page that's left out, even in a copy of the extract"
    with scenarios {
  file = each("part", "small", "again")
  with_machine(() => {
    pack_pages("book", ["1a", "1b", "2a", "2b"])
    _ = output("extract book part 2b 2a 1a")
    _ = output("prune part small --below 1")
    _ = output("extract part again 1a 2a 2b")
    expect run_command("search {file} ཀ་ག --all") == no_match
    expect output("search {file} ག་ང") == output("search book ག་ང")
  })
}

test "any page can be extracted, by the name that read takes" with scenarios {
  pages: List<Str> = ["title", "1 a", "1a", "ka.1", "1,2", "ka/1", "ཀ་༡", "-x"]
  page = each(pages)
  with_machine(() => {
    pack_pages("book", pages)
    _ = output("extract book part -- '{page}'")
    expect output("read part") == output("read book -- '{page}'")
  })
}
