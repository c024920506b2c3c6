import ./samples {
  Branches, FewNumbers, book_of, choices, connected_graph, label, two_tracks, with_confirmed,
}

// Each field is in the order that FORMAT.md gives. The checksum is left off.
fn worked_by_hand() -> List<u8> {
  dictionary = concat(["\u{3}", "\u{2}1a", "\u{3}ཀ", "\u{6}Tenzin"])
  lines: List<u8> = [1, 0, 1, 0, 2]
  first: List<u8> = [1, 0, 1, 1, 0x89, 0x27, 0, 10, 0, 8, 0]
  correction: List<u8> = [2, 1, 1, 1, 0, 10, 10, 0, 8, 3]
  concat(["PECHA\u{1}", dictionary, lines, first, correction])
}

fn with_checksum(take bytes: List<u8>) -> List<u8> {
  bytes.put_le32(crc.crc32(0, bytes))
  bytes
}

test "the format, worked by hand" {
  var line = with_confirmed(choices([(0, 1, "ཀ", 0.5), (1, 2, "ཀ", 0.0)]), [2])
  line[1].score = none
  expect encode(book_of([line])) == with_checksum(worked_by_hand())
  expect decode(with_checksum(worked_by_hand())) == book_of([line])
}

test "any graph reads back" (lines: List<(Branches, FewNumbers)>) {
  book =
    book_of(lines.map(((branches, number)) => with_confirmed(connected_graph(branches), [number])))
  expect decode(encode(book)) == book
}

test "any field reads back" (
  number: u32,
  length: u32,
  score: Score?,
  area: Area,
  text: Text,
  name: Text,
  follows_previous: Bool,
) {
  shown = Label.read(text) else label("")
  choice = Choice {
    number,
    from: 0,
    to: max(length, 1),
    text: shown,
    score,
    area,
    confirmed_by: Label.read(name),
  }

  book = Book {
    entries: [
      Entry { place: Place { page: shown, number }, follows_previous, line: Line.of([choice]) },
    ],
  }

  expect decode(encode(book)) == book
}

test "a file that's cut short or has any bit changed is refused" {
  good = encode(book_of([with_confirmed(two_tracks(), [4]), two_tracks()]))
  for at in 0..good.size {
    expected: Error = if at < 5 { :wrong_signature } else { :wrong_checksum }
    expect failure_of(good[..at]) == expected
    for bit in 0..8 {
      var bad = copy good
      bad[at] ^= u8(1 << bit)
      expect failure_of(bad) == expected
    }
  }
}

fn failure_of(bytes: [u8]) -> Error? {
  _ = decode(bytes) catch e { return e }
  none
}

table Forgery     | at: Size | byte: u8 | error: Error = :malformed {
  version         | 5        | 2        | :unknown_version
  escape_in_text  | 8        | 0x1b
  not_utf8        | 11       | 0xff
  too_many_lines  | 21       | 100
  no_such_page    | 22       | 3
  unknown_flag    | 24       | 2
  bytes_left_over | 25       | 1
  no_start        | 27       | 1
  no_length       | 28       | 0
  score_above_one | 31       | 0x7f
  repeated_number | 37       | 1
  broken_path     | 38       | 2
  no_such_monk    | 46       | 4
}

test "a file that breaks a rule is refused, even with a right checksum" {
  forgery = each(Forgery.all)
  var bytes = worked_by_hand()
  bytes[forgery.at] = forgery.byte
  expect failure_of(with_checksum(bytes)) == forgery.error
}

test "two lines can't have the same place" {
  entries = book_of([two_tracks()]).entries
  expect decode(encode(Book { entries: entries + entries })) fails :malformed
}
