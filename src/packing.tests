import random
import ./samples {
  Branches, FewNumbers, book_of, choices, connected_graph, crowded_line, label, names, numbers,
  two_tracks, with_confirmed, worked_on,
}

// Each field is in the order that FORMAT.md gives. The checksum is left off.
fn worked_by_hand(version: u8 = 3) -> List<u8> {
  dictionary = concat(["\u{3}", "\u{2}1a", "\u{3}ཀ", "\u{6}Tenzin"])
  lines: List<u8> = [1, 0, 1, 0, 2]
  first: List<u8> = [1, 0, 1, 1, 0x89, 0x27, 0, 10, 0, 8, 0]
  correction: List<u8> = [2, 1, 1, 1, 0, 10, 10, 0, 8, 3]
  concat(["PECHA", [version], dictionary, lines, first, correction])
}

fn with_checksum(take bytes: List<u8>) -> List<u8> {
  bytes.put_le32(crc.crc32(0, bytes))
  bytes
}

test "the format, worked by hand" {
  var line = with_confirmed(choices([(0, 1, "ཀ", 0.5), (1, 2, "ཀ", 0.0)]), [2])
  line[1].score = none
  expect encode(book_of([Line.of(line)])) == with_checksum(worked_by_hand())
  expect decode(with_checksum(worked_by_hand(each(1, 2, 3)))) == book_of([Line.of(line)])
}

// The same file, but its line has flag 2, and then this highest number.
fn with_highest_number(version: u8, number: [u8]) -> List<u8> {
  plain = worked_by_hand(version)
  with_checksum(concat([plain[..24], [2], number, plain[25..]]))
}

test "a line whose highest number no choice has any more, worked by hand" {
  book = decode(with_highest_number(each(2, 3), [0xac, 0x02]))
  expect book.entries[0].line.highest_number == 300 and not book.entries[0].follows_previous
  expect encode(book) == with_highest_number(3, [0xac, 0x02])
}

test "a saved highest number is above all its line's choices, fits in 32 bits, and isn't in version 1" {
  expect failure_of(with_highest_number(2, [3])) is none
  expect failure_of(with_highest_number(2, [each(0, 1, 2)])) == :malformed
  expect failure_of(with_highest_number(2, [0x83, 0x80, 0x80, 0x80, 0x10])) == :malformed
  expect failure_of(with_highest_number(1, [3])) == :malformed
}

// The same file, but its line has flag 4, and ends with this list.
fn with_withdrawals(version: u8, list: [u8]) -> List<u8> {
  var bytes = worked_by_hand(version)
  bytes[24] = 4
  with_checksum(concat([bytes, list]))
}

test "a line that remembers withdrawals, worked by hand" {
  bytes = with_withdrawals(3, [2, 1, 1, 1, 0, 2, 0])
  book = decode(bytes)
  expect book.entries[0].line.withdrawn
    == [Wording { from: 1, to: 2, text: label("ཀ") }, Wording { from: 0, to: 2, text: label("1a") }]
  expect encode(book) == bytes
}

test "a list of withdrawals has some, each with a length and a text, and isn't in an older version" {
  expect failure_of(with_withdrawals(3, [1, 0, 1, 2])) is none
  expect failure_of(with_withdrawals(3, [0])) == :malformed
  expect failure_of(with_withdrawals(3, [2, 0, 1, 2])) == :malformed
  expect failure_of(with_withdrawals(3, [1, 0, 0, 2])) == :malformed
  expect failure_of(with_withdrawals(3, [1, 0, 1, 3])) == :malformed
  expect failure_of(with_withdrawals(each(1, 2), [1, 0, 1, 2])) == :malformed
}

test "any graph reads back" (lines: List<(Branches, FewNumbers)>) {
  book = book_of(
    lines.map(((branches, number)) => Line.of(with_confirmed(connected_graph(branches), [number])))
  )
  expect decode(encode(book)) == book

  // Nothing has been pruned or withdrawn, so the older versions have the same layout.
  var old_file = encode(book)
  old_file.truncate(old_file.size - 4)
  old_file[5] = each(1, 2)
  expect decode(with_checksum(old_file)) == book
}

fn saved_and_loaded(line: Line) -> Line { decode(encode(book_of([line]))).entries[0].line }

test "a new choice takes one more than the highest number that its line has ever had" (seed: u32) {
  var rng = random.new(seed), line = crowded_line(edit rng)
  var ever = numbers(line.choices)
  for _ in 0..60 {
    before = line.choices.map(choice => Choice { ..choice, confirmed_by: none })
    line = saved_and_loaded(worked_on(line, 1, edit rng))
    for choice in line.choices {
      if before.has(Choice { ..choice, confirmed_by: none }) { continue }
      expect ever.max() == Int(choice.number) - 1
      ever.push(choice.number)
    }
  }
}

test "a line remembers just what has been withdrawn in it, through any work, pruning and saving" (
  seed: u32,
) {
  var rng = random.new(seed), line = crowded_line(edit rng)
  var withdrawn = Set<Wording>()
  for _ in 0..60 {
    confirmed = line.choices.filter(choice => choice.is_confirmed())
    line = saved_and_loaded(worked_on(line, 1, edit rng))
    for choice in confirmed {
      if not line.choices.has(choice) { withdrawn.add(choice.wording()) }
    }

    expect line.withdrawn == withdrawn.keys()
  }
}

test "a book with several pages and several monks reads back" (seed: u32) {
  var rng = random.new(seed), entries = List<Entry>()
  for name in names {
    for number in [1, 2, 200] {
      place = Place { page: label(name), number: u32(number) }
      entries.push(Entry {
        place,
        follows_previous: rng.below(2) == 1,
        line: worked_on(crowded_line(edit rng), 4, edit rng),
      })
    }
  }

  rng.shuffle(edit entries)
  book = Book.of(entries) else panic("the places differ")
  expect decode(encode(book)) == book
}

test "a book reads back whose labels take more than one byte" {
  entries = List.filled_by(300, i => {
    var choice = choices([(0, 1, "ཀ{i}", 0.5)])[0]
    choice.confirmed_by = label("monk {i}")
    Entry {
      place: Place { page: label("page {i}"), number: 1 },
      follows_previous: true,
      line: Line.of([choice]),
    }
  })

  book = Book.of(entries) else panic("the pages differ")
  expect decode(encode(book)) == book
}

test "any field reads back" (
  number: u32,
  highest_number: u32,
  length: u32,
  score: Score?,
  area: Area,
  text: Text,
  name: Text,
  follows_previous: Bool,
) {
  shown = Label.read(text) else label("")
  choice = Choice {
    number,
    from: 0,
    to: max(length, 1),
    text: shown,
    score,
    area,
    confirmed_by: Label.read(name),
  }

  entry = Entry {
    place: Place { page: shown, number },
    follows_previous,
    line: Line.of([choice], highest_number, [choice.wording()]),
  }

  book = Book.of([entry]) else panic("there's one place")
  expect decode(encode(book)) == book
}

test "a file that's cut short or has any bit changed is refused" {
  good = encode(book_of([Line.of(with_confirmed(two_tracks(), [4])), Line.of(two_tracks())]))
  for at in 0..good.size {
    expected: Error = if at < 5 { :wrong_signature } else { :wrong_checksum }
    expect failure_of(good[..at]) == expected
    for bit in 0..8 {
      var bad = copy good
      bad[at] ^= u8(1 << bit)
      expect failure_of(bad) == expected
    }
  }
}

fn failure_of(bytes: [u8]) -> Error? {
  _ = decode(bytes) catch e { return e }
  none
}

table Forgery     | at: Size | byte: u8 | error: Error = :malformed {
  later_version   | 5        | 4        | :unknown_version
  version_zero    | 5        | 0        | :unknown_version
  escape_in_text  | 8        | 0x1b
  not_utf8        | 11       | 0xff
  too_many_lines  | 21       | 100
  no_such_page    | 22       | 3
  unknown_flag    | 24       | 8
  bytes_left_over | 25       | 1
  no_start        | 27       | 1
  no_length       | 28       | 0
  score_above_one | 31       | 0x7f
  repeated_number | 37       | 1
  broken_path     | 38       | 2
  no_such_monk    | 46       | 4
  no_choices      | 25       | 0
  no_such_text    | 29       | 3
}

test "a file that breaks a rule is refused, even with a right checksum" {
  forgery = each(Forgery.all)
  var bytes = worked_by_hand(each(1, 2, 3))
  bytes[forgery.at] = forgery.byte
  expect failure_of(with_checksum(bytes)) == forgery.error
}

test "a number that doesn't fit in 32 bits is refused, and never cut down" {
  good = worked_by_hand()
  two_to_the_32: List<u8> = [0x80, 0x80, 0x80, 0x80, 0x10]
  one_less: List<u8> = [0xff, 0xff, 0xff, 0xff, 0x0f]

  // These are the line's number, a choice's number, and the sides of an area.
  for at in [23, 26, 32, 33, 34, 35] {
    bytes = concat([good[..at], two_to_the_32, good[at + 1..]])
    expect failure_of(with_checksum(bytes)) == :malformed
  }

  // This width fits, but not if the area's left is above 0.
  expect failure_of(with_checksum(concat([good[..33], one_less, good[34..]]))) is none
  expect failure_of(with_checksum(concat([good[..43], one_less, good[44..]]))) == :malformed
}

test "a file is refused if no path has all its confirmed readings" {
  var bytes = worked_by_hand()
  bytes[38] = 0  // Both choices now lead from point 0 to point 1.
  expect failure_of(with_checksum(bytes)) is none
  bytes[36] = 3
  expect failure_of(with_checksum(bytes)) == :malformed
}

// The file has two lines, which differ only in their pages.
test "two lines can't have the same place, even if the dictionary has their page twice" {
  choice: List<u8> = [1, 0, 1, 0, 0, 0, 0, 0, 0, 0]
  page = each(u8(0), 1, 2)
  lines: List<u8> = concat([[2, 0, 1, 0, 1], choice, [page, 1, 0, 1], choice])
  bytes = with_checksum(concat(["PECHA\u{1}", "\u{3}", "\u{2}1a", "\u{2}1a", "\u{2}1b", lines]))
  expect failure_of(bytes) == if page == 2 { none } else { Error.malformed }
}
