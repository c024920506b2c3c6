// Writes and reads the binary file that FORMAT.md describes. Other libraries keep these files, so a
// change to the layout needs a new version.
must only panic explicitly

import crc
import cursor { Cursor }
import leb128
import ./book { Book, Entry, Place }
import ./choice { Area, Choice, FourPlaces, Score, Wording }
import ./label { Label }
import ./line { Line }

const signature = "PECHA"
const latest_version: u8 = 3
const checksum_size = 4

// A line's flags.
const runs_on: u8 = 1
const has_highest_number: u8 = 2  // This came in version 2.
const has_withdrawals: u8 = 4     // This came in version 3.

table known_flags(version: u8) -> u8 {
  1    => runs_on
  2    => runs_on | has_highest_number
  else => runs_on | has_highest_number | has_withdrawals
}

pub table Error   | message: Str {
  wrong_signature | "it isn't a pecha file"
  wrong_checksum  | "it's damaged: its checksum is wrong"
  unknown_version | "it's in a version of the format that this program can't read"
  malformed       | "it's damaged: its contents break the format's rules"
}

// ## Writing

// The labels that have been written, each with its position in the file's dictionary.
type Dictionary { positions: Map<Label, Size> = Map() }

fn Dictionary.position(edit self, label: Label) -> Size {
  @positions.get_or_insert(label, @positions.size)
}

pub fn encode(book: Book) -> List<u8> {
  var dictionary = Dictionary {}, lines = List<u8>()
  put_number(edit lines, book.entries.size)
  for entry in book.entries { put_entry(edit lines, edit dictionary, entry) }

  var out = copy signature.bytes
  out.push(latest_version)
  put_number(edit out, dictionary.positions.size)
  for label, _ in dictionary.positions { cursor.put_length_prefixed(edit out, label.view()) }
  out.append(lines)
  out.put_le32(crc.crc32(0, out))
  out
}

fn put_entry(edit out: List<u8>, edit dictionary: Dictionary, entry: Entry) {
  put_number(edit out, dictionary.position(entry.place.page))
  put_number(edit out, entry.place.number)

  // The highest number is only written if the choices don't show it.
  needs_highest_number = entry.line.choices.all(choice => choice.number < entry.line.highest_number)
  flags = (if entry.follows_previous { runs_on } else { 0 })
    | (if needs_highest_number { has_highest_number } else { 0 })
    | (if entry.line.withdrawn.is_empty() { 0 } else { has_withdrawals })
  put_number(edit out, flags)
  if needs_highest_number { put_number(edit out, entry.line.highest_number) }
  put_number(edit out, entry.line.choices.size)
  for choice in entry.line.choices { put_choice(edit out, edit dictionary, choice) }
  if entry.line.withdrawn.is_empty() { return }

  put_number(edit out, entry.line.withdrawn.size)
  for wording in entry.line.withdrawn { put_wording(edit out, edit dictionary, wording) }
}

fn put_wording(edit out: List<u8>, edit dictionary: Dictionary, wording: Wording) {
  put_range(edit out, wording.from, wording.to)
  put_number(edit out, dictionary.position(wording.text))
}

fn put_choice(edit out: List<u8>, edit dictionary: Dictionary, choice: Choice) {
  put_number(edit out, choice.number)
  put_wording(edit out, edit dictionary, choice.wording())
  put_optional(edit out, choice.score?.units)
  put_range(edit out, choice.area.left, choice.area.right)
  put_range(edit out, choice.area.top, choice.area.bottom)
  put_optional(edit out, choice.confirmed_by.map(name => dictionary.position(name)))
}

fn put_number(edit out: List<u8>, number: Size) { leb128.put(edit out, u64(number)) }

fn put_optional(edit out: List<u8>, number: Size?) {
  leb128.put(edit out, if number is some(present) { u64(present) + 1 } else { 0 })
}

fn put_range(edit out: List<u8>, low: u32, high: u32) {
  require low <= high

  put_number(edit out, low)
  put_number(edit out, high - low)
}

// ## Reading

pub fn decode(bytes: [u8]) -> Book fails Error {
  if not bytes.starts_with(signature) { fail Error.wrong_signature }
  if bytes.size <= signature.size + checksum_size { fail Error.wrong_checksum }
  checked = bytes[..bytes.size - checksum_size]
  if bytes.le32(checked.size) != crc.crc32(0, checked) { fail Error.wrong_checksum }
  version = checked[signature.size]
  if not (1 <= version <= latest_version) { fail Error.unknown_version }

  var input = cursor.new(checked[signature.size + 1..])
  book = read_book(edit input, version) catch _ { fail Error.malformed }
  if not input.is_at_end() { fail Error.malformed }
  book
}

// No count from the file reserves memory, so a false one just runs out of input.
fn read_book(edit input: Cursor, version: u8) -> Book {
  var labels = List<Label>()
  for _ in 0..input.varint_size() {
    text = input.length_prefixed().utf8() else fail Error.malformed
    labels.push(Label.read(text) else fail Error.malformed)
  }

  var entries = List<Entry>()
  for _ in 0..input.varint_size() { entries.push(read_entry(edit input, labels, version)) }
  Book.of(entries) else fail Error.malformed
}

fn read_entry(edit input: Cursor, labels: [Label], version: u8) -> Entry {
  page = label_at(labels, input.varint_size())
  number = read_u32(edit input)
  flags = input.varint()
  if flags > known_flags(version) { fail Error.malformed }
  highest_number: u32? = if (flags & has_highest_number) != 0 { read_u32(edit input) } else { none }

  var choices = List<Choice>()
  for _ in 0..input.varint_size() { choices.push(read_choice(edit input, labels)) }
  if highest_number is some(highest) and choices.any(choice => choice.number >= highest) {
    fail Error.malformed
  }

  var withdrawn = List<Wording>()
  if (flags & has_withdrawals) != 0 {
    for _ in 0..input.varint_size() { withdrawn.push(read_wording(edit input, labels)) }
    if withdrawn.is_empty() { fail Error.malformed }
  }

  Entry {
    place: Place { page, number },
    follows_previous: (flags & runs_on) != 0,
    line: Line.of(choices, highest_number else 0, withdrawn),
  }
}

fn read_wording(edit input: Cursor, labels: [Label]) -> Wording {
  (from, to) = read_range(edit input)
  if from == to { fail Error.malformed }
  Wording { from, to, text: label_at(labels, input.varint_size()) }
}

fn read_choice(edit input: Cursor, labels: [Label]) -> Choice {
  number = read_u32(edit input)
  Wording { from, to, text } = read_wording(edit input, labels)
  score = read_optional(edit input)
    .map(units => Score.of(FourPlaces.units(units)) else fail Error.malformed)
  (left, right) = read_range(edit input)
  (top, bottom) = read_range(edit input)
  confirmed_by = read_optional(edit input).map(position => label_at(labels, position))
  Choice { number, from, to, text, score, area: Area { left, top, right, bottom }, confirmed_by }
}

fn label_at(labels: [Label], position: Int) -> Label {
  labels.get(position) else fail Error.malformed
}

fn read_u32(edit input: Cursor) -> u32 { u32.of(input.varint()) else fail Error.malformed }

fn read_optional(edit input: Cursor) -> Size? { Size.of(input.varint_size() - 1) }

fn read_range(edit input: Cursor) -> (u32, u32) {
  claim if succeeds { result.0 <= result.1 }

  low = read_u32(edit input)
  (low, low.checked_add(read_u32(edit input)) else fail Error.malformed)
}
