// Tibetan text as syllables. A choice always holds whole syllables, with or without their marks.
import unicode

const tsheg = '་'          // The dot between syllables.
const visarga = '\u{f7f}'  // This is part of a syllable, and ends it in place of a tsheg.
const zero_width_space = '\u{200b}'

// Returns the syllables in a form that's the same however they were typed.
pub fn of(text: Str) -> List<Text> {
  var plain = ""
  for char in significant_chars(text) {
    match char {
      '\u{f35}' | '\u{f37}' => {}              // These mark a syllable for emphasis.
      'ༀ' => plain.add("ཨོཾ")                    // Unicode doesn't decompose this one.
      '\u{f6a}' => plain.push_char('\u{f62}')  // Nor the fixed forms of ra,
      '\u{fba}' => plain.push_char('\u{fad}')  // subjoined wa,
      '\u{fbb}' => plain.push_char('\u{fb1}')  // subjoined ya
      '\u{fbc}' => plain.push_char('\u{fb2}')  // and subjoined ra.
      syllables.visarga => plain.add("{visarga}{tsheg}")
      else => plain.push_char(char)
    }
  }

  unicode.split_where(unicode.nfkd(plain), is_separator)
    .filter_map(part => if part.is_empty() { none } else { copy part })
}

// Joins the texts of a path's choices, with a tsheg wherever two syllables would run together.
pub fn joined(texts: [Str]) -> Text {
  var whole = "", needs_tsheg = false
  for text in texts {
    chars = significant_chars(text)
    if needs_tsheg and chars.first() is some(first) and not is_separator(first) {
      whole.push_char(tsheg)
    }

    whole.add(text)
    if chars.last() is some(last) { needs_tsheg = not is_separator(last) and last != visarga }
  }

  whole
}

pub fn without_final_tshegs(text: Str) -> Str {
  var rest = text
  while rest.strip_suffix("་") is some(shorter) {
    decreases rest.size

    rest = shorter
  }

  rest
}

// Leaves out what can't be seen, such as a word joiner, unless it's a space.
fn significant_chars(text: Str) -> List<Char> {
  text.char_list()
    .filter(char => char == zero_width_space or not unicode.is_default_ignorable(char))
}

fn is_separator(char: Char) -> Bool {
  match char {
    '\u{f01}'..='\u{f17}' => true  // Head marks, tshegs and shads.
    '\u{f1a}'..='\u{f1f}' | '\u{f34}' | '\u{f36}' | '\u{f38}' => true  // Signs that stand alone.
    '\u{f3a}'..='\u{f3d}' => true  // Brackets.
    '\u{fbe}'..='\u{fc5}' | '\u{fc7}'..='\u{fda}' => true  // Ornaments and rarer marks.
    else => char.is_space() or char == zero_width_space
  }
}
