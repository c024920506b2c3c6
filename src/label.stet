// Text from outside: a choice's text, the name of a page, or the name of a monk.

// Files come from other libraries, so a label can't hold anything that would control a terminal.
// Copies share their text, since a volume repeats a few thousand syllables many times over.
pub type Label { shared_text: Frozen<Text> }

pub Label is Shown, FromText {
  misfit = "must be one line of text, with no control characters"

  fn text(self) -> Text { copy @view() }

  fn read(text: Str) -> Label? {
    if text.chars.any(char => char.is_unsafe_to_print()) { return none }
    Label { shared_text: Frozen.of(copy text) }
  }
}

pub fn Label.view(self) -> Str { @shared_text.value }

test "a label holds Tibetan, or nothing, but no control characters" {
  text = each("བཀྲ་ཤིས།", "", "ཀ\u{200b}ཁ")
  expect Label.read(text) is some(label) and label.view() == text
  expect Label.read(each("a\nb", "a\tb", "\u{1b}[2J")) is none
}
