test "marks and spaces only separate syllables" {
  expect of("༄༅། །བཀྲ་ཤིས༌བདེ ལེགས༎") == ["བཀྲ", "ཤིས", "བདེ", "ལེགས"]
  expect of("ཀ\u{200b}ཁ\u{a0}༡༢") == ["ཀ", "ཁ", "༡༢"]
  expect of(each("", "། །", "་")).is_empty()
}

test "every Tibetan mark that stands alone separates syllables, and no letter or vowel does" {
  for mark in "༁༂༃༄༅༆༇༈༉༊་༌།༎༏༐༑༒༓༔༕༖༗༚༛༜༝༞༟༴༶༸༺༻༼༽྾྿࿀࿁࿂࿃࿄࿅࿇࿈࿉࿊࿋࿌࿎࿏࿐࿑࿒࿓࿔࿕࿖࿗࿘࿙࿚".chars {
    expect of("ཀ{mark}ཁ") == ["ཀ", "ཁ"]
  }

  for code in 0xf40..=0xfbc {
    char = Char.of(u32(code)) else panic("it isn't a surrogate")
    expect char == visarga or of("ཀ{char}ཁ").size == 1
  }
}

test "a visarga ends its syllable" { expect of("ན་མཿསརྦ") == ["ན", "མཿ", "སརྦ"] }

test "the ways to type one syllable give the same form" {
  expect of("\u{f43}") == of("\u{f42}\u{fb7}")
  expect of("ཧ\u{f75}") == of("ཧ\u{f74}\u{f71}")
  expect of("ཀ\u{f77}") == of("ཀ\u{fb2}\u{f71}\u{f80}")
  expect of("ༀ") == of("ཨོཾ")
  expect of(each("ཆོ\u{f35}ས", "ཆོ\u{f37}ས")) == of("ཆོས")
}

test "a different vowel or letter makes a different syllable" {
  expect of("པ") != of(each("བ", "པི", "པཱ"))
}

test "joining adds only the tshegs that are missing" {
  expect joined(["བཀྲ", "ཤིས་", "བདེ", "", "ལེགས", "།"]) == "བཀྲ་ཤིས་བདེ་ལེགས།"
  expect joined(["མཿ", "ས"]) == "མཿས"
}

// So a phrase that's copied from a printed reading is found on that reading's path.
test "joining choices neither merges nor splits their syllables" {
  texts: List<Str> = [
    "",
    "ཀ",
    "ཀ་",
    "།ཀ",
    "མཿ",
    "\u{0f7f}",
    "\u{0f72}",
    "\u{f37}",
    "ཀ\u{f37}",
    "ༀ",
    " ",
  ]
  for first in texts {
    for second in texts {
      for third in texts {
        expect of(joined([first, second, third])) == of(first) + of(second) + of(third)
      }
    }
  }
}
