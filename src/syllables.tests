test "marks and spaces only separate syllables" {
  expect of("༄༅། །བཀྲ་ཤིས༌བདེ ལེགས༎") == ["བཀྲ", "ཤིས", "བདེ", "ལེགས"]
  expect of("ཀ\u{200b}ཁ\u{a0}༡༢") == ["ཀ", "ཁ", "༡༢"]
  expect of(each("", "། །", "་")).is_empty()
}

test "every Tibetan mark that stands alone separates syllables, and no letter or vowel does" {
  for mark in "༁༂༃༄༅༆༇༈༉༊་༌།༎༏༐༑༒༓༔༕༖༗༚༛༜༝༞༟༴༶༸༺༻༼༽྾྿࿀࿁࿂࿃࿄࿅࿇࿈࿉࿊࿋࿌࿎࿏࿐࿑࿒࿓࿔࿕࿖࿗࿘࿙࿚".chars {
    expect of("ཀ{mark}ཁ") == ["ཀ", "ཁ"]
  }

  for code in 0xf40..=0xfbc {
    char = Char.of(u32(code)) else panic("it isn't a surrogate")
    expect char == visarga or of("ཀ{char}ཁ").size == 1
  }
}

test "a visarga ends its syllable" { expect of("ན་མཿསརྦ") == ["ན", "མཿ", "སརྦ"] }

test "the ways to type one syllable give the same form" {
  expect of("\u{f43}") == of("\u{f42}\u{fb7}")
  expect of("ཧ\u{f75}") == of("ཧ\u{f74}\u{f71}")
  expect of("ཀ\u{f77}") == of("ཀ\u{fb2}\u{f71}\u{f80}")
  expect of("ༀ") == of("ཨོཾ")
  expect of(each("ཆོ\u{f35}ས", "ཆོ\u{f37}ས")) == of("ཆོས")
}

// Each is a letter's ordinary form and its fixed form.
const fixed_forms: List<(Int, Int)> = [
  (0xf62, 0xf6a),
  (0xfad, 0xfba),
  (0xfb1, 0xfbb),
  (0xfb2, 0xfbc),
]

test "two letters make the same syllable just when they're forms of one letter" {
  // These put the letter alone, above, below, and before a vowel that Unicode can join to it.
  (before, after) = each(("", ""), ("", "\u{f90}"), ("ཀ", ""), ("ཀ", "\u{f71}\u{f80}"))
  var spelled = Map<Int, List<Text>>()
  for code in 0xf40..=0xfbc {
    char = Char.of(u32(code)) else panic("it isn't a surrogate")
    if unicode.is_letter(char) or code >= 0xf90 { spelled[code] = of("{before}{char}{after}") }
  }

  for first, one in spelled {
    for second, other in spelled {
      if first < second { expect (one == other) == fixed_forms.has((first, second)) }
    }
  }
}

// Unicode's default ignorable characters, apart from the zero-width space, which is a space.
const invisible: List<(Int, Int)> = [
  (0xad, 0xad),
  (0x34f, 0x34f),
  (0x61c, 0x61c),
  (0x115f, 0x1160),
  (0x17b4, 0x17b5),
  (0x180b, 0x180f),
  (0x200c, 0x200f),
  (0x202a, 0x202e),
  (0x2060, 0x206f),
  (0x3164, 0x3164),
  (0xfe00, 0xfe0f),
  (0xfeff, 0xfeff),
  (0xffa0, 0xffa0),
  (0xfff0, 0xfff8),
  (0x1bca0, 0x1bca3),
  (0x1d173, 0x1d17a),
  (0xe0000, 0xe0fff),
]

test "texts that look the same have the same syllables, and get the same tshegs when joined" {
  plain = "།ཧ\u{f74}\u{f71}་མཿས"
  for (first, last) in invisible {
    for code in first..=last {
      unseen = Char.of(u32(code)) else panic("it isn't a surrogate")
      for at in 0..=plain.size by 3 {
        (before, after) = (plain[..at], plain[at..])
        expect of("{before}{unseen}{after}") == of(plain)
        expect joined(["{before}{unseen}", "{unseen}", "{unseen}{after}"]).replace("{unseen}", "")
          == joined([before, after])
      }
    }
  }
}

test "a different vowel or letter makes a different syllable" {
  expect of("པ") != of(each("བ", "པི", "པཱ"))
}

test "joining adds only the tshegs that are missing" {
  expect joined(["བཀྲ", "ཤིས་", "བདེ", "", "ལེགས", "།"]) == "བཀྲ་ཤིས་བདེ་ལེགས།"
  expect joined(["མཿ", "ས"]) == "མཿས"
}

// So a phrase that's copied from a printed reading is found on that reading's path.
test "joining choices neither merges nor splits their syllables" {
  texts: List<Str> = [
    "",
    "ཀ",
    "ཀ་",
    "།ཀ",
    "མཿ",
    "\u{0f7f}",
    "\u{0f72}",
    "\u{f37}",
    "ཀ\u{f37}",
    "ༀ",
    " ",
  ]
  for first in texts {
    for second in texts {
      for third in texts {
        expect of(joined([first, second, third])) == of(first) + of(second) + of(third)
      }
    }
  }
}
