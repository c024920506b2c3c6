test "marks and spaces only separate syllables" {
  expect of("༄༅། །བཀྲ་ཤིས༌བདེ ལེགས༎") == ["བཀྲ", "ཤིས", "བདེ", "ལེགས"]
  expect of("ཀ\u{200b}ཁ\u{a0}༡༢") == ["ཀ", "ཁ", "༡༢"]
  expect of(each("", "། །", "་")).is_empty()
}

test "a visarga ends its syllable" { expect of("ན་མཿསརྦ") == ["ན", "མཿ", "སརྦ"] }

test "the ways to type one syllable give the same form" {
  expect of("\u{f43}") == of("\u{f42}\u{fb7}")
  expect of("ཧ\u{f75}") == of("ཧ\u{f74}\u{f71}")
  expect of("ཀ\u{f77}") == of("ཀ\u{fb2}\u{f71}\u{f80}")
  expect of("ༀ") == of("ཨོཾ")
  expect of("ཆོ\u{f37}ས") == of("ཆོས")
}

test "a different vowel or letter makes a different syllable" {
  expect of("པ") != of(each("བ", "པི", "པཱ"))
}

test "joining adds only the tshegs that are missing" {
  expect joined(["བཀྲ", "ཤིས་", "བདེ", "", "ལེགས", "།"]) == "བཀྲ་ཤིས་བདེ་ལེགས།"
  expect joined(["མཿ", "ས"]) == "མཿས"
}
