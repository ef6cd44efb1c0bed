import ./availability { suspends }

fn all_chars_where(holds: fn(Char) -> Bool) -> List<Char> {
  var chars = List<Char>()
  for code in 0..=0x10ffff {
    if Char.of(u32(code)) is some(char) and holds(char) { chars.push(char) }
  }

  chars
}

test "no invisible character changes a name, and nor does any space at its ends" {
  service = Service { name: "flu jab" }
  for char in all_chars_where(unicode.is_default_ignorable) {
    expect service.is_named("{char} f{char}lu jab {char}")
  }

  for char in all_chars_where(each => "{each}".is_blank()) {
    expect service.is_named("{char}flu jab{char}")
  }

  expect service.is_named("flujab") and not service.is_named("flu")
}

// Each row is one letter, digit or sign, in ways that a person would take to be the same.
table Letter | ways: [Str; 4] {
  i          | ["i", "I", "ı", "İ"]
  s          | ["s", "S", "ş", "S\u{327}"]
  e          | ["e", "É", "ệ", "e\u{301}"]
  l          | ["l", "L", "ł", "Ľ"]
  omicron    | ["ο", "Ο", "ό", "Ὄ"]
  sigma      | ["σ", "Σ", "ς", "σ"]
  ye         | ["е", "Е", "ё", "Ё"]
  dal        | ["د", "دَ", "دُ", "دّ"]
  ka         | ["क", "क", "क", "क"]
  ku         | ["कु", "कु", "कु", "कु"]
  hi         | ["ヒ", "ヒ", "ヒ", "ヒ"]
  pi         | ["ピ", "ピ", "ヒ\u{309a}", "ヒ\u{309a}"]
  one        | ["1", "1", "1", "1"]
  two        | ["2", "2", "2", "2"]
  plus       | ["+", "+", "+", "+"]
}

const gaps: [Str; 10] = [
  "",
  " ",
  "  ",
  "\u{a0}",
  "-",
  "\u{2011}",
  "'",
  "\u{2019}",
  "\u{2bc}",
  "\u{b4}",
]

type Way = Int where 0 <= it < 4
type Gap = Int where 0 <= it < 10
data Style { way: Way, gap: Gap }

fn Letter.written(self, style: Style) -> Text { "{@ways[style.way]}{gaps[style.gap]}" }

test "a suspension stops a service exactly if their names have the same letters" (
  letters: List<(Letter, Style, Style)>,
  endings: (Letter, Letter),
) {
  listed = letters.map(((letter, style, _)) => letter.written(style)).join("")
  suspended = letters.map(((letter, _, style)) => letter.written(style)).join("")
  expect suspends(suspended, listed)
  expect suspends(suspended + endings.0.ways[0], listed + endings.1.ways[3])
    == (endings.0 == endings.1)
}

test "no character's case or encoding hides a suspension" {
  for char in all_chars_where(unicode.is_printable) {
    name = "x{char}"
    for other in [unicode.upper(name), unicode.lower(name), unicode.nfd(name)] {
      if other != name { expect suspends(other, name) }
    }
  }
}

test "no space, punctuation mark or common accent hides a suspension" {
  punctuation = all_chars_where(each => unicode.category(each).name.ends_with("punctuation"))
  others = all_chars_where(each => each.is_space() or each is '\u{300}'..='\u{344}')
  for char in punctuation + others { expect suspends("flu{char}jab{char}", "flu jab") }
}

test "an ASCII name has the key that it would have the long way round" {
  for char in all_chars_where(each => Int(each) < 128) {
    expect key("{char}a{char}B{char}") == key("{char}a{char}B{char}\u{200b}")
  }
}
