test "capitals and white space make no difference to a name" {
  (one, other) = each(
    ("Pip Lee", " pip  LEE "),
    ("Pip Lee", "Pip\tLee"),
    ("Pip Lee", "\u{3000}Pip \r\n\u{a0}Lee\u{2003}"),
    ("Zoë Ng", "ZOË NG"),
    ("Zoë Ng", "Zoe\u{308} Ng"),
    ("Strauß", "STRAUSS"),
    ("Νίκος", "ΝΊΚΟΣ"),
  )
  expect name_key(one) == name_key(other)
}

test "letters, accents, punctuation and the breaks between words all do" {
  (one, other) = each(
    ("Pip Lee", "Pip Lea"),
    ("Pip Lee", "PipLee"),
    ("Pip Lee", "Pip-Lee"),
    ("Pip Lee", "Pi pLee"),
    ("Pip Lee", "Lee Pip"),
    ("Pip Lee", "Pip Lee."),
    ("Zoë Ng", "Zoe Ng"),
    ("Zoë Ng", "Zoé Ng"),
    ("O'Neil", "ONeil"),
    ("Işık", "Isık"),
  )
  expect name_key(one) != name_key(other)
}

test "any two words match with other white space around them" (first: Text, last: Text) {
  expect name_key("{first} {last}") == name_key("\t{first}\u{a0} {last}\n")
}

// Each line has the ways to type one letter or sign, and no two lines are the same one.
const alphabet: List<List<Text>> = [
  ["i", "I", "ı", "İ", "i\u{307}", "I\u{307}", "İ\u{307}"],
  ["í", "Í", "ı\u{301}", "İ\u{301}", "i\u{307}\u{301}"],
  ["ị", "Ị", "ı\u{323}", "İ\u{323}", "ị\u{307}"],
  ["í\u{307}", "I\u{301}\u{307}"],
  ["ï", "Ï", "ı\u{308}"],
  ["z", "Z"],
  ["ż", "Ż", "z\u{307}"],
  ["ệ", "Ệ", "e\u{302}\u{323}"],
  ["'", "’"],
  ["‘"],
  ["ʼ"],
  ["-"],
  ["\u{2010}"],
  ["\u{2061}"],
]

const invisible = "\u{ad}\u{200b}\u{200c}\u{200d}\u{200e}\u{200f}\u{2060}\u{feff}"

test "two names match just when they have the same letters, however those are typed" {
  var keys = Set<Text>()
  for firsts in alphabet {
    for seconds in alphabet {
      for gap in ["", " "] {
        key = name_key(firsts[0] + gap + seconds[0])
        expect keys.add(key)
        for first in firsts {
          for second in seconds { expect name_key(first + gap + second) == key }
        }
      }
    }
  }
}

test "an invisible character makes no difference anywhere, even between a letter and its accent" {
  for typed in alphabet.flat_map(ways => ways) {
    name = " {typed}  {typed}{typed} "
    for at in 0..=name.size {
      before = name.first_bytes(at)
      for c in invisible.chars {
        expect name_key("{before}{c}{name[before.size..]}") == name_key(name)
      }
    }
  }
}

test "any name matches itself in lower case, and with its accents typed either way" (name: Text) {
  for typed in [unicode.name_key(name), unicode.nfc(name), unicode.nfd(name)] {
    expect name_key(typed) == name_key(name)
  }
}
