test "capitals and white space make no difference to a name" {
  (one, other) = each(
    ("Pip Lee", " pip  LEE "),
    ("Pip Lee", "Pip\tLee"),
    ("Pip Lee", "\u{3000}Pip \r\n\u{a0}Lee\u{2003}"),
    ("Zoë Ng", "ZOË NG"),
    ("Zoë Ng", "Zoe\u{308} Ng"),
    ("Strauß", "STRAUSS"),
    ("Νίκος", "ΝΊΚΟΣ"),
  )
  expect name_key(one) == name_key(other)
}

test "letters, accents, punctuation and the breaks between words all do" {
  (one, other) = each(
    ("Pip Lee", "Pip Lea"),
    ("Pip Lee", "PipLee"),
    ("Pip Lee", "Pip-Lee"),
    ("Pip Lee", "Pi pLee"),
    ("Pip Lee", "Lee Pip"),
    ("Pip Lee", "Pip Lee."),
    ("Zoë Ng", "Zoe Ng"),
    ("Zoë Ng", "Zoé Ng"),
    ("O'Neil", "ONeil"),
    ("Işık", "Işik"),
  )
  expect name_key(one) != name_key(other)
}

test "any two words match with other white space around them" (first: Text, last: Text) {
  expect name_key("{first} {last}") == name_key("\t{first}\u{a0} {last}\n")
}
