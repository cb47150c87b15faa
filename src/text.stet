// The kinds of text that people type in.
import unicode

pub type Name = Text
  where it.size <= 200 and not unicode.trim(it).is_empty(), "must be 1 to 200 bytes, and not blank"

pub type Passage = Text
  where it.size <= 2000 and not unicode.trim(it).is_empty(),
    "must be 1 to 2,000 bytes, and not blank"

pub type Remark = Text
  where it.size <= 500 and not unicode.trim(it).is_empty(), "must be 1 to 500 bytes, and not blank"

// Two names have the same key if they differ only in capitals, or in the white space around their
// words. Accents and punctuation count.
pub fn name_key(name: Str) -> Text { unicode.words(unicode.name_key(name)).join(" ") }
