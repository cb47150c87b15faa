// The kinds of text that people type in.
import unicode

pub type Name = Text
  where it.size <= 200 and not unicode.trim(it).is_empty(), "must be 1 to 200 bytes, and not blank"

pub type Passage = Text
  where it.size <= 2000 and not unicode.trim(it).is_empty(),
    "must be 1 to 2,000 bytes, and not blank"

pub type Remark = Text
  where it.size <= 500 and not unicode.trim(it).is_empty(), "must be 1 to 500 bytes, and not blank"
