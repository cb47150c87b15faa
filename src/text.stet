// The kinds of text that people type in.
import unicode

pub type Name = Text
  where it.size <= 200 and not unicode.trim(it).is_empty(), "must be 1 to 200 bytes, and not blank"

pub type Passage = Text
  where it.size <= 2000 and not unicode.trim(it).is_empty(),
    "must be 1 to 2,000 bytes, and not blank"

pub type Remark = Text
  where it.size <= 500 and not unicode.trim(it).is_empty(), "must be 1 to 500 bytes, and not blank"

// Two names have the same key if they differ only in capitals, the white space around their words,
// invisible characters, the dot on an i or the curl of an apostrophe. Other accents and punctuation
// count.
pub fn name_key(name: Str) -> Text {
  // The library's `unicode.name_key` does the first part. It lowers the case, trims the ends, and
  // gives an accented letter one form, however it was typed.
  var visible = ""
  for c in unicode.name_key(name).chars {
    if not is_invisible(c) { visible.push_char(c) }
  }

  // Accents are taken apart only now, since an invisible character may have been among them.
  var key = "", is_on_i = false
  for c in unicode.nfd(visible).chars {
    if is_on_i and c == dot_above { continue }

    is_on_i = c is 'i' | 'ı' or (is_on_i and comes_before_dot(c))
    key.push_char(match c {
      'ı' => 'i'
      '’' => '\''
      else => c
    })
  }

  unicode.words(key).join(" ")
}

fn is_invisible(c: Char) -> Bool {
  c is '\u{ad}' | '\u{200b}'..='\u{200f}' | '\u{2060}' | '\u{feff}'
}

// In lower case, İ is an i followed by this.
const dot_above: Char = '\u{307}'

// Whether Unicode sorts this between a letter and its dot, as it does an accent below the letter.
fn comes_before_dot(c: Char) -> Bool {
  not unicode.nfd("{dot_above}{c}").starts_with("{dot_above}")
}
