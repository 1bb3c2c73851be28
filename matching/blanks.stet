// Which characters are blank, and how they are taken off the ends of a value.

pub fn trimmed(text: Str) -> Str {
  claim utf8_chars(result) == without_blank_ends(utf8_chars(text))
  claim never panics
  claim terminates

  var rest = text
  while without_one_blank(rest) is some(shorter) {
    decreases rest.size

    rest = shorter
  }

  rest
}

pub fn has_blank_end(text: Str) -> Bool {
  claim result or without_blank_ends(utf8_chars(text)) == utf8_chars(text)

  without_one_blank(text) is not none
}

// This is none if neither end is blank.
fn without_one_blank(text: Str) -> Str? {
  spec chars = utf8_chars(text)

  claim if result is some(rest) { rest.size < text.size }
  claim if result is some(rest) {
    without_blank_ends(utf8_chars(rest)) == without_blank_ends(chars)
  } else {
    without_blank_ends(chars) == chars
  }

  var tail = text, head = text
  if looks_empty(try tail.next_char()) { return tail }

  last = try head.next_back()
  proof utf8_chars_cut(text, head.size)
  prove utf8_chars(text.bytes[head.size..]) == [Int(last)]
  if looks_empty(last) { head } else { none }
}

fn looks_empty(char: Char) -> Bool {
  claim result == is_blank(Int(char))

  char.is_space()
    or char is '\u{ad}' | '\u{200b}'..='\u{200d}' | '\u{2060}' | '\u{feff}'
    or char is '\u{61c}' | '\u{200e}' | '\u{200f}'
    or char is '\u{202a}'..='\u{202e}' | '\u{2066}'..='\u{2069}'
}

// Stet's own blanks, the soft hyphen, and the characters that set the direction of text.
pub spec fn is_blank(char: Int) -> Bool {
  is_blank_char(char) or char is 0xad | 0x61c | 0x200e | 0x200f | 0x202a..=0x202e | 0x2066..=0x2069
}

pub spec fn without_blank_ends(chars: [Int]) -> [Int] {
  if chars.is_empty() { return chars }
  if is_blank(chars[0]) { return without_blank_ends(chars[1..]) }
  if is_blank(chars[chars.size - 1]) { return without_blank_ends(chars[..chars.size - 1]) }
  chars
}
