// The characters that README.md calls blank, and a plain way to take them off a value's ends.

pub const blank_chars: List<Char> = [
  "\t\n\u{b}\u{c}\r \u{85}\u{a0}\u{1680}\u{2028}\u{2029}\u{202f}\u{205f}\u{3000}",
  "\u{2000}\u{2001}\u{2002}\u{2003}\u{2004}\u{2005}\u{2006}\u{2007}\u{2008}\u{2009}\u{200a}",
  "\u{200b}\u{200c}\u{200d}\u{2060}\u{feff}",
  "\u{ad}\u{61c}\u{200e}\u{200f}",
  "\u{202a}\u{202b}\u{202c}\u{202d}\u{202e}\u{2066}\u{2067}\u{2068}\u{2069}",
].join("").char_list()

pub const blank_set = Set.of(blank_chars)

pub fn trimmed_by_hand(value: Str) -> List<Char> {
  chars = value.char_list()
  first = chars.find_where(char => not blank_set.has(char)) else return []
  last = chars.find_last_where(char => not blank_set.has(char)) else panic("one isn't blank")
  copy chars[first..last + 1]
}
