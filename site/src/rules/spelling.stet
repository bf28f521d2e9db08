// Builds text in ways that are proved to split back into the same lines and words.

// The words that Load sees in a line.
pub spec fn words_in(line: [u8]) -> List<List<u8>> {
  opaque

  line.cut('#').0.map(c => c.lower_ascii()).word_list()
}

pub spec fn is_word(text: [u8]) -> Bool {
  text.size > 0 and every c in text { c is 'a'..='z' | '0'..='9' | '_' | ',' | '-' }
}

// Whether `text` has only such words and spaces.
pub spec fn is_plain(text: [u8]) -> Bool {
  every c in text { c is 'a'..='z' | '0'..='9' | '_' | ',' | '-' | ' ' }
}

pub spec fn is_one_line(text: [u8]) -> Bool {
  every c in text { ' ' <= c <= '~' }
}

pub spec fn is_printable_ascii(text: [u8]) -> Bool {
  every c in text { ' ' <= c <= '~' or c == '\n' }
}

pub fn followed_by(text: Str, word: Str) -> Text {
  proved require is_plain(text) and is_word(word)
  claim is_plain(result) and words_in(result) == words_in(text) + [word.bytes]

  proof add_word(text, word)
  "{text} {word}"
}

pub fn padded(text: Str, width: Int) -> Text {
  proved require is_plain(text)
  claim is_plain(result) and words_in(result) == words_in(text)

  proof add_spaces(text, width - text.char_count())
  text.pad_end(width)
}

proof fn add_word(text: [u8], word: [u8]) {
  require is_word(word)
  claim (text + " " + word).word_list() == text.word_list() + [word]
}

proof fn add_spaces(text: [u8], count: Int) {
  decreases max(count, 0)
  claim (text + repeated_byte(' ', count)).word_list() == text.word_list()

  if count > 0 { add_spaces(text, count - 1) }
}

pub proof fn add_line(text: [u8], line: [u8]) {
  require (text.size == 0 or text[text.size - 1] == '\n') and is_one_line(line)
  decreases text.size
  claim (text + line + "\n").line_list() == text.line_list() + [line]

  if text.size > 0 { add_line(text[text.find_or_end('\n') + 1..], line) }
}
