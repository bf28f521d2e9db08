// Builds text in ways that are proved to split back into the same lines and words.

// The words that Load sees in a line.
pub spec fn words_in(line: [u8]) -> List<List<u8>> {
  opaque

  line.cut('#').0.map(c => c.lower_ascii()).word_list()
}

pub spec fn is_word(text: [u8]) -> Bool {
  text.size > 0 and every c in text { c is 'a'..='z' | '0'..='9' | '_' | ',' }
}

// Whether `text` has only such words and spaces.
pub spec fn is_plain(text: [u8]) -> Bool {
  every c in text { c is 'a'..='z' | '0'..='9' | '_' | ',' | ' ' }
}

pub spec fn is_one_line(text: [u8]) -> Bool {
  every c in text { ' ' <= c <= '~' }
}

pub fn followed_by(text: Str, word: Str) -> Text {
  proved require is_plain(text) and is_word(word)
  claim is_plain(result) and words_in(result) == words_in(text) + [word.bytes]

  longer = "{text} {word}"
  proof add_word(text, word)
  proof plain_is_read(text)
  proof plain_is_read(longer)
  longer
}

pub fn padded(text: Str, width: Int) -> Text {
  proved require is_plain(text)
  claim is_plain(result) and words_in(result) == words_in(text)

  longer = text.pad_end(width)
  proof add_spaces(text, width - text.char_count())
  proof plain_is_read(text)
  proof plain_is_read(longer)
  longer
}

pub proof fn plain_is_read(text: [u8]) {
  require is_plain(text)
  claim words_in(text) == text.word_list() and is_one_line(text)

  prove not text.has('#')
  prove text.map(c => c.lower_ascii()) == text
}

proof fn add_word(text: [u8], word: [u8]) {
  require is_word(word)
  claim (text + " " + word).word_list() == text.word_list() + [word]

  prove word.word_start(0) == 0 and word.word_end(1) == word.size
  prove word.word_list() == [word]

  words_join(text, word)
}

proof fn add_spaces(text: [u8], count: Int) {
  decreases max(count, 0)
  claim (text + repeated_byte(' ', count)).word_list() == text.word_list()

  if count > 0 {
    add_spaces(text, count - 1)
    words_join(text + repeated_byte(' ', count - 1), [])
    prove repeated_byte(' ', count) == repeated_byte(' ', count - 1) + " "
  }
}

proof fn words_join(left: [u8], right: [u8]) {
  decreases left.size
  claim (left + " " + right).word_list() == left.word_list() + right.word_list()

  whole = left + " " + right
  start = left.word_start(0)
  if start < left.size {
    end = left.word_end(start + 1)
    prove whole.word_start(0) == start
    prove whole.word_end(start + 1) == end
    prove whole[start..end] == left[start..end] and whole[end..] == left[end..] + " " + right
    words_join(left[end..], right)
  } else {
    skipped = left.size + 1
    first = right.word_start(0)
    prove whole.word_start(0) == skipped + first
    if first < right.size {
      end = right.word_end(first + 1)
      prove whole.word_end(skipped + first + 1) == skipped + end
      prove whole[skipped + first..skipped + end] == right[first..end]
      prove whole[skipped + end..] == right[end..]
    }
  }
}

pub proof fn add_line(text: [u8], line: [u8]) {
  require (text.size == 0 or text[text.size - 1] == '\n') and is_one_line(line)
  decreases text.size
  claim (text + line + "\n").line_list() == text.line_list() + [line]

  whole = text + line + "\n"
  if text.size == 0 {
    prove whole.find_or_end('\n') == line.size
  } else {
    end = text.find_or_end('\n')
    prove end < text.size
    prove whole.find_or_end('\n') == end
    prove whole[end + 1..] == text[end + 1..] + line + "\n"
    add_line(text[end + 1..], line)
  }
}
