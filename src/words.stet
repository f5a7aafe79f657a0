// Splits a line of an order into words.
import shlex
import unicode
import ./input { InputError, invalid }

// `is_quoted` says that the whole word was typed in quotes.
pub data Word { text: Text, is_quoted: Bool }

// Quotes work as in a shell. But a shell would drop #214 as a comment, the \ of Black\White and the
// apostrophes of L'Isle-d'Abeau. Those may be names, so they're refused.
pub fn split_words(line: Str) -> List<Word> {
  var rest = line.trim(), words = List<Word>()
  if rest.has('\r') { fail invalid("a CR isn't followed by an LF") }
  if rest.starts_with("#") { return words }

  while not rest.is_empty() and not is_comment(rest) {
    (word, end) = first_word(rest)
    words.push(word)
    rest = rest[end..].trim_start()
  }

  words
}

fn is_comment(rest: Str) -> Bool {
  if not rest.starts_with("#") { return false }
  if rest.words().first() is some(word) and not word.trim_chars("#").is_empty() {
    fail invalid("put a space after # to start a comment, or put the name \"{word}\" in quotes")
  }

  true
}

// Returns the word, and where it ends.
fn first_word(text: Str) -> (Word, Int) {
  var at = 0, is_quoted = true
  while text.get(at) is some(byte) and byte is not ' ' | '\t' {
    match byte {
      '\'' | '"' => at = quote_end(text, at)
      '\\' if text.get(at + 1) is some('\'' | '"') => at += 2
      '\\' => fail stray_backslash()
      else => (at, is_quoted) = (at + 1, false)
    }
  }

  (Word { text: unquoted(text[..at]), is_quoted }, at)
}

// Returns the position after the quote that opens at `start`.
fn quote_end(text: Str, start: Int) -> Int {
  mark = text[start]

  // A shell would drop the $ of $'a' too.
  if ends_in_letter_or_digit(text[..start]) or text[..=start].ends_with("$'") {
    fail stray_quote_mark()
  }

  var at = start + 1
  while (text.get(at) else fail invalid("a quote isn't closed")) != mark {
    at += if mark == '"' and text[at] == '\\' { 2 } else { 1 }
  }

  // If the name runs on, as Rock-'n'-Roll does, then these were apostrophes.
  if mark == '\'' and text.get(at + 1) is some(next) and not " \t=\\'\"".has(next) {
    fail stray_quote_mark()
  }

  at + 1
}

// An accent may be typed after its letter, as a mark of its own.
fn ends_in_letter_or_digit(text: Str) -> Bool {
  last = unicode.split_suffix_where(text, char => "LMN".has(unicode.category(char).label[0])).1
  not last.is_empty()
}

fn unquoted(typed: Str) -> Text {
  some([word]) = shlex.split(typed) else panic("this is one word, and its quotes are closed")
  if word.count(`\`) < typed.count(`\`) - typed.count(`\'`) - typed.count(`\"`) {
    fail stray_backslash()
  }

  word
}

fn stray_quote_mark() -> InputError {
  invalid("put a name that has an apostrophe or a quotation mark in quotes")
}

fn stray_backslash() -> InputError { invalid("put a name that has a backslash in single quotes") }
