// Splits a line of an order into words.
import shlex
import ./input { invalid }

// Quotes work as in a shell. But a shell would drop #214 as a comment, and the \ of Black\White.
// Those may be names, so they're refused.
pub fn split_words(line: Str) -> List<Text> {
  if line.trim().has('\r') { fail invalid("a CR isn't followed by an LF") }

  statement = without_comment(line.trim())
  words = shlex.split(statement) else fail invalid("a quote isn't closed")
  backslashes = statement.count(`\`) - statement.count(`\'`) - statement.count(`\"`)
  if words.sum(word => word.count(`\`)) < backslashes {
    fail invalid("put a name that has a backslash in single quotes")
  }

  words
}

fn without_comment(line: Str) -> Str {
  if line.starts_with("#") { return "" }

  for at in 1..line.size {
    is_comment = line[at] == '#' and line[at - 1].is_space() and not has_open_quote(line[..at])
    if not is_comment { continue }

    if line[at..].words().first() is some(word) and not word.trim_chars("#").is_empty() {
      fail invalid("put a space after # to start a comment, or put the name \"{word}\" in quotes")
    }

    return line[..at]
  }

  line
}

fn has_open_quote(text: Str) -> Bool { shlex.split(text) is none }
