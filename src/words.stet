// Both inputs are lines of words, quoted as in a shell. This module reads and writes those words.
import shlex

// A mistake in an input. Lines are counted from 1.
pub data BadLine { line: Int, message: Text }

// What a line begins with, which is none for a blank line or a comment.
pub spec fn first_word(text: Str) -> Text? { (try shlex.split(text, skip_comments: true)).first() }

// Returns no words for a blank line or a comment.
pub fn split(text: Str, line: Int) -> List<Text> {
  claim if succeeds { result.first() == first_word(text) }

  words = shlex.split(text, skip_comments: true)
    else fail BadLine { line, message: "a quote or an escape is unfinished or invalid" }
  if words.any(word => word.is_empty()) {
    fail BadLine { line, message: "a name or a path is empty" }
  }

  if text.has(0) { fail BadLine { line, message: "the line has a NUL byte" } }
  words
}

// Writes a word so that `split` reads it back, on one line and with nothing that could control a
// terminal.
pub fn quote(word: Str) -> Text {
  if not word.chars.any(c => needs_escape(c)) { return shlex.quote(word) }

  var quoted = "$'"
  for c in word.chars {
    if needs_escape(c) or c is '\'' | '\\' {
      for byte in "{c}".bytes { quoted.add("\\x{Int(byte).hex(2)}") }
    } else {
      quoted.push_char(c)
    }
  }

  quoted + "'"
}

fn needs_escape(c: Char) -> Bool { Int(c) < 32 or c.is_unsafe_to_print() }
