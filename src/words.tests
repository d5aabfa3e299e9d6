expect split(`in  a.c "my file.c" # the sources`, 1) == ["in", "a.c", "my file.c"]
expect split("  # only a comment", 1).is_empty()
expect split(`in "a.c`, 7) fails BadLine { line: 7, .. }
expect split(`in ""`, 7) fails BadLine { line: 7, .. }
expect split("in a\u{0}", 7) fails BadLine { line: 7, .. }

expect quote("src/a.c") == "src/a.c"
expect quote("my file") == "'my file'"
expect quote("it's\n\u{1b}") == `$'it\x27s\x0a\x1b'`

test "awkward words read back" {
  word = each("#a", "a\\", "$'a'", "\ta", "é\u{202e}b", "\u{85}", "a\r")
  expect split("in {quote(word)}", 1) == ["in", word]
}

test "a quoted word reads back, and is safe to print" (word: Text) {
  if word.is_empty() or word.has(0) { return }  // `split` refuses these, so they're never printed.
  expect split(quote(word), 1) == [word]
  expect not quote(word).chars.any(c => c == '\n' or c.is_unsafe_to_print())
}
