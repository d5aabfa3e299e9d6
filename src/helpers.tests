// Lets a test write a short input on one line, with a semicolon between its lines.
pub fn lines_of(text: Str) -> List<Text> { text.split(';').map(line => "{line.trim()}") }
