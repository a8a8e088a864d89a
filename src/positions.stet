// Reads a call's source position, such as "src/app.c:88", from a line of a stack.
import ./placeholders { is_placeholder }

const digits = ascii_set("0123456789")

// Returns the line's source file as it's printed, without the line number and the column.
pub fn file_in(line: Str) -> Str? {
  tail = line.cut_last('"').1 else line  // An argument may quote a position.
  file = try (bracketed_file(tail) else numbered_file(tail))
  if file is "" | "??" or is_placeholder(file) { none } else { file }
}

// These are Breakpad's "[app.c : 88 + 0x1a]" and WinDbg's "[app.c @ 88]".
pub fn bracketed_file(text: Str) -> Str? {
  inside = try (try text.strip_suffix("]")).cut_last_text(" [").1
  if inside.cut_last_text(" : ") is (file, some(_)) { return file }
  if inside.cut_last_text(" @ ") is (file, some(_)) { file } else { none }
}

// Finds the file of the last position such as "app.c:88" or "app.c:88:3".
fn numbered_file(text: Str) -> Str? {
  var rest = text
  while rest.cut_last(':') is (before, some(after)) {
    end = after.skip(0, digits)
    if end > 0 and after.get(end) is none | some(' ' | ')') {
      start = if ends_with_line_number(before) { before.cut_last(':').0 } else { before }
      return if after.get(end) == ')' { start.cut_last('(').1 } else { last_path(start) }
    }

    rest = before
  }

  none
}

// A path may have spaces in it, if it follows "at" or begins with a slash.
fn last_path(text: Str) -> Str {
  if (text.strip_prefix("at ") else text.cut_last_text(" at ").1) is some(path) { return path }
  if text.starts_with("/") { return text }
  if text.cut_text(" /") is (before, some(_)) { return text[before.size + 1..] }
  text.cut_last(' ').1 else text
}

// Tests whether any word is a file and a line number, as in "parse (app.js:88)".
pub fn has_position(line: Str) -> Bool {
  line.words().any(word => ends_with_line_number(word.trim_suffix(")")))
}

// Tests one word, such as "app.go:88".
pub fn ends_with_line_number(word: Str) -> Bool {
  word.cut_last(':') is (_, some(line)) and line.size > 0 and line.skip(0, digits) == line.size
}
