// Some tools print a call with its return type and others don't, so it's no part of the name.
import ./brackets

const identifier = ascii_set_where(c => c is 'a'..='z' | 'A'..='Z' | '0'..='9' | '_' | '$')
const opening_brackets = ascii_set(`<[{(`)
const blanks = ascii_set(" \t")
const gap_marks = ascii_set(" *&(")

// Returns the call from its function's name on. That's the word that has the arguments, or else the
// last one before the call's position.
pub fn strip(call: Str) -> Str {
  var name = call, rest = call, is_nested = false
  while not is_bracketed_name(rest) {
    word = first_word(rest)
    after = rest[word.size..]
    if word.is_empty() { return name }
    if ends_in_operator(word) or starts_with_arguments(after) { break }
    if word is "at" | "from" | "in" { return name }
    if word is "to" | "for" { return call }  // It's a name such as "virtual thunk to Page::draw".
    if not is_nested and word != "const" and not is_file(word, after) { name = rest }

    gap = after[..after.skip(0, gap_marks)]
    if gap.find('(') is some(at) {
      if not starts_with_pointer(after[at + 1..]) { return name }
      is_nested = true
    }

    if gap.is_empty() { return name }
    rest = after[gap.size..]
  }

  rest
}

// These are Objective-C's -[Store flush:], and Rust's <Page as Drop>::drop.
pub fn is_bracketed_name(text: Str) -> Bool {
  text.starts_with("-[")
    or text.starts_with("+[")
    or text.starts_with("<") and text[brackets.end(text, 0)..].starts_with("::")
}

// Returns the qualified name that the text starts with, and whatever it has in brackets.
fn first_word(text: Str) -> Str {
  var at = 0
  while at < text.size {
    if at == 0 and text[0] is '0'..='9' | '.' | '<' | '[' | '(' { break }
    if identifier.has(text[at]) or text[at] is ':' | '.' | '~' | 0x80..=0xff {
      at += 1
    } else if end_of_inner_parentheses(text, at) is some(end) {
      at = end
    } else if text[at] is '<' | '[' | '{' and not ends_in_operator(text[..at]) {
      at = brackets.end(text, at)
    } else {
      break
    }
  }

  text[..at]
}

// A word goes on past the parentheses of "decltype (x)", and of a local type's "draw() const::Pen".
fn end_of_inner_parentheses(text: Str, at: Size) -> Size? {
  (word, after) = (text[..at], text[at..])
  next = text.skip(at, blanks)
  if word is "decltype" | "__vector" and text.get(next) == '(' { return brackets.end(text, next) }

  opening = if ends_in_operator(word) { at + 1 + (try after.bytes[1..].find('(')) } else { at }
  if text[opening] == '(' { brackets.end_of_scope(text, opening) } else { none }
}

// Whatever follows this keyword belongs to the name, as in "Key::operator unsigned long".
fn ends_in_operator(word: Str) -> Bool { word == "operator" or word.ends_with("::operator") }

// The number in "app.c(88)" is a line's.
fn starts_with_arguments(text: Str) -> Bool {
  text.starts_with("(") and text.get(1) is not some('0'..='9')
}

// A pointer to a function or to an array is written around the call, as in "int (*find(int))()".
fn starts_with_pointer(text: Str) -> Bool {
  class = first_word(text)
  (class.is_empty() or class.ends_with("::")) and text.get(class.size) is some('*' | '&')
}

// Tests for the start of a position, such as "app.c", "src/app.c:88" or "vector:88".
fn is_file(word: Str, after: Str) -> Bool {
  has_gdb_arguments = after.starts_with(" ()") or after.starts_with(" (") and after.has('=')
  if has_gdb_arguments { return false }
  plain = word.cut_in(opening_brackets).0
  has_line = plain.cut_last(':').1?.get(0) is some('0'..='9')
  has_line or plain.has('.') or after.get(0) is some('/' | '\\' | '-')
}
