// Matches the brackets in a function's name or type.

// Returns the position after the bracket that closes the one at `start`, or else the text's end.
pub fn end(text: Str, start: Size) -> Size {
  require text.get(start) is some('(' | '[' | '{' | '<')
  claim start < result <= text.size and text.is_boundary(result)

  match text[start] {
    '(' => end_of_pair(text, start, ')')
    '[' => end_of_pair(text, start, ']')
    '{' => end_of_pair(text, start, '}')
    else => end_of_template(text, start)
  }
}

// A name goes on past the arguments of the function that it's declared in, as "draw() const::Pen"
// does. If the parenthesis at `start` opens those, this returns the position of the "::".
pub fn end_of_scope(text: Str, start: Size) -> Size? {
  rest = text[end(text, start)..].trim_prefix(" const")
  if rest.starts_with("::") { text.size - rest.size } else { none }
}

fn end_of_pair(text: Str, start: Size, closing: u8) -> Size {
  var depth = 0
  for at in start..text.size {
    if text[at] == text[start] { depth += 1 }
    if text[at] == closing { depth -= 1 }
    if depth == 0 { return at + 1 }
  }

  text.size
}

// A template's argument may be an expression, as in enable_if<((3)>(1))&&(3)<(5), int>.
fn end_of_template(text: Str, start: Size) -> Size {
  var depth = 1, parentheses = 0
  for at in start + 1..text.size {
    match text[at] {
      '(' => parentheses += 1
      ')' => parentheses -= 1
      '<' if parentheses == 0 and not is_operator(text, at) => depth += 1
      '>' if parentheses == 0 and not is_operator(text, at) => depth -= 1
      else => {}
    }

    if depth == 0 { return at + 1 }
  }

  text.size
}

fn is_operator(text: [u8], at: Size) -> Bool {
  (before, after) = (text[..at], text[at + 1..])
  if after.starts_with("=") { return true }
  if text[at] == '>' { return before.ends_with("-") }
  operand = before.strip_suffix("<") else before
  operand.ends_with(")")
    or operand.ends_with("::value") and after.starts_with("(")
    or after.starts_with(" ")
    or after.starts_with("< ")
}
