// Reads the function and the library from one line of a call stack. The name leaves out what varies
// between two crashes at the same place: addresses, offsets, return types, arguments, the
// compiler's suffixes and the source position, which positions.stet reads.
import ./brackets
import ./placeholders { is_placeholder }
import ./positions
import ./return_types

pub type Frame =
  | function(name: Text, library: Text?)
  | library(Text)  // The function has no name, but its library is known.
  | null_call      // This has no name and is at address zero, so its caller is at fault.
  | unknown

// A frame, and its source file if the stack gives one.
pub data Call { frame: Frame, source: Text? = none }

const digits = ascii_set("0123456789")
const hex_digits = ascii_set("0123456789abcdefABCDEF")
const library_bounds = ascii_set(" \t()[]!`")
const argument_starts = ascii_set("<(")
const call_marks = ascii_set(" (:!`")
const name_endings = ascii_set("(+")
const module_marks = ascii_set("!`")
const operator_symbols = ascii_set("<>=!+-*/%&|^~[]")

// Reads a frame whose number has already been taken off.
pub fn parse(line: Str) -> Frame {
  if is_jvm_native_frame(line) { return :unknown }

  name = without_suffixes(name_words(return_types.strip(call_in(line))).join(" "))
  library = library_in(line)
  if is_a_name(name) and not starts_with_label(line) { return :function(name, library) }
  if library is some(known) { return :library(known) }
  if is_at_zero(line) { :null_call } else { :unknown }
}

// This rules out "??", a date, "build=4.2" and the like.
fn is_a_name(text: Str) -> Bool {
  text.bytes.any(byte => byte.is_letter() or byte >= 0x80)
    and not text[0].is_digit()
    and not is_setting(text)
    and not is_placeholder(text)
}

fn is_setting(text: Str) -> Bool {
  (key, some(value)) = text.cut('=') else return false
  not value.is_empty() and not key.contains("operator") and not key.has('<') and not key.has(' ')
}

// The first word isn't the function in macOS's "app 0x100003f50 parse + 26", or in Android's
// "pc 0001a2b4 /data/app (parse+12)". It is in "parse 0x4f5a21 at app.c:3".
fn starts_with_label(line: Str) -> Bool {
  [first, second, third, ..] = line.words().list() else return false
  is_address(second)
    and first.find_in(name_endings) is none
    and third is not "at" | "from" | "in"
    and not positions.has_position(third)
}

// Tests for "C  [libapp.so+0x1145]  parse+0xc" or "C  0x7f31". Its function isn't read, so its
// library mustn't be either, or all the bugs in that would have one crash site.
fn is_jvm_native_frame(line: Str) -> Bool {
  ("C" | "V", some(rest)) = line.trim().cut(' ') else return false
  place = rest.trim()
  place.starts_with("[") and place.contains("+0x") or is_address(place) and not place.has(' ')
}

// The address comes first, except in glibc's "./app() [0x400b2c]".
fn is_at_zero(line: Str) -> Bool {
  first = line.trim().cut(' ').0
  address = if is_address(first) { first } else { line.cut_last_text("[0x").1 else return false }
  address.trim_prefix("0x").trim_suffix("]").parse_digits(16) == 0
}

pub fn has_return_type(line: Str) -> Bool {
  call = call_in(line)
  return_types.strip(call) != call
}

fn call_in(line: Str) -> Text {
  without_module(without_address(line.trim())).replace("(anonymous namespace)::", "")
}

fn is_address(word: Str) -> Bool {
  word.size >= 8 and word.skip(0, hex_digits) == word.size or word.starts_with("0x")
}

fn without_address(line: Str) -> Str {
  (first, after) = line.cut(' ')
  if not is_address(first) { return line }
  rest = after else ""
  rest.trim().trim_prefix("in ")
}

// Takes the function out of "app!f", "app`f" or glibc's "./app(f+0x1a) [0x400b2c]".
fn without_module(call: Str) -> Str {
  if is_only_a_module(call) { return "" }
  if call.cut('(') is (file, some(inside))
      and not file.has(' ')
      and inside.cut_last_text("[0x") is (function, some(_))
      and function.contains("+0x")
      and function.trim_end().ends_with(")") {
    return inside
  }

  first = call.cut(' ').0.cut_in(argument_starts).0
  at = first.find_in(module_marks) else return call
  if first[..=at].ends_with("operator!") { call } else { call[at + 1..] }
}

// If glibc has no name, it prints "./app() [0x400b2c]" or "./app[0x400b2c]".
fn is_only_a_module(call: Str) -> Bool {
  (before, some(_)) = call.cut_text("[0x") else return false
  file = before.trim_end().strip_suffix("()") else before
  file.find_in(call_marks) is none and not file.contains("+0x")
}

// Returns the text before the argument list, with template arguments left out.
fn before_arguments(call: Str) -> Text {
  var name = List<u8>(), at = 0
  while at < call.size {
    var end = at + 1
    if name.ends_with("operator") and call.bytes[at..].starts_with("()") {
      end = at + 2
    } else if name.ends_with("operator") and operator_symbols.has(call[at]) {
      end = call.skip(at, operator_symbols)
    } else if call[at] == '<' {
      end = brackets.end(call, at)

      // Brackets at the start are a part of the name, as in Rust's <Page as Drop>::drop.
      if at > 0 { at = end }
    } else if call[at] == '{' or call[at] == '[' and at == 1 {
      end = brackets.end(call, at)  // These may hold parentheses, as -[Store(Disk) flush:] does.
    } else if call[at] == ')' {
      break
    } else if call[at] == '(' {
      if not name.ends_with(".") {
        at = brackets.end_of_scope(call, at) else break
        continue
      }

      end = brackets.end(call, at)  // This is a receiver, as in Go's db.(*Tx).Commit.
    }

    name.extend(call.bytes[at..end])
    at = end
  }

  name.utf8_lossy()
}

// A name may have several words, as "operator new" does. It ends where its location begins.
fn name_words(call: Str) -> List<Text> {
  var words = List<Text>()
  for word in before_arguments(call).words() {
    if word is "at" | "from" | "in" {
      // A function may have one of these names too, as in "from<int>(int)".
      if not words.is_empty() or call.cut(' ').0 == word { break }
    }

    if is_past_the_name(word) and not return_types.is_bracketed_name(word) { break }
    words.push(word)
  }

  words
}

// Tests for a path, a bracket, an offset, an address or a source position.
fn is_past_the_name(word: Str) -> Bool {
  word[0] is '/' | '[' | '+' or is_address(word) or positions.ends_with_line_number(word)
}

fn without_suffixes(function: Str) -> Text {
  symbol = without_versions(without_hex_numbers(without_offset(function)))
  name = without_copy_suffixes(symbol)

  // Rust ends each symbol with a hash that changes from build to build.
  if name.find_bytes("::h") is not none
      and name.cut_last(':') is (before, some(hash))
      and hash.size == 17
      and hash.skip(1, hex_digits) == 17 {
    return before.trim_suffix(":")
  }

  name
}

// A linker's version ends the name, as in "parse@@V_2". A Java module's begins with a digit, and
// the name goes on after it, as in "shop@4.2/com.acme.Cache.evict".
fn without_versions(name: Str) -> Text {
  var kept = "", rest = name
  while rest.cut('@') is (before, some(after)) {
    kept.add(before)
    if after.skip(0, digits) == 0 { return kept }
    rest = after[after.find_or_end('/')..]
  }

  kept + rest
}

// A compiler numbers its copies of a function, as in "parse.part.0". Without a number, the word is
// the program's own, as in "com.acme.part.Stock.count".
fn without_copy_suffixes(name: Str) -> Str {
  var original = name, rest = name
  while rest.cut_last('.') is (before, some(last)) {
    if (last.skip(0, digits) > 0 or is_address(last))
        and before.cut_last('.') is (function, some(word))
        and word is "isra" | "constprop" | "part" | "cold" | "llvm" | "lto_priv" {
      original = function
    }

    rest = before
  }

  // gcc's "parse.cold" has no number, so it's told from "acme.Cache.cold" by having no class.
  hot = original.strip_suffix(".cold") else return original
  if hot.cut_last('.').1 is some(class) and class.skip(0, digits) == 0 { original } else { hot }
}

fn without_offset(function: Str) -> Str {
  if function.cut_last('+') is (name, some(offset)) and offset.to_u64() is not none { return name }
  function.cut_text("+0x").0
}

// Generated names, such as those of Java's lambdas, can have an address inside them.
fn without_hex_numbers(name: Str) -> Text {
  var kept = ""
  for index, piece in name.split_text("/0x").list() {
    kept.add(if index == 0 { piece } else { piece[piece.skip(0, hex_digits)..] })
  }

  kept
}

// Finds "libz.so" in "?? () from /usr/lib/libz.so.1", "n/a (libz.so.1 + 0x2f)" or
// "libz.so!inflate".
fn library_in(line: Str) -> Text? {
  if not line.contains(".so") { return none }

  // An argument or a folder may be named like a library too.
  unquoted = line.cut('"').0 + (line.cut_last('"').1 else "")
  for word in unquoted.split_in(library_bounds) {
    file = word.cut_last('/').1 else word
    (name, some(ending)) = file.cut_last_text(".so") else continue
    version = ending.cut('+').0.trim_prefix(".")
    if not word.has('=') and (version.is_empty() or version[0].is_digit()) { return "{name}.so" }
  }

  none
}
