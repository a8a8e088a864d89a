// Reads a stack file: its optional headers, and one thread's calls with the innermost first.
//
// A file that isn't understood is refused, since a guess could make different failures look alike,
// and get the only dump of one of them removed.
import time
import ./frames { Call, Frame }
import ./positions
import ./return_types

pub data Stack { build: Text = "", machine: Text = "", time: Moment? = none, calls: List<Call> }

pub type Problem = bad_time | not_a_call(line_number: Int) | several_threads

pub Problem is Shown {
  fn text(self) -> Text {
    match self {
      :bad_time => "its time isn't written like 2027-01-05T03:12:00Z"
      :not_a_call(line_number) => "line {line_number} of its stack isn't a call or a header"
      :several_threads => "its stack lists several threads"
    }
  }
}

const digits = ascii_set("0123456789")
const number_endings = ascii_set(":.")
const color_arguments = ascii_set("0123456789;:?")

pub fn parse(text: Str) -> Stack {
  claim never panics

  plain = without_colors(text.trim_prefix("\u{feff}"))
  lines = plain.lines().map(line => line.trim())
  answers = lines.map(line => without_prompts(line))
  is_numbered = answers.any(line => numbered_call(line) is not none)
  calls = if is_numbered {
    numbered_calls(crashed_thread(last_report(answers)))
  } else {
    plain_calls(lines)
  }

  var stack = Stack { calls }
  for line in lines {
    (key, value) = header(line) else continue
    match key.lower_ascii() {
      "build" => stack.build = value
      "machine" | "host" => stack.machine = value
      "time" => stack.time = time.parse(value) else fail Problem.bad_time
      else => {}
    }
  }

  stack
}

// On a terminal, the tools add codes such as ESC[1;33m and ESC[?2004h.
fn without_colors(text: Str) -> Text {
  var plain = ""
  for index, piece in text.split_text("\u{1b}[").list() {
    end = piece.skip(0, color_arguments)
    has_code = index > 0 and piece.get(end) is some('a'..='z' | 'A'..='Z')
    plain.add(if has_code { piece[end + 1..] } else { piece })
  }

  plain
}

// If gdb's commands come from a pipe, its answer follows its prompt on the same line.
fn without_prompts(line: Str) -> Str {
  var rest = line
  while rest.strip_prefix("(gdb) ") is some(after) { rest = after }
  rest
}

// Splits a line such as "build: 4.2.1".
fn header(line: Str) -> (Str, Str)? {
  (key, some(value)) = line.cut(':') else return none
  if key.is_empty() or key[0].is_digit() or key.has('(') { return none }

  // Breakpad's "app!parse [app.c : 88 + 0x1a]" is a call, though a blank follows its colon.
  if key.contains(" [") and positions.bracketed_file(line) is not none { return none }

  is_header = value.is_empty() or value[0].is_space() or is_ours(key.trim()) and value[0] != ':'
  if is_header { (key.trim(), value.trim()) } else { none }
}

fn is_ours(key: Str) -> Bool { key.lower_ascii() is "build" | "machine" | "host" | "time" }

// Splits a line such as "#3 0x4f5a21 in parse", or lldb's "* frame #3: 0x4f5a21 app`parse".
fn numbered_call(line: Str) -> (u64, Str)? {
  rest = try line.trim_prefix("* ").trim_prefix("frame ").strip_prefix("#")
  end = rest.skip(0, digits)
  number = try rest[..end].to_u64()
  (number, rest[end..].trim_prefix(":"))
}

// A program can go on after a warning or a signal, so its crash is the last fault with a stack.
fn last_report(lines: [Str]) -> [Str] {
  top = lines.find_last_where(line => numbered_call(line) is some((0, _))) else return lines
  start = lines[..top].find_last_where(announces_fault) else return lines
  lines[start..]
}

fn announces_fault(line: Str) -> Bool {
  if line.starts_with("Program ") or line.starts_with("Thread ") {
    return line.contains(" received signal ") or line.contains(" terminated with signal ")
  }

  // An argument or a variable may quote such a line.
  remark = line.cut('"').0
  remark.contains(": runtime error: ")
    or remark.contains("Sanitizer: ")
      and (remark.contains("ERROR: ") or remark.contains("WARNING: "))
}

// Unless gdb says which thread crashed, there has to be only one, since any other may be idle.
fn crashed_thread(lines: [Str]) -> [Str] {
  number = lines.filter_map(crashed_thread_number).last()
  if number is none and Set.of(lines.filter_map(listed_thread_number)).size > 1 {
    fail Problem.several_threads
  }

  heading = "Thread {number else 1} ("
  if lines.find_where(line => line.starts_with(heading)) is some(at) { return lines[at..] }
  if lines.count(is_thread_heading) > 1 { fail Problem.several_threads }
  lines
}

fn crashed_thread_number(line: Str) -> u64? {
  prefix = if line.contains(" received signal ") { "Thread " } else { "[Current thread is " }
  (try line.strip_prefix(prefix)).cut(' ').0.to_u64()
}

// Reads gdb's "Thread 2 (LWP 8):".
fn listed_thread_number(line: Str) -> u64? {
  (try line.strip_prefix("Thread ")).cut_text(" (").0.to_u64()
}

fn is_thread_heading(line: Str) -> Bool {
  heading = line.trim_prefix("* ").trim_prefix("Stack trace of ").lower_ascii()
  rest = heading.strip_prefix("thread ") else return false
  rest.trim_prefix("#").skip(0, digits) > 0
}

// Lines without a number are a debugger's remarks. Only the first stack counts, since a sanitizer
// goes on to say where the memory was allocated.
fn numbered_calls(lines: [Str]) -> List<Call> {
  var calls = List<Call>(), previous: u64? = none
  for index, line in lines {
    (number, call) = numbered_call(line) else continue
    frame = frames.parse(call)
    if number == 0 and not calls.is_empty() {
      // gdb prints the first frame once as it loads the core, and again in the backtrace.
      if calls is [first] and first.frame == frame { continue }
      break
    }

    // A call whose line is missing may be the crash site. Inlined calls can share a number.
    if number > 0 and previous != number - 1 and previous != number {
      calls.push(Call { frame: :unknown })
    }

    calls.push(Call { frame, source: source_of(call, lines[index + 1..]) })
    previous = number
  }

  calls
}

// A numbered call's source file may be on a later line, since gdb breaks long ones.
fn source_of(call: Str, below: [Str]) -> Str? {
  var line = call
  for next in below {
    if not continues(line, next) or positions.file_in(line) is not none { break }
    line = next
  }

  positions.file_in(line)
}

fn continues(line: Str, next: Str) -> Bool {
  is_broken =
    line.ends_with(",") or line.ends_with("(") or next.starts_with("(") or next.starts_with("at ")
  numbered_call(next) is none and (is_broken or is_second_line_of(line, next))
}

fn plain_calls(lines: [Str]) -> List<Call> {
  var calls = List<Call>()
  for index, line in lines {
    if line.is_empty() { continue }
    if header(line) is some((key, _)) {
      if is_ours(key) or calls.is_empty() { continue }
      fail Problem.not_a_call(index + 1)
    }

    call = without_marker(line)
    frame = frames.parse(call)
    source = positions.file_in(line)
    if frame is :unknown and index > 0 and is_second_line_of(lines[index - 1], call) {
      if edit calls.last() is some(placed) { placed.source = source }
      continue
    }

    if is_prose(frame, call) { fail Problem.not_a_call(index + 1) }
    calls.push(Call { frame, source })
  }

  calls
}

// Go and Rust give a call's position on the next line, which isn't a nameless frame.
fn is_second_line_of(call: Str, line: Str) -> Bool {
  starts_with_file = line.starts_with("/") or positions.has_position(line.cut(' ').0)
  starts_with_file and positions.has_position(line) and not positions.has_position(call)
}

// Takes off the "at " or the "3: " that may come before a call.
fn without_marker(line: Str) -> Str {
  (first, some(rest)) = line.cut(' ') else return line
  is_number = first.skip(0, digits) == first.trim_chars(number_endings).size
  if first == "at" or is_number { rest } else { line }
}

// Several words only name a function if its arguments follow directly, as in "void run(int)".
fn is_prose(frame: Frame, line: Str) -> Bool {
  :function(name, _) = frame else return false
  if name.starts_with("<") or return_types.is_bracketed_name(name) { return false }
  (before, after) = name.cut_last(' ')
  if after is none and not frames.has_return_type(line) { return false }
  if after is not none and before.ends_with("operator") { return false }

  // Only the name's last part is sure to be on the line, since template arguments were stripped.
  last_word = after else before
  ending = last_word.cut_last_text("::").1 else last_word
  if ending.starts_with("operator<") { return false }  // It has a space, as in "operator< <int>".
  not line.contains("{ending}(") and not line.contains("{ending}<")
}
