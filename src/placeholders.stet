// Recognizes what the tools print in place of a function or a file that they don't know.

pub fn is_placeholder(name: Str) -> Bool {
  name is "n/a" | "<unknown>" | "<null>" or name.starts_with("___lldb_unnamed_symbol")
}
