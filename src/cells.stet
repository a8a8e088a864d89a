// Splits a row's cell into names. Paths can contain the separators, so a cell can often be read in
// two ways. It then keeps the dumps of both.
part of directories

const list_separators = ascii_set("\t\r\n,;")
const separators = ascii_set(" \t\r\n,;")

pub spec fn lists(cell: Str, path: Str) -> Bool {
  (any word in cell.split_in(separators) { word != "" and means(word, path) })
    or any entry in cell.split_in(list_separators) { means(entry.trim(), path) }
}

// A cell isn't read as a list if it's one known path.
pub spec fn cites(cell: Str, path: Str, is_known: fn(Alias) -> Bool) -> Bool {
  means(cell, path)
    or lists(cell, path)
      and not any alias: Alias { is_known(alias) and is_ending(cell, alias.path) }
}

// Each word of the cell has a known path's file name, unless it's a piece of a known path.
pub spec fn is_all_matched(cell: Str, is_known: fn(Alias) -> Bool) -> Bool {
  is_known_path(cell, is_known) or every entry in cell.split_in(list_separators) {
    is_known_path(entry.trim(), is_known)
      or every word in entry.split_in(separators) { word == "" or is_known_name(word, is_known) }
  }
}

spec fn is_known_name(name: Str, is_known: fn(Alias) -> Bool) -> Bool {
  any alias: Alias {
    is_known(alias) and bare_name(alias.path) == bare_name(dump_named(name))
  }
}

spec fn is_known_path(name: Str, is_known: fn(Alias) -> Bool) -> Bool {
  any alias: Alias { is_known(alias) and is_nothing_but_path(name, alias.path) }
}

// Returns the names in a cell, in order. Each is to be read as it would be in a row of its own.
pub fn Directory.names_in(self, cell: Str) -> List<Str> {
  claim @has_path(cell) or every entry in cell.split_in(list_separators) {
    @has_path(entry.trim())
      or every word in entry.split_in(separators) { word == "" or result.has(word) }
  }

  if @is_path_of_several_words(cell) { return [cell.trim()] }
  var names = @names_in_list(cell)
  if @may_have_gap_in_name(cell, list_separators) { names.push(cell) }
  names
}

fn Directory.names_in_list(self, cell: Str) -> List<Str> {
  cell.split_in(list_separators).flat_map(entry => @names_in_entry(entry))
}

// An entry may be one path, such as "my core", or several names with spaces between them.
fn Directory.names_in_entry(self, entry: Str) -> List<Str> {
  whole = entry.trim()
  if @is_path_of_several_words(whole) { return [whole] }
  var names = words_in(entry)
  if @may_have_gap_in_name(whole, separators) { names.push(whole) }
  names
}

// Returns the ids of the crashes that have to stay even if `names_in` has split the cell wrongly.
pub fn Directory.kept_in_any_reading(self, cell: Str) -> List<Text> {
  claim every alias: Alias {
    if @has(alias) and cites(cell, alias.path, other => @has(other)) { result.has(alias.id) }
  }

  namesakes = @by_name.get(bare_name(cell)) else []
  if namesakes.any(alias => ends_in(alias.path, cell)) { return @ids_meant_by(cell) }

  // These needn't be names, so they can't have `ids_closest_to`, where "2/core" ties with every
  // core.
  pieces = words_in(cell) + cell.split_in(list_separators).map(entry => entry.trim()) + [cell]
  prove every path: Text {
    if means(cell, path) or lists(cell, path) {
      any piece in pieces { means(piece, path) }
    }
  }

  var ids = List<Text>()
  for at, piece in pieces {
    invariant every done in pieces[..at] {
      every alias: Alias {
        if @has(alias) and means(done, alias.path) { ids.has(alias.id) }
      }
    }

    ids += @ids_meant_by(piece)
  }

  // "/crash/a,b" may be a list even if a dump is named "a,b".
  if @is_path_of_several_words(cell) {
    ids += @names_in_list(cell).flat_map(name => @ids_closest_to(name))
  }

  ids
}

// Returns the names in a cell that match nothing here.
pub fn Directory.unmatched_in(self, cell: Str) -> List<Str> {
  claim if result.is_empty() { is_all_matched(cell, alias => @has(alias)) }

  @names_in(cell).filter(name => not @has_name(name))
}

fn words_in(text: Str) -> List<Str> {
  text.split_in(separators).filter(word => not word.is_empty())
}

fn is_word(name: Str) -> Bool { name.find_in(separators) is none }

fn Directory.is_path_of_several_words(self, text: Str) -> Bool {
  not is_word(text) and @has_path(text)
}

// Tests for a path that ends like the text as far back as one of its gaps, which may then be part
// of a name. Any other likeness is only that of the last name in a list.
fn Directory.may_have_gap_in_name(self, text: Str, gaps: AsciiSet) -> Bool {
  cited = dump_named(text)
  parts = cited.split('/').list().reversed()
  depth = parts.find_where(part => bare_name(part).find_in(gaps) is not none) else return false
  @namesakes(text).any(alias => shared_ending(cited, alias.path).names > depth)
}

fn Directory.has_name(self, name: Str) -> Bool {
  claim if result { is_known_name(name, alias => @has(alias)) }

  @by_name.has(bare_name(dump_named(name)))
}

fn Directory.has_path(self, name: Str) -> Bool {
  claim if result { is_known_path(name, alias => @has(alias)) }

  namesakes = @by_name.get(bare_name(dump_named(name))) else return false
  namesakes.any(alias => is_nothing_but_path(name, alias.path))
}

// Tests for the path or the end of it. Any folders in front have to be one word, since in
// "Core.1 /crash/core.2" they'd hide a mistyped name.
fn is_nothing_but_path(name: Str, path: Str) -> Bool {
  (cited, known) = (dump_named(name).trim_end(), dump_named(path).trim_end())
  if known.strip_suffix(cited) is some(above) {
    return above.is_blank() or above.trim_end().ends_with("/")
  }

  cited.strip_suffix(known) is some(front) and front.ends_with("/") and is_word(front)
}
