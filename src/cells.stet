// Splits a row's cell into names. Paths can contain the separators, so a cell can often be read in
// two ways. It then keeps the dumps of both.
part of directories

// A list's entries lie between the first of these, and an entry's words between the second.
const list_separators = ascii_set("\t\r\n,;")
const separators = ascii_set(" \t\r\n,;")

// The ways to read a cell. Only `names` can draw a warning or be unmatched.
pub data Reading {
  // These are in the cell's order, and each is taken as it would be in a row of its own.
  names: List<Str> = [],

  // "/crash/a,b" is one name if a dump is named "a,b", but it may still be a list of these.
  names_if_list: List<Str> = [],

  // This has the whole cell and, if that may be a list, its entries and its words. A piece needn't
  // be a name, so it doesn't keep its closest dumps: the "2/core" of "web 2/core" ties with every
  // core.
  pieces: List<Str>,
}

pub spec fn lists(cell: Str, path: Str) -> Bool {
  (any word in cell.split_in(separators) { word != "" and means(word, path) })
    or any entry in cell.split_in(list_separators) { means(entry.trim(), path) }
}

// A cell isn't read as a list if it's one known path.
pub spec fn cites(cell: Str, path: Str, is_known: fn(Alias) -> Bool) -> Bool {
  means(cell, path)
    or lists(cell, path)
      and not any alias: Alias { is_known(alias) and is_ending(cell, alias.path) }
}

// Each word of the cell has a known path's file name, unless it's a piece of a known path.
pub spec fn is_all_matched(cell: Str, is_known: fn(Alias) -> Bool) -> Bool {
  is_known_path(cell, is_known) or every entry in cell.split_in(list_separators) {
    is_known_path(entry.trim(), is_known)
      or every word in entry.split_in(separators) { word == "" or is_known_name(word, is_known) }
  }
}

spec fn is_known_name(name: Str, is_known: fn(Alias) -> Bool) -> Bool {
  any alias: Alias {
    is_known(alias) and bare_name(alias.path) == bare_name(dump_named(name))
  }
}

spec fn is_known_path(name: Str, is_known: fn(Alias) -> Bool) -> Bool {
  any alias: Alias { is_known(alias) and is_nothing_but_path(name, alias.path) }
}

// Two tests ask whether the cell is one path, since the two mistakes don't cost the same. The loose
// one, `looks_like_one_path`, chooses the names, so that a path's words draw no warnings. Only the
// strict one, `is_exactly_one_path`, rules out a list, since that could lose a listed dump.
pub fn Directory.read(self, cell: Str) -> Reading {
  claim @has_path(cell) or every entry in cell.split_in(list_separators) {
    @has_path(entry.trim())
      or every word in entry.split_in(separators) { word == "" or result.names.has(word) }
  }

  claim every path: Text {
    if cites(cell, path, alias => @has(alias)) {
      any piece in result.pieces { means(piece, path) }
    }
  }

  may_be_list = not @is_exactly_one_path(cell)
  var reading = Reading { pieces: if may_be_list { pieces_of(cell) } else { [cell] } }
  if @looks_like_one_path(cell) {
    reading.names = [cell.trim()]
    if may_be_list { reading.names_if_list = @names_in_list(cell) }
  } else {
    reading.names = @names_in_list(cell)
    if @may_have_gap_in_name(cell, list_separators) { reading.names.push(cell) }
  }

  reading
}

// Returns the ids of the other crashes that have to stay, in case the cell was split wrongly.
pub fn Directory.ids_in_doubt(self, reading: Reading) -> List<Text> {
  claim every piece in reading.pieces {
    every alias: Alias {
      if @has(alias) and means(piece, alias.path) {
        reading.names.has(piece) or result.has(alias.id)
      }
    }
  }

  // A name already keeps all that it means, and each search goes through all its namesakes.
  names = Set.of(reading.names)
  other_pieces = reading.pieces.filter(piece => not names.has(piece))
  other_pieces.flat_map(piece => @ids_meant_by(piece))
    + reading.names_if_list.flat_map(name => @ids_closest_to(name))
}

// Returns the names in a cell that match nothing here.
pub fn Directory.unmatched_in(self, cell: Str) -> List<Str> {
  claim if result.is_empty() { is_all_matched(cell, alias => @has(alias)) }

  @read(cell).names.filter(name => not @has_name(name))
}

fn Directory.names_in_list(self, cell: Str) -> List<Str> {
  cell.split_in(list_separators).flat_map(entry => @names_in_entry(entry))
}

// An entry may be one path, such as "my core", or several names with spaces between them.
fn Directory.names_in_entry(self, entry: Str) -> List<Str> {
  whole = entry.trim()
  if @looks_like_one_path(whole) { return [whole] }
  var names = words_in(entry)
  if @may_have_gap_in_name(whole, separators) { names.push(whole) }
  names
}

fn pieces_of(cell: Str) -> List<Str> {
  claim every path: Text {
    if means(cell, path) or lists(cell, path) {
      any piece in result { means(piece, path) }
    }
  }

  words_in(cell) + cell.split_in(list_separators).map(entry => entry.trim()) + [cell]
}

fn words_in(text: Str) -> List<Str> {
  text.split_in(separators).filter(word => not word.is_empty())
}

fn is_word(name: Str) -> Bool { name.find_in(separators) is none }

// Tests for a known path or the end of one, letter for letter.
fn Directory.is_exactly_one_path(self, cell: Str) -> Bool {
  namesakes = @by_name.get(bare_name(cell)) else return false
  namesakes.any(alias => ends_in(alias.path, cell))
}

fn ends_in(path: Str, ending: Str) -> Bool {
  claim result == is_ending(ending, path)

  path.strip_suffix(ending) is some(above) and (above.is_empty() or above.ends_with("/"))
}

// Tests for a text that has separators, but is a known path or the end of one. It may also have
// folders in front, or be the stack file's name.
fn Directory.looks_like_one_path(self, text: Str) -> Bool { not is_word(text) and @has_path(text) }

// Tests for a path that ends like the text as far back as one of its gaps, which may then be part
// of a name. Any other likeness is only that of the last name in a list.
fn Directory.may_have_gap_in_name(self, text: Str, gaps: AsciiSet) -> Bool {
  cited = dump_named(text)
  parts = cited.split('/').list().reversed()
  depth = parts.find_where(part => bare_name(part).find_in(gaps) is not none) else return false
  @namesakes(text).any(alias => shared_ending(cited, alias.path).names > depth)
}

fn Directory.has_name(self, name: Str) -> Bool {
  claim if result { is_known_name(name, alias => @has(alias)) }

  @by_name.has(bare_name(dump_named(name)))
}

fn Directory.has_path(self, name: Str) -> Bool {
  claim if result { is_known_path(name, alias => @has(alias)) }

  namesakes = @by_name.get(bare_name(dump_named(name))) else return false
  namesakes.any(alias => is_nothing_but_path(name, alias.path))
}

// Tests for the path or the end of it. Any folders in front have to be one word, since in
// "Core.1 /crash/core.2" they'd hide a mistyped name.
fn is_nothing_but_path(name: Str, path: Str) -> Bool {
  (cited, known) = (dump_named(name).trim_end(), dump_named(path).trim_end())
  if known.strip_suffix(cited) is some(above) {
    return above.is_blank() or above.trim_end().ends_with("/")
  }

  cited.strip_suffix(known) is some(front) and front.ends_with("/") and is_word(front)
}
