// Matches the dumps on the disk with the ledger's records, at most one to each.
//
// The disk has the last word on whether a dump exists. So if a removal was cut off, or a dump was
// restored, its crash counts as a dump again and not as a summary.
import ./crashes { Crash, Sighting }
import ./ledgers { Record }

pub type Known {
  pub readonly records: [Record],
  pub readonly is_matched: List<Bool>,
  pub readonly at_home: Map<Text, Size> = Map(),
  by_id: Map<Text, Size> = Map(),

  // These are for the records whose dumps aren't at home.
  by_ending: Map<Text, Size> = Map(),
  by_sighting: Map<Sighting, Size> = Map(),
}

pub spec fn Known.is_indexed(self) -> Bool {
  @is_matched.size == @records.size
    and (every record in @records { @by_id.has(record.crash.id) })
    and @has_true_entries()
}

spec fn Known.has_true_entries(self) -> Bool {
  (every path, at in @at_home { at < @records.size and @records[at].crash.has_home(path) })
    and (every id, at in @by_id { at < @records.size and @records[at].crash.id == id })
    and (every names, at in @by_ending {
      at < @records.size and home_ends_in(@records[at].crash, names)
    })
    and every dump, at in @by_sighting {
      at < @records.size and first_seen(@records[at].crash) == dump
    }
}

// The record's dump has been met, or is at home and will be.
pub spec fn Known.has_dump(self, at: Int) -> Bool {
  @is_matched.get(at) == true or any _, filed in @at_home { filed == at }
}

spec fn home_ends_in(crash: Crash, names: Str) -> Bool {
  crash.home() returns _ and ending(crash.home()) returns _ and ending(crash.home()) == names
}

// A dump is a recorded crash's if it's in that crash's own folder, or is just as it was first seen.
pub spec fn is_dump_of(crash: Crash, dump: Sighting, stack: List<u8>?) -> Bool {
  crash.has_home(dump.path)
    or (ending(dump.path) returns _ and home_ends_in(crash, ending(dump.path)))
    or if stack is some(text) {
      dump.id(text) returns _ and dump.id(text) == crash.id
    } else {
      dump == first_seen(crash)
    }
}

pub type Recognition = crash(Crash) | duplicate(id: Text) | stranger

pub fn Known.new(records: [Record], exists: fn(Str) -> Bool) -> Known {
  claim result.records == records and result.is_indexed()
  claim every is_matched in result.is_matched { not is_matched }
  claim every path, _ in result.at_home { exists(path) }
  claim every record in records {
    if exists(record.crash.home()) { result.at_home.has(record.crash.home()) }
  }

  var known = Known { records, is_matched: List.filled(records.size, false) }
  for at, record in records {
    invariant known.records == records and known.has_true_entries()

    crash = record.crash
    known.by_id[crash.id] = at
    if exists(crash.home()) {
      known.at_home[crash.home()] = at
    } else {
      _ = known.by_sighting.get_or_insert(first_seen(crash), at)
      known.by_ending[ending(crash.home())] = at
    }
  }

  known
}

fn first_seen(crash: Crash) -> Sighting {
  Sighting { path: crash.path, dump_bytes: crash.dump_bytes, modified: crash.modified }
}

// A filed dump's last two names have its id, so they identify it even if its folder was moved.
fn ending(path: Str) -> Text {
  (parent, some(name)) = path.cut_last('/') else return path
  "{crashes.file_name(parent)}/{name}"
}

pub fn Known.is_filed(self, path: Str) -> Bool { @at_home.has(path) }

// `stack` is the file beside the dump, if there is one. A run that was cut off may have taken it.
pub fn Known.recognize(edit self, dump: Sighting, stack: List<u8>?) -> Recognition {
  proved require @is_indexed()
  claim identical(self, Known { ..old self, is_matched: @is_matched })

  // No record is matched twice, and a dump with a recorded id is never taken for a new crash.
  claim match result {
    :crash(crash) => any at, record in @records {
      is_dump_of(record.crash, dump, stack)
        and crash == Crash { ..record.crash, dump_bytes: dump.dump_bytes }
        and not (old @is_matched)[at]
        and @is_matched == (old @is_matched).with_item_at(at, true)
    }
    :duplicate(id) => @is_matched == old @is_matched and any at, record in @records {
      is_dump_of(record.crash, dump, stack) and record.crash.id == id and @has_dump(at)
    }
    :stranger => @is_matched == old @is_matched and every record in @records {
      if stack is some(text) { record.crash.id != dump.id(text) }
    }
  }

  claim if @at_home.get(dump.path) is some(at) { @is_matched[at] }
  claim every at in 0..@records.size {
    if (old self).has_dump(at) { @has_dump(at) }
  }

  at = @position_of(dump, stack) else return :stranger
  crash = @records[at].crash
  has_filed_twin = not @is_filed(dump.path) and @at_home.get(crash.home()) == at
  if @is_matched[at] or has_filed_twin { return :duplicate(crash.id) }
  @is_matched[at] = true
  :crash(Crash { ..crash, dump_bytes: dump.dump_bytes })
}

fn Known.position_of(self, dump: Sighting, stack: List<u8>?) -> Size? {
  if @at_home.get(dump.path) is some(at) { return at }
  by_contents = if stack is some(text) { @by_id.get(dump.id(text)) } else { @by_sighting.get(dump) }
  @by_ending.get(ending(dump.path)) else by_contents
}

// Returns the records that have no dump.
pub fn Known.unmatched(self) -> List<Record> {
  proved require @is_indexed() and ledgers.have_own_ids(@records)
  claim every record in result { @records.has(record) }
  claim every at, record in @records {
    result.count(other => other.crash.id == record.crash.id) == Int(not @is_matched[at])
  }

  var records = List<Record>()
  for at, record in @records {
    if not @is_matched[at] { records.push(record) }
  }

  records
}
