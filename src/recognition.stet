// Matches the dumps on the disk with the ledger's records, at most one to each.
//
// The disk has the last word on whether a dump exists. So if a removal was cut off, or a dump was
// restored, its crash counts as a dump again and not as a summary.
import ./crashes { Crash, Sighting }
import ./ledgers { Record }

pub type Known {
  records: [Record],
  is_matched: List<Bool>,
  at_home: Map<Text, Size> = Map(),
  by_id: Map<Text, Size> = Map(),

  // These are for the records whose dumps aren't at home.
  by_ending: Map<Text, Size> = Map(),
  by_sighting: Map<Sighting, Size> = Map(),
}

pub type Recognition = crash(Crash) | duplicate(id: Text) | stranger

pub fn Known.new(records: [Record], exists: fn(Str) -> Bool) -> Known {
  var known = Known { records, is_matched: List.filled(records.size, false) }
  for at, record in records {
    crash = record.crash
    known.by_id[crash.id] = at
    if exists(crash.home()) {
      known.at_home[crash.home()] = at
      known.is_matched[at] = true
    } else {
      first_seen = Sighting {
        path: crash.path,
        dump_bytes: crash.dump_bytes,
        modified: crash.modified,
      }

      _ = known.by_sighting.get_or_insert(first_seen, at)
      known.by_ending[ending(crash.home())] = at
    }
  }

  known
}

// A filed dump's last two names have its id, so they identify it even if its folder was moved.
fn ending(path: Str) -> Text {
  (parent, some(name)) = path.cut_last('/') else return path
  "{crashes.file_name(parent)}/{name}"
}

pub fn Known.is_filed(self, path: Str) -> Bool { @at_home.has(path) }

// `stack` is the file beside the dump, if there is one. A run that was cut off may have taken it.
pub fn Known.recognize(edit self, dump: Sighting, stack: List<u8>?) -> Recognition {
  if @at_home.get(dump.path) is some(at) { return @crash_at(at, dump) }
  by_contents = if stack is some(text) { @by_id.get(dump.id(text)) } else { @by_sighting.get(dump) }
  at: Size = @by_ending.get(ending(dump.path)) else by_contents else return :stranger
  if @is_matched[at] { return :duplicate(@records[at].crash.id) }
  @is_matched[at] = true
  @crash_at(at, dump)
}

fn Known.crash_at(self, at: Size, dump: Sighting) -> Recognition {
  :crash(Crash { ..@records[at].crash, dump_bytes: dump.dump_bytes })
}

// Returns the records that have no dump.
pub fn Known.unmatched(self) -> List<Record> {
  var records = List<Record>()
  for at, record in @records {
    if not @is_matched[at] { records.push(record) }
  }

  records
}
