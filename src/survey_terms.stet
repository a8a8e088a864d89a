// Defines the terms that the survey's claims use. The program runs none of this.
part of survey

spec fn counts_each_record(ledger: Ledger, found: [Found], gone: [Record]) -> Bool {
  (every summary in gone { ledger.records.has(summary) }) and every record in ledger.records {
    count_with_id(found, record.crash.id) + gone.count(other => other.crash.id == record.crash.id)
      == 1
  }
}

spec fn count_with_id(found: [Found], id: Str) -> Int { found.count(dump => dump.crash.id == id) }

spec fn count_at(found: [Found], path: Str) -> Int { found.count(dump => dump.at == path) }

spec fn Survey.times_counted(self, found: [Found], path: Str) -> Int {
  count_at(found, path) + @ungrouped.count(dump => dump.path == path)
}

spec fn Survey.is_leftover(self, path: Str) -> Bool {
  any leftover in @leftovers { leftover.old_name == path }
}

spec fn Survey.counts_each_dump(self, files: Files, found: [Found]) -> Bool {
  every path: Text {
    if not is_dump(files, path) or @is_leftover(path) {
      @times_counted(found, path) == 0
    } else if has_stack(files, path) and not @is_leftover(crashes.stack_of(path)) {
      @times_counted(found, path) == 1 or @is_copy(found, path)
    }
  }
}

// A Stat includes the file's identity.
spec fn are_second_names(leftovers: [Leftover], files: Files) -> Bool {
  every leftover in leftovers {
    leftover.old_name != leftover.new_name
      and files.get(leftover.old_name) == files.get(leftover.new_name)
  }
}

spec fn has_stack(files: Files, path: Str) -> Bool {
  crashes.stack_of(path) returns _ and files.has(crashes.stack_of(path))
}

spec fn Survey.is_copy(self, found: [Found], path: Str) -> Bool {
  any id: Text {
    names_as_copy(@strays, path, id) and count_with_id(found, id) > 0
  }
}

spec fn names_as_copy(strays: [Untouched], path: Str, id: Str) -> Bool {
  any stray in strays {
    stray.path == path and stray.reason == "it's a copy of crash {id}"
  }
}

// A stack file or a leftover name isn't counted at all.
pub spec fn Survey.counts_no_file_twice(self) -> Bool {
  every path: Text {
    @times_counted(@found, path) + count_at(@unplanned, path)
      <= Int(not path.ends_with(crashes.stack_suffix) and not @is_leftover(path))
  }
}

pub proof fn paths_are_apart(survey: Survey) {
  require survey.counts_no_file_twice()
  claim every found in survey.found {
    not survey.is_leftover(found.at) and every dump in survey.ungrouped { dump.path != found.at }
  }

  claim every dump in survey.ungrouped { not survey.is_leftover(dump.path) }
  claim every dump in survey.unplanned {
    not survey.is_leftover(dump.at)
      and not dump.at.ends_with(crashes.stack_suffix)
      and every found in survey.found { found.at != dump.at }
  }
}

spec fn is_as_recorded(found: Found, ledger: Ledger) -> Bool {
  seen = Sighting {
    path: found.at,
    dump_bytes: found.crash.dump_bytes,
    modified: found.stat.modified,
  }

  found.is_recorded and any record in ledger.records {
    found.crash == Crash {
      ..record.crash,
      dump_bytes: seen.dump_bytes,
      stack_bytes: found.crash.stack_bytes,
    } and any stack: List<u8>? { recognition.is_dump_of(record.crash, seen, stack) }
  }
}

spec fn is_new(found: Found, ledger: Ledger) -> Bool {
  not found.is_recorded and every record in ledger.records { record.crash.id != found.crash.id }
}

// No new crash shares a failure with any other, new or recorded, whose site gave a different file.
pub spec fn keeps_files_apart(found: [Found], ledger: Ledger) -> Bool {
  every dump in found {
    dump.is_recorded
      or (every other in found {
        other.is_recorded or not site_files.clash(dump.crash, other.crash)
      }) and every record in ledger.records { not site_files.clash(dump.crash, record.crash) }
  }
}

spec fn was_read_as(dump: Str, crash: Crash, rules: Rules) -> Bool {
  any read_stack(_, path) returned some(text) {
    path == dump and has_fingerprint_of(crash, text, rules)
  }
}

spec fn has_fingerprint_of(crash: Crash, stack: List<u8>, rules: Rules) -> Bool {
  fingerprint_in(stack, rules) is some(given)
    and crash.calls == given.calls
    and crash.site_file == given.site_file
}

spec fn was_refused(dump: Str, rules: Rules) -> Bool {
  any read_crash(seen, contents, used) failed _ {
    seen.path == dump
      and used == rules
      and any read_stack(_, path) returned stack { path == dump and stack == contents }
  }
}

// Returns none if the stack is refused.
fn fingerprint_in(text: [u8], rules: Rules) -> Fingerprint? {
  signatures.of(stacks.parse(text.utf8_lossy()).calls, rules.extra_wrappers) catch _ { return none }
}

spec fn is_placed(found: Found, arrivals: [Found], known: [Failure]) -> Bool {
  failures.is_for_site(known, found.crash.failure, found.crash.calls) and any arrival in arrivals {
    found == Found { ..arrival, crash: Crash { ..arrival.crash, failure: found.crash.failure } }
  }
}
