// Defines the terms that the claims of fresh and saved plans use. The program runs none of this.
part of plans

// Every failure keeps a dump that's as early as any of its others.
spec fn Plan.keeps_earliest(self) -> Bool {
  @has_a_fate_for_each() and every lost in @survey.found {
    any at in 0..@fates.size {
      @fates[at] != :remove
        and @survey.found[at].crash.failure == lost.crash.failure
        and @survey.found[at].crash.time <= lost.crash.time
    }
  }
}

// No failure is left with nothing to debug: the same holds among its dumps that aren't empty.
spec fn Plan.keeps_earliest_not_empty(self) -> Bool {
  @has_a_fate_for_each() and every lost in @survey.found {
    lost.crash.dump_bytes == 0 or any at in 0..@fates.size {
      @fates[at] != :remove
        and @survey.found[at].crash.dump_bytes > 0
        and @survey.found[at].crash.failure == lost.crash.failure
        and @survey.found[at].crash.time <= lost.crash.time
    }
  }
}

// A dump stays if an open incident's row cites it.
spec fn Plan.keeps_cited(self, rows: [Citation]) -> Bool {
  @has_a_fate_for_each() and every at, found in @survey.found {
    if citations.is_cited(@survey, rows, found.crash) { @fates[at] != :remove }
  }
}

// The plan takes the crash for cited, or it's its failure's earliest, or the earliest that isn't
// empty, or ties with one of those.
spec fn Plan.is_cited_or_earliest(self, crash: Crash) -> Bool {
  @cited.incidents_by_id.has(crash.id) or every other in @survey.found {
    other.crash.failure != crash.failure
      or crash.time <= other.crash.time
      or other.crash.dump_bytes == 0 and crash.dump_bytes > 0
  }
}

spec fn Plan.has_a_fate_for_each(self) -> Bool { @fates.size == @survey.found.size }

spec fn is_from(builds: [BuildName], crash: Crash) -> Bool {
  crash.build != "" and any name in builds { name == crash.build }
}

spec fn bytes_kept(found: [Found], fates: [Fate]) -> Int {
  range_list(0, found.size).sum(at => {
    if 0 <= at < found.size and at < fates.size and fates[at] != :remove {
      found[at].crash.dump_bytes + found[at].crash.stack_bytes
    } else {
      0
    }
  })
}
