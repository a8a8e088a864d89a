// Keeps track of the source files that each failure's crashes gave for their sites.
import ./crashes { Crash }

pub type SiteFiles { by_failure: Map<Text, List<Text>> = Map() }

pub spec fn SiteFiles.has(self, failure: Text, file: Text) -> Bool {
  @by_failure.get(failure) is some(files) and files.has(file)
}

pub spec fn SiteFiles.knows(self, crash: Crash) -> Bool {
  if crash.site_file is some(file) { @has(crash.failure, file) }
}

pub spec fn SiteFiles.agrees(self, failure: Text, site_file: Text?) -> Bool {
  site_file is none or every file: Text {
    if @has(failure, file) { site_file == file }
  }
}

// These share a failure, though their sites give different files.
pub spec fn clash(a: Crash, b: Crash) -> Bool {
  a.failure == b.failure
    and a.site_file is some(one)
    and b.site_file is some(other)
    and one != other
}

pub fn SiteFiles.new() -> SiteFiles { SiteFiles {} }

pub fn SiteFiles.admits(self, failure: Text, site_file: Text?) -> Bool {
  claim result == @agrees(failure, site_file)

  given = site_file else return true
  files = @by_failure.get(failure) else return true
  files.all(file => file == given)
}

pub fn SiteFiles.add(edit self, failure: Text, site_file: Text?) {
  claim every other: Text {
    every file: Text {
      @has(other, file) == ((old self).has(other, file) or other == failure and site_file == file)
    }
  }

  if site_file is some(file) { @by_failure.get_or_insert(failure, []).push_unique(file) }
}
