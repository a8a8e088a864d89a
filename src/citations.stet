// Finds the crashes that open incidents cite, and the cited names that match nothing.
//
// incidents.stet reads the rows, cells.stet splits each row's cell into names, and directories.stet
// looks each name up.
import ./crashes { Crash }
import ./directories { Alias, Directory }
import ./incidents { Citation }
import ./survey { Survey }

// `incidents_by_id` has the open incidents that cite each crash.
pub data Cited { incidents_by_id: Map<Text, List<Text>> = Map(), warnings: List<Text> = [] }

pub spec fn is_cited(survey: Survey, rows: [Citation], crash: Crash) -> Bool {
  any row in rows {
    incidents.is_open(rows, row.incident) and row.dump != "" and any path: Text {
      goes_by(crash, path) and directories.cites(row.dump, path, alias => is_known(survey, alias))
    }
  }
}

spec fn goes_by(crash: Crash, path: Str) -> Bool {
  path == crash.id or path == crash.path or path == crash.own_folder() or path == crash.home()
}

spec fn is_known(survey: Survey, alias: Alias) -> Bool {
  (any found in survey.found {
    found.crash.id == alias.id and goes_by(found.crash, alias.path)
  })
    or (any found in survey.unplanned {
      found.crash.id == alias.id and goes_by(found.crash, alias.path)
    })
    or (any record in survey.gone {
      record.crash.id == alias.id and goes_by(record.crash, alias.path)
    })
    or any dump in survey.ungrouped { alias == Alias { id: "", path: dump.path } }
}

// Each name that an open incident cites matches a crash, or a file that's left alone.
pub spec fn are_all_matched(survey: Survey, rows: [Citation]) -> Bool {
  opaque
  every row in rows {
    if incidents.is_open(rows, row.incident) and row.dump != "" {
      directories.is_all_matched(
        row.dump,
        alias => is_known(survey, alias) or is_stray(survey, alias),
      )
    }
  }
}

spec fn is_stray(survey: Survey, alias: Alias) -> Bool {
  any stray in survey.strays { alias == Alias { id: "", path: stray.path } }
}

pub fn find_cited(survey: Survey, rows: [Citation]) -> Cited {
  claim every found in survey.found {
    if is_cited(survey, rows, found.crash) { result.incidents_by_id.has(found.crash.id) }
  }

  citations = incidents.open_citations(rows)
  directory = Directory(aliases(survey))
  prove every found in survey.found {
    every path: Text {
      if goes_by(found.crash, path) { directory.has(Alias { id: found.crash.id, path }) }
    }
  }

  prove every row in rows {
    every path: Text {
      directories.cites(row.dump, path, alias => is_known(survey, alias))
        == directories.cites(row.dump, path, other => directory.has(other))
    }
  }

  gone = Set.of(survey.gone.map(record => record.crash.id))
  var cited = Cited {}
  for at, citation in citations {
    invariant every done in citations[..at] {
      every alias: Alias {
        if directory.has(alias)
            and directories.cites(done.dump, alias.path, other => directory.has(other)) {
          cited.incidents_by_id.has(alias.id)
        }
      }
    }

    cited.add(citation, directory, gone)
  }

  cited
}

fn Cited.add(edit self, citation: Citation, directory: Directory, gone: Set<Text>) {
  claim every id, _ in old @incidents_by_id { @incidents_by_id.has(id) }
  claim every alias: Alias {
    if directory.has(alias)
        and directories.cites(citation.dump, alias.path, other => directory.has(other)) {
      @incidents_by_id.has(alias.id)
    }
  }

  reading = directory.read(citation.dump)
  for at, name in reading.names {
    invariant every done in reading.names[..at] {
      every alias: Alias {
        if directory.has(alias) and directories.means(done, alias.path) {
          @incidents_by_id.has(alias.id)
        }
      }
    }

    ids = directory.ids_closest_to(name)
    @keep(ids, citation.incident)
    if ids.is_empty() {
      @warnings.push(no_crash_named(name, citation))
    } else if ids.all(id => gone.has(id)) {
      @warnings.push("{citation.incident} cites {name}, but only its summary is left.")
    }
  }

  @keep(directory.ids_in_doubt(reading), citation.incident)
}

fn Cited.keep(edit self, ids: [Text], incident: Str) {
  claim every id: Text {
    @incidents_by_id.has(id) == ((old @incidents_by_id).has(id) or ids.has(id))
  }

  for id in ids { @incidents_by_id.get_or_insert(id, []).push_unique(incident) }
}

// The files that are left alone can't be in find_cited's directory, where one could be a closer
// match than the dump that's meant.
pub fn find_unmatched(survey: Survey, rows: [Citation]) -> Set<Text> {
  claim if result.is_empty() { are_all_matched(survey, rows) }

  strays = survey.strays.map(stray => Alias { id: "", path: stray.path })
  directory = Directory(aliases(survey) + strays)
  prove every alias: Alias {
    directory.has(alias) == (is_known(survey, alias) or is_stray(survey, alias))
  }

  messages = incidents.open_citations(rows).flat_map(citation => {
    directory.unmatched_in(citation.dump).map(name => no_crash_named(name, citation))
  })

  prove every row in rows {
    if messages.is_empty() and incidents.is_open(rows, row.incident) and row.dump != "" {
      directories.is_all_matched(row.dump, alias => directory.has(alias))
    }
  }

  prove every row in rows {
    directories.is_all_matched(row.dump, alias => directory.has(alias))
      == directories.is_all_matched(
        row.dump,
        alias => is_known(survey, alias) or is_stray(survey, alias),
      )
  }

  Set.of(messages)
}

fn no_crash_named(name: Str, citation: Citation) -> Text {
  "{citation.incident} cites {name}, but no crash has that name."
}

// Returns each path by which any of the survey's crashes can be cited.
fn aliases(survey: Survey) -> List<Alias> {
  claim every alias: Alias { result.has(alias) == is_known(survey, alias) }

  var all = List<Alias>()
  grouped = survey.found.map(found => found.crash)
    + survey.unplanned.map(found => found.crash)
    + survey.gone.map(record => record.crash)
  for at, crash in grouped {
    invariant every alias: Alias {
      all.has(alias) == any done in 0..at {
        grouped[done].id == alias.id and goes_by(grouped[done], alias.path)
      }
    }

    for path in [crash.id, crash.path, crash.own_folder(), crash.home()] {
      all.push(Alias { id: crash.id, path })
    }
  }

  // An ungrouped dump has no id. It stays anyway, but citing it shouldn't draw a warning.
  for dump in survey.ungrouped { all.push(Alias { id: "", path: dump.path }) }
  all
}
