// Carries out a plan. This is the only module that moves or removes a dump.
//
// The ledger is saved first. After that each step can be cut off, since the next survey recognizes
// a recorded dump wherever it was left, with or without its stack. That's why a stack always goes
// before its dump: a stack that was left by itself couldn't be recognized.
import io
import ./crashes
import ./ledgers
import ./plans { Plan }
import ./retention { Fate }
import ./survey { Found, Leftover }

// One file that's stuck doesn't hold up the rest. Returns a message for each that was.
pub fn carry_out(folder: io.Folder, plan: Plan) -> List<Text> {
  proved require plan.survey.counts_no_file_twice() and plan.fates.size == plan.survey.found.size
  claim before ledgers.save(_, saved) { saved == plan.ledger() }

  // A dump is only removed if the plan says so, and once its summary has been saved.
  claim before remove_dump(_, doomed, _) {
    any at in 0..plan.fates.size {
      at < plan.survey.found.size and plan.survey.found[at] == doomed and plan.fates[at] == :remove
    }
  }

  claim before remove_dump(_, doomed, _) {
    any ledgers.save(_, saved) returned _ {
      any record in saved.records { record.crash == doomed.crash and record.status == :removed }
    }
  }

  // No dump is deleted unless those that its failure keeps as earliest are still there.
  claim before io.Folder.remove(_, path, _) {
    every doomed in plan.survey.found {
      every at, kept in plan.survey.found {
        if doomed.at == path
            and kept.crash.failure == doomed.crash.failure
            and plan.fates.get(at) == :earliest {
          was_just_found_unchanged(kept)
        }
      }
    }
  }

  claim never uses io.Folder.remove except [remove_dump, finish_move]

  // No dump that the plan keeps is deleted or overwritten, and none that it leaves in place is even
  // moved.
  claim before io.Folder.remove(_, path, _) {
    not is_kept(plan, path) and not is_left_in_place(plan, path) and not io.Folder.rename_new called
  }

  claim before io.Folder.rename_new(_, from, _, _, _) { not is_left_in_place(plan, from) }
  claim before io.Folder.rename(_, from, to, _, _) {
    from.ends_with(".stack") and to.ends_with(".stack")
  }

  claim never uses files except [
    files.read,
    io.Folder.make_folders,
    io.Folder.remove,
    io.Folder.remove_folder_if_empty,
    io.Folder.rename,
    io.Folder.rename_new,
    io.Folder.sync_all,
    ledgers.save,
  ]

  proof survey.paths_are_apart(plan.survey)

  // A run that was killed may have made changes that a power loss could still undo.
  folder.sync_all(plan.survey.folders + [""])

  ledgers.save(folder, plan.ledger())
  var errors = List<Text>()
  for leftover in plan.survey.leftovers {
    finish_move(folder, leftover) catch e { errors.push("{e}") }
  }

  // Removals come first, since a full disk has no room for new folders.
  var earliest = Earliest(plan)
  for at, found in plan.survey.found {
    if plan.fates[at] == :remove {
      remove_dump(folder, found, edit earliest) catch e { errors.push("{e}") }
    }
  }

  for at, found in plan.survey.found {
    if plan.fates[at] != :remove {
      file_dump(folder, found, plan.fates[at]) catch e { errors.push("{e}") }
    }
  }

  errors
}

spec fn is_kept(plan: Plan, path: Str) -> Bool {
  any at, found in plan.survey.found { found.at == path and plan.fates.get(at) != :remove }
}

spec fn is_left_in_place(plan: Plan, path: Str) -> Bool {
  (any dump in plan.survey.ungrouped { dump.path == path })
    or any dump in plan.survey.unplanned { dump.at == path }
}

// The dump has been looked at since the last file was removed.
spec fn was_just_found_unchanged(dump: Found) -> Bool {
  was_found_unchanged(dump) and after io.Folder.remove returned _ { was_found_unchanged(dump) }
}

spec fn was_found_unchanged(dump: Found) -> Bool {
  any io.Folder.stat(_, path) returned stat { path == dump.at and stat == dump.stat }
}

// The dumps that each failure keeps as earliest, and what went wrong for those that have lost one.
type Earliest { dumps: Map<Text, List<Found>> = Map(), losses: Map<Text, io.Error> = Map() }

data HeldBack { path: Text, loss: io.Error }

HeldBack is Shown {
  fn text(self) -> Text {
    "{@path} wasn't removed, since its failure may have lost its earliest dump: {@loss}"
  }
}

spec fn Earliest.has(self, dump: Found) -> Bool {
  @dumps.get(dump.crash.failure) is some(dumps) and dumps.has(dump)
}

fn Earliest.new(plan: Plan) -> Earliest {
  claim every at, found in plan.survey.found {
    if plan.fates.get(at) == :earliest { result.has(found) }
  }

  var earliest = Earliest {}
  for at, found in plan.survey.found {
    if plan.fates[at] == :earliest {
      earliest.dumps.get_or_insert(found.crash.failure, []).push(found)
    }
  }

  earliest
}

// Fails if a dump that `doomed`'s failure keeps as earliest has changed or gone, since `doomed` may
// have to take its place. Once this has failed, it fails for the rest of that failure's dumps.
fn Earliest.check_none_lost(edit self, folder: io.Folder, doomed: Found) {
  claim every dump: Found {
    if succeeds and @has(dump) and dump.crash.failure == doomed.crash.failure {
      was_found_unchanged(dump)
    }
  }

  failure = doomed.crash.failure
  dumps = @dumps.get(failure) else panic("every failure keeps its earliest dump")
  for at, dump in dumps {
    invariant @losses.has(failure) or every done in dumps[..at] { was_found_unchanged(done) }

    check_unchanged(folder, dump) catch e { @losses[failure] = e }
  }

  if @losses.get(failure) is some(loss) { fail HeldBack { path: folder.name_of(doomed.at), loss } }
}

fn remove_dump(folder: io.Folder, found: Found, edit earliest: Earliest) {
  earliest.check_none_lost(folder, found)
  check_unchanged(folder, found)

  // The stack is beside its dump, unless a run that was filing them was cut off in between.
  folder.remove(crashes.stack_of(found.at))
  folder.remove(crashes.stack_of(found.crash.home()))

  // Look again, since each removal waits for the disk, which can take seconds while dumps are being
  // written.
  earliest.check_none_lost(folder, found)
  folder.remove(found.at)
  _ = folder.remove_folder_if_empty(found.crash.own_folder())
}

fn file_dump(folder: io.Folder, found: Found, fate: Fate) {
  home = found.crash.home()
  if found.at == home {
    // There's nothing to move, but the failure's other dumps were removed because this one stays.
    // If it has changed or gone since the last of those, the run has to say so.
    if fate == :earliest { check_unchanged(folder, found) }
    return
  }

  check_unchanged(folder, found)
  folder.make_folders(found.crash.own_folder())

  // A run that was cut off may already have filed the stack, or removed it.
  stack = crashes.stack_of(found.at)
  if folder.exists(stack) { folder.rename(stack, crashes.stack_of(home)) }
  folder.rename_new(found.at, home)
}

// Removes a moved file's old name, but only while both names still lead to the same file.
fn finish_move(folder: io.Folder, leftover: Leftover) {
  stat = folder.stat(leftover.old_name) else return
  if folder.stat(leftover.new_name) == stat { folder.remove(leftover.old_name) }
}

// A collector doesn't take the lock, and may have written a new crash under the same name.
fn check_unchanged(folder: io.Folder, found: Found) {
  if folder.stat(found.at) != found.stat { fail folder.error(found.at, :changed) }
}
