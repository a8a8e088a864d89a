// One thinned folder mustn't lie inside another. Each would take the other's filed dumps for new
// crashes, and not know the paths that incidents cite them by.
import io
import system
import ./ledgers

pub data OtherLedger { path: Text }

// Fails if a folder above this one has a ledger. An `apply` on any of them waits until the locks
// are dropped, so that two first runs can't miss each other. Runs side by side share them.
pub fn guard_above(full_path: Str) -> List<io.Lock> {
  var locks = List<io.Lock>(), rest = full_path.trim_suffix("/")
  while rest.cut_last('/') is (parent, some(_)) {
    if lock_if_readable(system.any_path("{parent}/")) is some(lock) { locks.push(lock) }
    path = "{parent}/{ledgers.path}"
    if io.exists(system.any_path(path)) { fail OtherLedger { path } }
    rest = parent
  }

  locks
}

// A user may be let through a folder, such as another's home, without being allowed to open it.
fn lock_if_readable(dir: Path) -> io.Lock? {
  folder = io.Folder.open_to_read(dir) catch io.Error { reason: :denied, .. } { return none }
  folder.lock(shared: true)
}

// Fails if this entry of the folder's listing is the ledger of a folder below it.
pub fn check_below(folder: io.Folder, entry: Str) {
  if entry.ends_with("/{ledgers.path}") { fail OtherLedger { path: folder.name_of(entry) } }
}
