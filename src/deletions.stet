// Decides whether each orphan's deletion is suggested by itself, or with its whole folder.
import ./paths { Place }
import ./snapshots { Snapshots }

// A folder comes with all the stored files below it.
pub type Deletion = file(Place) | folder(Place, files: List<Place>)

// Returns the orphans in order. A folder stands where the first of its files would.
pub fn suggested(snapshots: Snapshots, group_orphans: Bool) -> List<Deletion> {
  if group_orphans { grouped(snapshots) } else { snapshots.orphans().map(place => :file(place)) }
}

fn grouped(snapshots: Snapshots) -> List<Deletion> {
  orphans = snapshots.orphans()
  needed = needed_folders(snapshots)
  var deletions = List<Deletion>(), start = 0
  while start < orphans.size {
    // The orphans are sorted, so those below one folder are neighbors.
    top = highest_unneeded(orphans[start], needed)
    var end = start + 1
    while end < orphans.size and orphans[end].is_inside(top) { end += 1 }

    deletions.push(
      if end - start >= 2 { :folder(top, copy orphans[start..end]) } else { :file(orphans[start]) }
    )

    start = end
  }

  deletions
}

// Returns the folders that the rules name, and all those above them or above a cataloged path. That
// path needn't be in a listing, since its file may have arrived later.
fn needed_folders(snapshots: Snapshots) -> Set<Place> {
  var needed = Set<Place>()
  for folder in snapshots.rule_folders {
    add_folders_above(folder, edit needed)
    needed.add(folder)
  }

  for place, _ in snapshots.before.names { add_folders_above(place, edit needed) }
  for place, _ in snapshots.after.names { add_folders_above(place, edit needed) }
  needed
}

// It stops at a folder that's there already, so places that share one don't each walk to the top.
fn add_folders_above(place: Place, edit folders: Set<Place>) {
  var folder = copy place
  while folder.path.parent() is some(parent) {
    folder.path = parent
    if not folders.add(folder) { break }
  }
}

// Returns the orphan itself if its own folder is needed.
fn highest_unneeded(orphan: Place, needed: Set<Place>) -> Place {
  var top = copy orphan
  while top.path.parent() is some(parent) {
    if needed.has(Place { site: top.site, path: parent }) { break }
    top.path = parent
  }

  top
}
