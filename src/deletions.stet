// Decides whether each orphan's deletion is suggested by itself, or with its whole folder.
import ./catalogs { Catalog }
import ./paths { Place }
import ./snapshots { Replica, Snapshots }
import ./strays { Strays, has_cataloged_above, is_orphan }

// A folder comes with all the stored files below it.
pub type Deletion = file(Place) | folder(Place, files: List<Place>)

pub spec fn Deletion.files(self) -> [Place] {
  match self {
    :file(place) => [place]
    :folder(_, files) => files
  }
}

// Carrying out this deletion would remove a file at that place, whether or not one was listed.
pub spec fn Deletion.removes(self, other: Place) -> Bool {
  match self {
    :file(place) => other == place
    :folder(place, _) => other.is_below(place)
  }
}

pub fn suggested(judged: Strays, snapshots: Snapshots, group_orphans: Bool) -> List<Deletion> {
  proved require judged.are_those_of(snapshots)

  // Each orphan is there exactly once, and a folder stands where the first of its files would.
  claim files_of(result) == judged.orphans
  claim every place: Place {
    files_of(result).count_of(place) == if is_orphan(place, snapshots) { 1 } else { 0 }
  }

  claim every each in result {
    if group_orphans { is_highest(each, snapshots) } else { each is :file(_) }
  }

  claim every each in result { is_harmless(each, snapshots) }
  claim every each in result { spares_moved_files(each, snapshots) }

  orphans = judged.orphans
  proof paths.each_is_there_once(orphans)

  if not group_orphans { return orphans.map(place => :file(place)) }

  needed = needed_folders(judged, snapshots)
  deletions = grouped(orphans, needed)
  prove every each in deletions {
    is_highest(each, snapshots) and is_harmless(each, snapshots)
  } by {
    run_is_right(each, orphans, needed, snapshots)
  }

  deletions
}

pub spec fn files_of(all: [Deletion]) -> [Place] { all.flat_map(each => each.files()) }

// Nothing that's cataloged goes, even if it arrived after the listing, and nor does a stored file
// that the line doesn't count.
pub spec fn is_harmless(deletion: Deletion, snapshots: Snapshots) -> Bool {
  every place: Place {
    deletion.files().has(place) == (snapshots.storage.files.has(place) and deletion.removes(place))
      and if deletion.removes(place) {
        not is_cataloged(place, snapshots) and not has_cataloged_above(place, snapshots)
      }
  }
}

// A lost copy may only have been moved, so no stored file of its name goes from its site.
spec fn spares_moved_files(deletion: Deletion, snapshots: Snapshots) -> Bool {
  every lost: Replica, file: Place, name: Text {
    if snapshots.is_lost(lost)
        and lost.place.path.has_file_name(name)
        and snapshots.storage.files.has(file)
        and file.site == lost.place.site
        and file.path.has_file_name(name) {
      not deletion.removes(file)
    }
  }
}

// A folder is one that can be grouped, and nothing is inside such a folder.
spec fn is_highest(deletion: Deletion, snapshots: Snapshots) -> Bool {
  match deletion {
    :file(place) => has_no_group_above(place, snapshots)
    :folder(place, _) => can_group(place, snapshots) and has_no_group_above(place, snapshots)
  }
}

spec fn has_no_group_above(place: Place, snapshots: Snapshots) -> Bool {
  every folder: Place {
    if place.is_below(folder) { not can_group(folder, snapshots) }
  }
}

spec fn can_group(folder: Place, snapshots: Snapshots) -> Bool {
  files = snapshots.storage.files
  (any one, _ in files {
    one.is_below(folder) and any other, _ in files { other != one and other.is_below(folder) }
  }) and not is_needed(folder, snapshots)
}

// The rules name this folder, or something below it has to stay.
spec fn is_needed(folder: Place, snapshots: Snapshots) -> Bool {
  snapshots.rule_folders.has(folder)
    or (any named in snapshots.rule_folders { named.is_below(folder) })
    or (any place, _ in snapshots.before.names { place.is_below(folder) })
    or (any place, _ in snapshots.after.names { place.is_below(folder) })
    or (any place, _ in snapshots.storage.files {
      place.is_below(folder) and not is_orphan(place, snapshots)
    })
}

spec fn is_cataloged(place: Place, snapshots: Snapshots) -> Bool {
  snapshots.before.names.has(place) or snapshots.after.names.has(place)
}

// The orphans are sorted, so those below one folder are neighbors.
fn grouped(orphans: [Place], needed: Set<Place>) -> List<Deletion> {
  proved require paths.are_ascending(orphans), is_closed(needed)
  claim files_of(result) == orphans
  claim every each in result { is_run(each, orphans, needed) }

  var deletions = List<Deletion>(), start = 0
  while start < orphans.size {
    // The orphans before `start` share no unneeded folder with the rest.
    invariant 0 <= start <= orphans.size and is_boundary(start, orphans, needed)

    // Each of them is in one deletion, in order.
    invariant files_of(deletions) == orphans[..start]

    deletion = deletion_at(start, orphans, needed)
    start += if deletion is :folder(_, files) { files.size } else { 1 }
    deletions.push(deletion)
  }

  deletions
}

fn deletion_at(start: Size, orphans: [Place], needed: Set<Place>) -> Deletion {
  proved require start < orphans.size, is_boundary(start, orphans, needed)
  proved require paths.are_ascending(orphans), is_closed(needed)
  claim start + result.files().size <= orphans.size
  claim result.files() == orphans[start..start + result.files().size]
  claim is_boundary(start + result.files().size, orphans, needed)
  claim is_run(result, orphans, needed)

  first = orphans[start]
  top = highest_unneeded(first, needed) else return :file(first)
  var end = start + 1
  while end < orphans.size and orphans[end].is_inside(top) {
    invariant start < end <= orphans.size

    end += 1
  }

  prove every i in 0..start { not orphans[i].is_below(top) } by {
    paths.between_is_below(orphans[i], orphans[start - 1], first, top)
  }

  prove every i in end..orphans.size { not orphans[i].is_below(top) } by {
    paths.between_is_below(first, orphans[end], orphans[i], top)
  }

  if end - start >= 2 { :folder(top, copy orphans[start..end]) } else { :file(first) }
}

// Only a needed folder has the orphans on both sides of this index.
spec fn is_boundary(at: Int, orphans: [Place], needed: Set<Place>) -> Bool {
  if 0 < at < orphans.size {
    every folder: Place {
      if orphans[at - 1].is_below(folder) and orphans[at].is_below(folder) { needed.has(folder) }
    }
  }
}

// It has all the orphans that share an unneeded folder with any of its own.
spec fn is_run(deletion: Deletion, orphans: [Place], needed: Set<Place>) -> Bool {
  match deletion {
    :file(place) => orphans.has(place) and every folder: Place {
      if place.is_below(folder) and not needed.has(folder) {
        every other in orphans { other == place or not other.is_below(folder) }
      }
    }
    :folder(top, files) => files.size >= 2
      and files[0] != files[1]
      and is_top(top, needed)
      and every place: Place {
        files.has(place) == (orphans.has(place) and place.is_below(top))
      }
  }
}

proof fn run_is_right(
  deletion: Deletion,
  orphans: [Place],
  needed: Set<Place>,
  snapshots: Snapshots,
) {
  require is_run(deletion, orphans, needed)
  require every place: Place { orphans.has(place) == is_orphan(place, snapshots) }
  require every folder: Place { needed.has(folder) == is_needed(folder, snapshots) }
  claim is_highest(deletion, snapshots)
  claim is_harmless(deletion, snapshots)

  if deletion is :file(place) { strays.orphan_is_a_stray(place, snapshots) }
  if deletion is :folder(top, files) {
    prove every place: Place {
      if place.is_below(top) {
        not is_cataloged(place, snapshots)
          and not has_cataloged_above(place, snapshots)
          and snapshots.storage.files.has(place) == is_orphan(place, snapshots)
      }
    } by {
      can_go(top, files[0], place, snapshots)
    }
  }
}

// If an unneeded folder has one orphan, then nothing in it has to be kept.
proof fn can_go(folder: Place, orphan: Place, place: Place, snapshots: Snapshots) {
  require not is_needed(folder, snapshots), is_orphan(orphan, snapshots)
  require orphan.is_below(folder), place.is_below(folder)
  claim not is_cataloged(place, snapshots)
  claim not has_cataloged_above(place, snapshots)
  claim snapshots.storage.files.has(place) == is_orphan(place, snapshots)
}

// Returns the folders that the rules name, and all those above them, above a stray that's kept, or
// above a cataloged path. That path needn't be in a listing, since its file may have arrived later.
fn needed_folders(judged: Strays, snapshots: Snapshots) -> Set<Place> {
  proved require judged.are_those_of(snapshots)
  claim every folder: Place { result.has(folder) == is_needed(folder, snapshots) }
  claim is_closed(result)

  var needed = Set<Place>()
  for folder in snapshots.rule_folders {
    invariant is_closed(needed)
    invariant every other: Place {
      needed.has(other) == any done in snapshots.rule_folders {
        not _rest.has(done) and (done == other or done.is_below(other))
      }
    }

    add_folders_above(folder, edit needed)
    needed.add(folder)
  }

  add_cataloged(snapshots.before, edit needed)
  add_cataloged(snapshots.after, edit needed)
  for file in judged.unmatched { add_folders_above(file.place, edit needed) }
  prove every place: Place {
    (any file in judged.unmatched { file.place == place })
      == (snapshots.is_stray(place) and not is_orphan(place, snapshots))
  } by {
    judged.keep_all_but_orphans(place, snapshots)
  }

  needed
}

fn add_cataloged(catalog: Catalog, edit folders: Set<Place>) {
  proved require is_closed(folders)
  claim is_closed(folders)
  claim every folder: Place {
    folders.has(folder)
      == ((old folders).has(folder) or any place, _ in catalog.names { place.is_below(folder) })
  }

  for place, _ in catalog.names { add_folders_above(place, edit folders) }
}

// It stops at a folder that's there already, so places that share one don't each walk to the top.
fn add_folders_above(place: Place, edit folders: Set<Place>) {
  proved require is_closed(folders)
  claim every other: Place {
    folders.has(other) == ((old folders).has(other) or place.is_below(other))
  }

  claim is_closed(folders)

  var folder = copy place
  while folder.path.parent() is some(parent) {
    invariant folder == place or place.is_below(folder)
    invariant every other: Place {
      folders.has(other)
        == ((old folders).has(other) or (place.is_below(other) and not folder.is_below(other)))
    }

    folder.path = parent
    if not folders.add(folder) { break }
  }
}

spec fn is_closed(folders: Set<Place>) -> Bool {
  every folder in folders { has_all_above(folders, folder) }
}

spec fn has_all_above(folders: Set<Place>, place: Place) -> Bool {
  every folder: Place {
    if place.is_below(folder) { folders.has(folder) }
  }
}

spec fn is_top(folder: Place, needed: Set<Place>) -> Bool {
  not needed.has(folder) and has_all_above(needed, folder)
}

// Returns none if the orphan's own folder is needed.
fn highest_unneeded(orphan: Place, needed: Set<Place>) -> Place? {
  proved require is_closed(needed)
  claim match result {
    some(top) => orphan.is_below(top) and is_top(top, needed)
    none => has_all_above(needed, orphan)
  }

  var top = copy orphan
  while top.path.parent() is some(parent) {
    invariant top == orphan or (orphan.is_below(top) and not needed.has(top))

    if needed.has(Place { site: top.site, path: parent }) { break }
    top.path = parent
  }

  if top == orphan { none } else { top }
}
