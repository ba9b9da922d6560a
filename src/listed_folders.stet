// Finds a folder that a listing gives as if it were a file. It could be called an orphan, however
// many cataloged files it held.
import ./catalogs { Catalog }
import ./listings { Storage }
import ./paths { Place }
import ./snapshots { Snapshots }

// A folder is known by a listed file below it. If the listing didn't enter it, as with a link, it's
// known as a stray that has a cataloged file below it.
pub fn find(snapshots: Snapshots) -> Place? {
  claim match result {
    some(folder) => any file: Place { shows_folder(file, folder, snapshots) }
    none => every file: Place, folder: Place { not shows_folder(file, folder, snapshots) }
  }

  above_stored_file(snapshots.storage)
    else above_missing_file(snapshots.before, snapshots)
    else above_missing_file(snapshots.after, snapshots)
}

spec fn shows_folder(file: Place, folder: Place, snapshots: Snapshots) -> Bool {
  storage = snapshots.storage
  is_cataloged = snapshots.before.names.has(file) or snapshots.after.names.has(file)
  file.is_below(folder)
    and ((storage.files.has(folder) and storage.files.has(file))
      or (snapshots.is_stray(folder) and is_cataloged and is_absent(file, storage)))
}

fn above_stored_file(storage: Storage) -> Place? {
  claim match result {
    some(folder) => storage.files.has(folder)
      and any file, _ in storage.files { file.is_below(folder) }
    none => every file, _ in storage.files { has_nothing_above(file, storage) }
  }

  var folders = Set<Place>()
  for file, _ in storage.files {
    invariant every seen in folders {
      not storage.files.has(seen) and has_nothing_above(seen, storage)
    }

    invariant every done, _ in storage.files { _rest.has(done) or has_nothing_above(done, storage) }

    spec earlier = folders
    var folder = copy file
    while folder.path.parent() is some(parent) {
      invariant folder == file or file.is_below(folder)
      invariant every other, _ in storage.files { file.is_below(other) == folder.is_below(other) }
      invariant every seen in folders {
        earlier.has(seen)
          or (file.is_below(seen)
            and not storage.files.has(seen)
            and Text(seen.path).size >= Text(folder.path).size)
      }

      folder.path = parent
      if not folders.add(folder) { break }
      if storage.files.has(folder) { return folder }
    }
  }

  none
}

spec fn has_nothing_above(place: Place, storage: Storage) -> Bool {
  every file, _ in storage.files { not place.is_below(file) }
}

fn above_missing_file(catalog: Catalog, snapshots: Snapshots) -> Place? {
  claim match result {
    some(folder) => snapshots.is_stray(folder) and any file, _ in catalog.names {
      is_absent(file, snapshots.storage) and file.is_below(folder)
    }
    none => every file, _ in catalog.names {
      if is_absent(file, snapshots.storage) { has_no_stray_above(file, snapshots) }
    }
  }

  storage = snapshots.storage
  for file, _ in catalog.names {
    if not storage.listed_sites.has(file.site) or storage.files.has(file) { continue }

    var folder = copy file
    while folder.path.parent() is some(parent) {
      invariant every stray: Place {
        if snapshots.is_stray(stray) { file.is_below(stray) == folder.is_below(stray) }
      }

      folder.path = parent
      if storage.files.has(folder) and not snapshots.is_cataloged(folder) { return folder }
    }
  }

  none
}

spec fn is_absent(place: Place, storage: Storage) -> Bool {
  storage.listed_sites.has(place.site) and not storage.files.has(place)
}

spec fn has_no_stray_above(place: Place, snapshots: Snapshots) -> Bool {
  every stray: Place {
    if snapshots.is_stray(stray) { not place.is_below(stray) }
  }
}
