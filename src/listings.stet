// What the storage listings show.
import ./paths { Place, StoragePath }
import ./sites { Sites }

// A site may be listed and have no files. Nothing is known of a site that isn't listed.
pub data Storage { listed_sites: Set<Text> = Set(), files: Set<Place> = Set() }

pub data BadPath { message: Text }

// Reads one line of a site's listing. A path that no address could lead to is refused, since a
// listing made from the wrong folder would have every file lost, and every file an orphan.
pub fn parse_line(line: Str, site: Str, sites: Sites) -> Place {
  claim succeeds
    == (StoragePath.read(line) returns read_path
      and not line.ends_with("/")
      and sites.can_address(site, read_path))
  claim if succeeds {
    result.site == site and result.path == StoragePath.read(line)
  }

  path = StoragePath.read(line) catch flaw { fail BadPath { message: flaw.message } }
  if line.ends_with("/") { fail BadPath { message: "the path names a folder" } }
  if not sites.can_address(site, path) {
    fail BadPath { message: "the path isn't below any folder in the rules for {site}" }
  }

  Place { site, path }
}

// Finds a listed path that has another below it. No catalog lists a folder, so it would be called
// an orphan, however many cataloged files it held.
pub fn Storage.listed_folder(self) -> Place? {
  claim match result {
    some(folder) => @files.has(folder) and any file in @files { file.is_below(folder) }
    none => every file in @files { @has_nothing_above(file) }
  }

  var folders = Set<Place>()
  for file in @files {
    invariant every seen in folders { not @files.has(seen) and @has_nothing_above(seen) }
    invariant every done in @files { _rest.has(done) or @has_nothing_above(done) }

    spec earlier = folders
    var folder = copy file
    while folder.path.parent() is some(parent) {
      invariant folder == file or file.is_below(folder)
      invariant every other in @files { file.is_below(other) == folder.is_below(other) }
      invariant every seen in folders {
        earlier.has(seen)
          or (file.is_below(seen)
            and not @files.has(seen)
            and Text(seen.path).size >= Text(folder.path).size)
      }

      folder.path = parent
      if not folders.add(folder) { break }
      if @files.has(folder) { return folder }
    }
  }

  none
}

pub spec fn Storage.has_nothing_above(self, place: Place) -> Bool {
  every file in @files { not place.is_below(file) }
}
