// What the storage listings show.
import ./contents { Contents, Value, are_values }
import ./paths { Place, StoragePath }
import ./sites { Sites }

// A site may be listed and have no files. Nothing is known of a site that isn't listed.
pub data Storage { listed_sites: Set<Text> = Set(), files: Map<Place, Contents> = Map() }

pub data Entry { place: Place, contents: Contents }

pub data BadLine { message: Text }

// Reads one line of a site's listing.
pub fn parse_line(line: Str, site: Str, sites: Sites) -> Entry {
  claim if line.split('\t').list() is [path, size, checksum] {
    succeeds == (parse_path(path, site, sites) succeeds and are_values(size.bytes, checksum.bytes))
      and if succeeds {
        result.place == parse_path(path, site, sites)
          and result.contents.is_written_as(size.bytes, checksum.bytes)
      }
  } else {
    succeeds == (not line.has('\t') and parse_path(line, site, sites) succeeds)
      and if succeeds {
        result.place == parse_path(line, site, sites) and result.contents == Contents {}
      }
  }

  if not line.has('\t') {
    return Entry { place: parse_path(line, site, sites), contents: Contents {} }
  }

  [path, size, checksum] = line.split('\t').list() else fail BadLine {
    message: "the path has a control character, or isn't followed by just a size and a checksum",
  }

  place = parse_path(path, site, sites)
  Entry {
    place,
    contents: Contents.parse(size, checksum) catch bad { fail BadLine { message: bad.message } },
  }
}

// A path that no address could lead to is refused, since a listing made from the wrong folder would
// have every file lost, and every file an orphan.
fn parse_path(text: Str, site: Str, sites: Sites) -> Place {
  claim succeeds
    == (StoragePath.read(text) returns read_path
      and not text.ends_with("/")
      and sites.can_address(site, read_path))
  claim if succeeds {
    result.site == site and result.path == StoragePath.read(text)
  }

  path = StoragePath.read(text) catch flaw { fail BadLine { message: flaw.message } }
  if text.ends_with("/") { fail BadLine { message: "the path names a folder" } }
  if not sites.can_address(site, path) {
    fail BadLine { message: "the path isn't below any folder in the rules for {site}" }
  }

  Place { site, path }
}

// A site's lines for one path pool their values, even if they're in different files.
pub fn Storage.add(edit self, entry: Entry) {
  claim fails
    == ((old @files).get(entry.place) is some(known) and known.contradicts(entry.contents))
  claim every place: Place {
    @files.has(place) == ((old @files).has(place) or place == entry.place)
  }

  claim if succeeds {
    every place: Place, value: Value {
      @shows(place, value) == ((old self).shows(place, value) or entry.shows(place, value))
    }
  }

  if not @files.get_or_insert(entry.place, Contents {}).pool(entry.contents) {
    fail BadLine { message: "{entry.place.path} is already listed with another size or checksum" }
  }
}

pub spec fn Storage.shows(self, place: Place, value: Value) -> Bool {
  @files.get(place) is some(known) and known.has(value)
}

pub spec fn Entry.shows(self, place: Place, value: Value) -> Bool {
  @place == place and @contents.has(value)
}
