// Paths on a site's storage. Each has one spelling, so equal paths are the same stored file.

// A slash comes before each name, so the top folder is the empty text.
pub type StoragePath = distinct Text where is_canonical(it)

fn is_canonical(path: Str) -> Bool {
  (path.is_empty() or path.starts_with("/")) and not path.ends_with("/") and not path.contains("//")
}

// One stored file, however many addresses it has.
pub data Place { site: Text, path: StoragePath }
pub Place is Ordered

pub spec fn Place.is_below(self, folder: Place) -> Bool {
  @site == folder.site and @path.is_below(folder.path)
}

pub fn Place.is_inside(self, folder: Place) -> Bool {
  @site == folder.site and @path.is_inside(folder.path)
}

// What a stored file keeps if it's moved to another folder.
pub data FileName { site: Text, text: Text }

pub fn Place.file_name(self) -> FileName { FileName { site: @site, text: @path.file_name() } }

pub spec fn are_ascending(places: [Place]) -> Bool {
  every j in 0..places.size {
    every i in 0..j { places[i] < places[j] }
  }
}

pub proof fn each_is_there_once(places: [Place]) {
  require are_ascending(places)
  claim every place: Place {
    places.count_of(place) == if places.has(place) { 1 } else { 0 }
  }

  if places.last() is some(last) {
    earlier = places[..places.size - 1]
    each_is_there_once(earlier)
  }
}

// In sorted order, the places below one folder are neighbors.
pub proof fn between_is_below(low: Place, middle: Place, high: Place, folder: Place) {
  claim if low <= middle and middle <= high and low.is_below(folder) and high.is_below(folder) {
    middle.is_below(folder)
  }
}

pub table Flaw   | message: Str {
  not_absolute   | "the path doesn't begin with a slash"
  dot_name       | "the path has a . or a .. in it"
  unprintable    | "the path has a control character"
  trailing_blank | "the path ends with a blank"
}

// Reads a path as a file system does, where a run of slashes means the same as one. What `..` means
// depends on links that can't be seen from here, so it's refused.
pub fn StoragePath.read(text: Str) -> StoragePath {
  // Only slashes are ever dropped, so two files are never taken for one.
  claim if succeeds { Text(result).bytes == joined(text.parts('/')) }
  claim succeeds
    == (text.starts_with("/")
      and not text.ends_with(" ")
      and is_printable(text)
      and (every name in text.parts('/') { name != "." and name != ".." }))

  if not text.starts_with("/") { fail Flaw.not_absolute }
  if text.ends_with(" ") { fail Flaw.trailing_blank }
  for char in text.chars {
    invariant is_printable(text) == is_printable(_rest)

    if char.is_unsafe_to_print() { fail Flaw.unprintable }
  }

  var path = ""
  for name in text.split('/') {
    if name == "." or name == ".." { fail Flaw.dot_name }
    if name.is_empty() { continue }
    path.push('/')
    path.add(name)
  }

  StoragePath(path)
}

spec fn is_printable(text: Str) -> Bool {
  every char in text.chars { not char.is_unsafe_to_print() }
}

spec fn joined(names: [List<u8>]) -> [u8] {
  names.flat_map(name => if name.is_empty() { [] } else { ['/'] + name })
}

// A doubled slash doesn't make another file.
pub proof fn slashes_merge(single: Str, doubled: Str, start: [u8], end: [u8]) {
  require single.bytes == start + ['/'] + end, doubled.bytes == start + ['/', '/'] + end
  claim if StoragePath.read(single) returns path and StoragePath.read(doubled) returns other {
    other == path
  }

  parts_join(start, '/', ['/'] + end)
  prove joined(single.parts('/')) == joined(start.parts('/')) + joined(end.parts('/'))
}

// Compares whole names, so /data2/a isn't inside /data. Nor is a folder inside itself.
pub fn StoragePath.is_inside(self, folder: StoragePath) -> Bool {
  claim result == @is_below(folder)

  Text(self).strip_prefix(Text(folder)) is some(rest) and rest.starts_with("/")
}

pub spec fn StoragePath.is_below(self, folder: StoragePath) -> Bool {
  Text(self).bytes.starts_with(Text(folder).bytes + ['/'])
}

// Returns the part after the last slash. The top folder has none, so its name is empty.
pub fn StoragePath.file_name(self) -> Text {
  claim never panics
  claim every name: Text {
    @has_file_name(name) == (name == result and not Text(self).is_empty())
  }

  Text(self).cut_last('/').1 else ""
}

pub spec fn StoragePath.has_file_name(self, name: Text) -> Bool {
  not name.has('/') and Text(self).bytes.ends_with(['/'] + name.bytes)
}

pub spec fn StoragePath.is_apart_from(self, other: StoragePath) -> Bool {
  self != other and not @is_below(other) and not other.is_below(self)
}

pub fn StoragePath.overlaps(self, other: StoragePath) -> Bool {
  self == other or @is_inside(other) or other.is_inside(self)
}

// Returns the path that's below `to` as this one is below `from`.
pub fn StoragePath.moved(self, from: StoragePath, to: StoragePath) -> StoragePath {
  require @is_inside(from)
  claim Text(result).bytes == Text(to).bytes + Text(self).bytes[Text(from).size..]
  claim result.is_below(to)

  StoragePath("{to}{Text(self)[Text(from).size..]}")
}

// The top folder has no parent.
pub fn StoragePath.parent(self) -> StoragePath? {
  claim never panics
  claim if result is some(parent) { Text(parent).size < Text(self).size }
  claim every folder: StoragePath {
    @is_below(folder) == (result is some(parent) and (parent == folder or parent.is_below(folder)))
  }

  at = try Text(self).find_last('/')
  prove not appears_at(Text(self), "//", at - 1)
  prove not Text(self)[..at].ends_with("/")
  prove not Text(self)[..at].contains("//")
  StoragePath(Text(self)[..at])
}
