// Paths on a site's storage. Each has one spelling, so equal paths are the same stored file.

// A slash comes before each name, so the top folder is the empty text.
pub type StoragePath = distinct Text where is_canonical(it)

fn is_canonical(path: Str) -> Bool {
  (path.is_empty() or path.starts_with("/")) and not path.ends_with("/") and not path.contains("//")
}

// One stored file, however many addresses it has.
pub data Place { site: Text, path: StoragePath }
pub Place is Ordered

pub table Flaw   | message: Str {
  not_absolute   | "the path doesn't begin with a slash"
  dot_name       | "the path has a . or a .. in it"
  unprintable    | "the path has a control character"
  trailing_blank | "the path ends with a blank"
}

// Reads a path as a file system does, where a run of slashes means the same as one. What `..` means
// depends on links that can't be seen from here, so it's refused.
pub fn StoragePath.read(text: Str) -> StoragePath {
  if not text.starts_with("/") { fail Flaw.not_absolute }
  if text.ends_with(" ") { fail Flaw.trailing_blank }
  for char in text.chars {
    if char.is_unsafe_to_print() { fail Flaw.unprintable }
  }

  var path = ""
  for name in text.split('/') {
    if name == "." or name == ".." { fail Flaw.dot_name }
    if name.is_empty() { continue }
    path.push('/')
    path.add(name)
  }

  StoragePath(path)
}

// Compares whole names, so /data2/a isn't inside /data. Nor is a folder inside itself.
pub fn StoragePath.is_inside(self, folder: StoragePath) -> Bool {
  Text(self).strip_prefix(Text(folder)) is some(rest) and rest.starts_with("/")
}

pub fn StoragePath.overlaps(self, other: StoragePath) -> Bool {
  self == other or @is_inside(other) or other.is_inside(self)
}

// Returns the path that's below `to` as this one is below `from`.
pub fn StoragePath.moved(self, from: StoragePath, to: StoragePath) -> StoragePath {
  require @is_inside(from)

  StoragePath("{to}{Text(self)[Text(from).size..]}")
}

// The top folder has no parent.
pub fn StoragePath.parent(self) -> StoragePath? {
  at = try Text(self).find_last('/')
  StoragePath(Text(self)[..at])
}
