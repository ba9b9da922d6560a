// A small grid that the tests share.
import ./catalogs { Catalog, Row }
import ./contents { Contents }
import ./listings { Storage }
import ./paths { Place, StoragePath }
import ./sites { Sites }
import ./snapshots { Snapshots }

pub const rules_json = `
  {
    "CERN": {
      "ignored_parameters": ["svcClass"],
      "rules": [
        {"prefix": "root://eos.example//eos/", "folder": "/eos"},
        {"prefix": "davs://eos.example:8444/dav/", "folder": "/eos"},
        {"prefix": "srm://srm.example/srm/v2?SFN=/eos/", "folder": "/eos"}
      ]
    },
    "DESY": {
      "rules": [
        {"prefix": "root://desy.example//store/", "folder": "/pnfs"},
        {"prefix": "root://dcache.example//store/", "folder": "/pnfs"},
        {"prefix": "srm://dcache.example/pnfs/", "folder": "/pnfs"}
      ]
    },
    "RAL": {"rules": [{"prefix": "gsiftp://ral.example/", "folder": "/ceph"}]}
  }
  `

// Each of these gives a catalog's row for a file that's stored under its own name. The values are a
// size and a checksum.
pub fn at_cern(name: Str, values: [Str] = []) -> Text {
  with_values("{name}\tCERN\troot://eos.example//eos/{name}", values)
}

pub fn at_desy(name: Str, values: [Str] = []) -> Text {
  with_values("{name}\tDESY\troot://desy.example//store/{name}", values)
}

pub fn at_ral(name: Str) -> Text { "{name}\tRAL\tgsiftp://ral.example/{name}" }

fn with_values(row: Str, values: [Str]) -> Text { row + values.map(value => "\t{value}").join("") }

// CERN and RAL are listed, and DESY isn't.
pub fn snapshots_of(before: [Text], files: [Text], after: [Text]) -> Snapshots {
  Snapshots {
    before: catalog_of(before),
    storage: storage_of(["RAL", "CERN"], files),
    after: catalog_of(after),
    rule_folders: Sites.parse(rules_json).folders(),
  }
}

pub fn catalog_of(lines: [Text]) -> Catalog {
  var catalog = Catalog.new(), rows = List<Row>()
  for index, line in lines { rows.push(Row.parse(index + 1, line)) }
  catalog.add_rows(rows, Sites.parse(rules_json))
  catalog
}

// Each file is a site's name, a blank, and a line of that site's listing.
pub fn storage_of(listed_sites: [Text], files: [Text]) -> Storage {
  Storage { listed_sites: Set.of(listed_sites), files: Map.of(files, file => stored(file)) }
}

fn stored(file: Str) -> (Place, Contents) {
  [start, size, checksum] = file.split('\t').list() else return (place(file), Contents {})
  (place(start), Contents.parse(size, checksum))
}

pub fn place(file: Str) -> Place {
  (site, some(path)) = file.cut(' ') else panic("a file needs a site and a path")
  Place { site, path: StoragePath(path) }
}

// Escapes each `%`, and any other character whose turn in the repeating pattern is true.
pub fn escaped(text: Str, pattern: [Bool]) -> Text {
  var spelling = ""
  for index, char in text.char_list() {
    is_chosen = not pattern.is_empty() and pattern[index % pattern.size]
    escape = "{char}".bytes.map(byte => "%{Int(byte).hex(2)}").join("")
    spelling.add(if is_chosen or char == '%' { escape } else { "{char}" })
  }

  spelling
}
