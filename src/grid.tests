// A small grid that the tests share.
import ./catalogs { Catalog, Row }
import ./contents { Contents }
import ./listings { Storage }
import ./paths { Place, StoragePath }
import ./sites { Sites }

pub const rules_json = `
  {
    "CERN": {
      "ignored_parameters": ["svcClass"],
      "rules": [
        {"prefix": "root://eos.example//eos/", "folder": "/eos"},
        {"prefix": "davs://eos.example:8444/dav/", "folder": "/eos"},
        {"prefix": "srm://srm.example/srm/v2?SFN=/eos/", "folder": "/eos"}
      ]
    },
    "DESY": {"rules": [{"prefix": "root://desy.example//store/", "folder": "/pnfs"}]},
    "RAL": {"rules": [{"prefix": "gsiftp://ral.example/", "folder": "/ceph"}]}
  }
  `

pub fn rule_folders() -> Set<Place> { Sites.parse(rules_json).folders() }

// Each line is a catalog's row, with spaces in place of its tabs.
pub fn catalog_of(lines: [Text]) -> Catalog {
  var catalog = Catalog.new(), rows = List<Row>()
  for index, line in lines { rows.push(Row.parse(index + 1, line.replace(" ", "\t"))) }
  catalog.add_rows(rows, Sites.parse(rules_json))
  catalog
}

// Each file is a site, a path, and perhaps a size and a checksum, with spaces between them.
pub fn storage_of(listed_sites: [Text], files: [Text]) -> Storage {
  Storage { listed_sites: Set.of(listed_sites), files: Map.of(files, file => stored(file)) }
}

fn stored(file: Str) -> (Place, Contents) {
  [site, path, size, checksum] = file.split(' ').list() else return (place(file), Contents {})
  (place("{site} {path}"), Contents.parse(size, checksum))
}

pub fn place(file: Str) -> Place {
  (site, some(path)) = file.cut(' ') else panic("a file needs a site and a path")
  Place { site, path: StoragePath(path) }
}

// Escapes each `%`, and any other character whose turn in the repeating pattern is true.
pub fn escaped(text: Str, pattern: [Bool]) -> Text {
  var spelling = ""
  for index, char in text.char_list() {
    is_chosen = not pattern.is_empty() and pattern[index % pattern.size]
    escape = "{char}".bytes.map(byte => "%{Int(byte).hex(2)}").join("")
    spelling.add(if is_chosen or char == '%' { escape } else { "{char}" })
  }

  spelling
}
