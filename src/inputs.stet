// Reads the rules, the catalogs and the listings from their files.
import cli
import io
import ./catalogs { Catalog, Row }
import ./listings { Storage }
import ./sites { Sites }

const rows_per_batch = 4096

pub data BadInput { message: Text }

fn bad_line(file: cli.File, line_number: Int, message: Str) -> BadInput {
  BadInput { message: "{file}: line {line_number}: {message}" }
}

pub fn read_sites(file: cli.File) -> Sites {
  Sites.parse(io.reader(file.path()).read_all()) catch sites.BadRules(e) {
    fail BadInput { message: "{file}: {e.message}" }
  }
}

pub fn read_catalog(file: cli.File, sites: Sites) -> Catalog {
  var catalog = Catalog.new(), batch = List<Row>()
  each_line(file, (line_number, line) => {
    row = Row.parse(line_number, line) catch _ {
      fail bad_line(file, line_number, "expected a name, a site and an address, with tabs between")
    }

    batch.push(row)
    if batch.size == rows_per_batch {
      catalog.add_rows(batch, sites)
      batch.clear()
    }
  })

  catalog.add_rows(batch, sites)
  catalog
}

// Each listing comes with the name of its site. A site's listing may be in several files.
pub fn read_storage(files: [(Text, cli.File)], sites: Sites) -> Storage {
  var storage = Storage {}
  for (site, file) in files {
    if not sites.has(site) {
      fail BadInput { message: "the rules have no site named {site}" }
    }

    storage.listed_sites.add(site)
    each_line(file, (line_number, line) => {
      place = listings.parse_line(line, site, sites) catch e {
        fail bad_line(file, line_number, e.message)
      }

      storage.files.put(place)
    })
  }

  storage
}

// Passes on each line that isn't empty, with its number. A dump that was cut short makes files look
// lost or orphaned, so the last line has to be whole. `Reader.each_line` doesn't say if it was.
fn each_line<E>(file: cli.File, handle: fn(Int, Str) fails E) {
  var reader = io.reader(file.path()), line_number = 0
  loop {
    start = reader.position()
    bytes = reader.read_until('\n') else return
    line_number += 1
    if reader.position() - start == bytes.size {
      fail bad_line(file, line_number, "it has no line ending, so the file may be cut short")
    }

    text = bytes.utf8() else fail bad_line(file, line_number, "it isn't UTF-8")
    line = (if line_number == 1 { text.trim_prefix("\u{feff}") } else { text }).trim_suffix("\r")
    if not line.is_empty() { handle(line_number, line) }
  }
}
