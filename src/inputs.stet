// Reads the rules, the catalogs and the listings from their files.
import cli
import io
import ./catalogs { Catalog, Row }
import ./listings { Storage }
import ./paths { Place }
import ./sites { Sites }
import ./urls { Urls }

const rows_per_batch = 4096

pub data BadInput { message: Text }

fn bad_line(file: cli.File, line_number: Int, message: Str) -> BadInput {
  BadInput { message: "{file}: line {line_number}: {message}" }
}

pub fn read_sites(file: cli.File) -> Sites {
  Sites.parse(io.reader(file.path()).read_all()) catch sites.BadRules(e) {
    fail BadInput { message: "{file}: {e.message}" }
  }
}

pub fn read_catalog(file: cli.File, sites: Sites) -> Catalog {
  // No row is skipped as bad, or left behind in a batch.
  claim if succeeds { Row.parse never failed }
  claim if succeeds {
    every Row.parse(_, _) returned row { result.accounts_for(row) }
  }

  claim if succeeds {
    every row: Row { not was_parsed(row) or is_taken_in(row, result, sites) }
  }

  // Nor is one made up.
  claim before Catalog.add_rows(_, rows, _) {
    every row in rows { was_parsed(row) }
  }

  var catalog = Catalog.new(), batch = List<Row>(), lines = Lines.open(file)
  while lines.next() is some((line_number, line)) {
    invariant every Row.parse(_, _) returned row { catalog.accounts_for(row) or batch.has(row) }
    invariant every row: Row {
      not was_parsed(row) or is_taken_in(row, catalog, sites) or batch.has(row)
    }

    row = Row.parse(line_number, line) catch _ {
      fail bad_line(file, line_number, "expected a name, a site and an address, with tabs between")
    }

    batch.push(row)
    if batch.size == rows_per_batch {
      catalog.add_rows(batch, sites)
      batch.clear()
    }
  }

  catalog.add_rows(batch, sites)
  catalog
}

spec fn was_parsed(row: Row) -> Bool {
  any Row.parse(_, _) returned parsed { parsed == row }
}

spec fn is_taken_in(row: Row, catalog: Catalog, sites: Sites) -> Bool {
  any Urls.split(asked) returned splits {
    any i, split in splits {
      asked.get(i) == some(row.address) and catalog.reflects(row, split, sites)
    }
  }
}

// Each listing comes with the name of its site. A site's listing may be in several files.
pub fn read_storage(files: [(Text, cli.File)], sites: Sites) -> Storage {
  // Storage has just the sites that were listed, and just the paths that their lines gave.
  claim if succeeds { listings.parse_line never failed }
  claim if succeeds {
    every site: Text {
      result.listed_sites.has(site) == any each in files { each.0 == site }
    }
  }

  claim if succeeds {
    every place: Place {
      result.files.has(place)
        == any listings.parse_line(_, _, _) returned parsed { parsed == place }
    }
  }

  claim if succeeds {
    every place in result.files { result.listed_sites.has(place.site) }
  }

  var storage = Storage {}
  for (site, file) in files {
    if not sites.has(site) {
      fail BadInput { message: "the rules have no site named {site}" }
    }

    storage.listed_sites.add(site)
    var lines = Lines.open(file)
    while lines.next() is some((line_number, line)) {
      place = listings.parse_line(line, site, sites) catch e {
        fail bad_line(file, line_number, e.message)
      }

      storage.files.put(place)
    }
  }

  storage
}

type Lines { file: cli.File, reader: io.Reader, line_number: Int = 0 }

fn Lines.open(file: cli.File) -> Lines { Lines { file, reader: io.reader(file.path()) } }

// Returns the next line that isn't empty, with its number. A dump that was cut short makes files
// look lost or orphaned, so the last line has to be whole. `Reader.read_line` doesn't say if it
// was.
fn Lines.next(edit self) -> (Int, Text)? {
  loop {
    start = @reader.position()
    bytes = try @reader.read_until('\n')
    @line_number += 1
    if @reader.position() - start == bytes.size {
      fail bad_line(@file, @line_number, "it has no line ending, so the file may be cut short")
    }

    text = bytes.utf8() else fail bad_line(@file, @line_number, "it isn't UTF-8")
    line = (if @line_number == 1 { text.trim_prefix("\u{feff}") } else { text }).trim_suffix("\r")
    if not line.is_empty() { return (@line_number, line) }
  }
}
