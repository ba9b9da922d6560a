// Reads the rules, the catalogs and the listings from their files, and refuses those that can't be
// trusted.
import cli
import io
import ./catalogs { Catalog, Conflict, Row }
import ./contents { Value }
import ./listed_folders
import ./listings { Storage }
import ./paths { Place }
import ./readers { BadInput, CatalogReader, ListingReader }
import ./sites { Sites }
import ./snapshots { Snapshots }
import ./urls { Urls }

const rows_per_batch = 4096

// With only one catalog, every transfer in progress would be called lost or an orphan.
pub fn refuse_one_catalog(before: cli.File, after: cli.File) {
  if io.is_same_file(before.path(), after.path()) {
    fail BadInput { message: "--before and --after are the same file" }
  }
}

pub fn refuse_unlisted_site(may_be_empty: [Text], files: [(Text, cli.File)]) {
  for site in may_be_empty {
    if not files.any(((listed, _)) => listed == site) {
      fail BadInput { message: "--allow-empty names {site}, which has no --listing" }
    }
  }
}

// A pipe can be read only once. After that it would pass for an empty catalog or listing.
pub fn refuse_shared_pipe(files: [cli.File]) {
  for index, file in files {
    if io.stat(file.path())?.kind is not some(:pipe | :socket) { continue }
    for earlier in files[..index] {
      if io.is_same_file(earlier.path(), file.path()) {
        fail BadInput { message: "{earlier} and {file} are the same pipe" }
      }
    }
  }
}

// Where two sites have the same folders, one's listing would pass for the other's. This reads the
// start of a file that's shared, so a shared pipe has to be refused first.
pub fn refuse_shared_listing(files: [(Text, cli.File)], sites: Sites) {
  var first_uses = Map<(Int, Int), Size>()
  for index, (site, file) in files {
    // `read_storage` refuses an unknown site or a missing file.
    if not sites.has(site) { continue }
    stat = io.stat(file.path()) else continue

    (first_site, first_file) = files[first_uses.get_or_insert((stat.device, stat.inode), index)]
    if site != first_site and readers.has_a_path(file) {
      fail BadInput { message: "{first_file}: {first_site} and {site} have the same listing" }
    }
  }
}

pub fn read_sites(file: cli.File) -> Sites {
  Sites.parse(io.reader(file.path()).read_all()) catch sites.BadRules(e) {
    fail BadInput { message: "{file}: {e.message}" }
  }
}

pub fn read_catalog(file: cli.File, sites: Sites) -> Catalog {
  // No row is skipped as bad, or left behind in a batch.
  claim if succeeds { last CatalogReader.next_row(_) returned none }
  claim if succeeds { Row.parse never failed }
  claim if succeeds {
    every row: Row { not was_parsed(row) or is_taken_in(row, result, sites) }
  }

  // Nor is one made up.
  claim before Catalog.add_rows(_, rows, _) {
    every row in rows { was_parsed(row) }
  }

  claim if succeeds {
    every site: Text {
      result.has_row_for(site) == any Row.parse(_, _) returned row { row.site == site }
    }
  }

  var catalog = Catalog.new(), batch = List<Row>(), reader = CatalogReader.open(file)
  while reader.next_row() is some(next) {
    // A batch has only rows that were read, so adding it makes up no site.
    invariant every row in batch { was_parsed(row) }
    invariant every row: Row {
      not was_parsed(row) or is_taken_in(row, catalog, sites) or batch.has(row)
    }

    invariant every site: Text {
      if catalog.has_row_for(site) {
        any Row.parse(_, _) returned row { row.site == site }
      }
    }

    batch.push(next)
    if batch.size == rows_per_batch {
      catalog.add_rows(batch, sites) catch conflict { fail disagreement(file, conflict) }
      batch.clear()
    }
  }

  catalog.add_rows(batch, sites) catch conflict { fail disagreement(file, conflict) }
  catalog
}

fn disagreement(file: cli.File, conflict: Conflict) -> BadInput {
  why = "an earlier row for this file gives {conflict.place.path} another size or checksum"
  BadInput { message: "{file}: line {conflict.line_number}: {why}" }
}

spec fn was_parsed(row: Row) -> Bool {
  any Row.parse(_, _) returned parsed { parsed == row }
}

spec fn is_taken_in(row: Row, catalog: Catalog, sites: Sites) -> Bool {
  any Urls.split(asked) returned splits {
    any i, split in splits {
      asked.get(i) == some(row.address) and catalog.reflects(row, split, sites)
    }
  }
}

// Each listing comes with the name of its site. A site's listing may be in several files.
pub fn read_storage(files: [(Text, cli.File)], may_be_empty: [Text], sites: Sites) -> Storage {
  // Storage has just the sites that were listed, and just the paths and values of their lines.
  claim if succeeds { listings.parse_line never failed }
  claim if succeeds {
    every site: Text {
      result.listed_sites.has(site) == any each in files { each.0 == site }
    }
  }

  claim if succeeds {
    every place: Place {
      result.files.has(place)
        == any listings.parse_line(_, _, _) returned entry { entry.place == place }
    }
  }

  claim if succeeds {
    every place: Place, value: Value {
      result.shows(place, value)
        == any listings.parse_line(_, _, _) returned entry { entry.shows(place, value) }
    }
  }

  claim if succeeds {
    every place, _ in result.files { result.listed_sites.has(place.site) }
  }

  // Unless it's allowed for its site, each file has a path of its own.
  claim if succeeds {
    every each in files { may_be_empty.has(each.0) or gave_path(each.1) }
  }

  var storage = Storage {}
  for (site, file) in files {
    if not sites.has(site) {
      fail BadInput { message: "the rules have no site named {site}" }
    }

    storage.listed_sites.add(site)
    var reader = ListingReader.open(file), has_path = false
    while reader.next_entry(site, sites) is some(entry) {
      invariant if has_path { gave_path(file) }

      storage.add(entry) catch e { fail reader.refusal(e.message) }
      has_path = true
    }

    if not has_path and not may_be_empty.has(site) { fail nothing_for(site, file, "path") }
  }

  storage
}

spec fn gave_path(file: cli.File) -> Bool {
  any ListingReader.next_entry(reader, _, _) returned entry {
    reader.reads(file) and entry is not none
  }
}

pub fn refuse_missing_site(file: cli.File, catalog: Catalog, needed: Set<Text>) {
  claim succeeds == every site in needed { catalog.has_row_for(site) }

  named = catalog.named_sites()
  for site in needed {
    if not named.has(site) { fail nothing_for(site, file, "row") }
  }
}

// A dump that failed leaves an empty file, which would make files look lost or orphaned.
fn nothing_for(site: Str, file: cli.File, what: Str) -> BadInput {
  advice = "If that site really is new, retired or wiped, give --allow-empty {site}"
  BadInput { message: "{file}: it has no {what} for {site}. {advice}" }
}

pub fn refuse_listed_folder(snapshots: Snapshots) {
  if listed_folders.find(snapshots) is some(folder) {
    fail BadInput { message: "the listing for {folder.site} has a folder in it: {folder.path}" }
  }
}
