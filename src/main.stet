// rollcall --rules FILE --before FILE --listing SITE=FILE... --after FILE [--allow-empty SITE]...
//   [--group-orphans]
//
// Prints the findings on standard output, and a summary of each site on standard error.
import cli
import io
import printf
import system
import ./catalogs { Catalog }
import ./inputs
import ./paths { Place }
import ./readers { BadInput }
import ./report { Tally }
import ./snapshots { Snapshots }
import ./strays

type Listings = List<(Text, cli.File)> where it.size > 0, "give one for at least one site"

// Finds lost and damaged files and orphans, by comparing storage listings with the file catalog.
data Options {
  rules: cli.File,           // the site rules, in JSON
  before: cli.File,          // the catalog, from before storage was listed
  listings: Listings,        // the paths of all of a site's files, one to a line
  after: cli.File,           // the catalog, from after storage was listed
  may_be_empty: List<Text>,  // a site that's new, retired or wiped, so its inputs may be empty
  group_orphans: Bool,       // report a folder that has only orphans on one line
}

Options is cli.Cli {
  listings as "--listing SITE=FILE", may_be_empty as "--allow-empty SITE"
}

fn read_snapshots(options: Options) -> Snapshots {
  // Each catalog comes from its own option's file.
  claim if succeeds {
    was_read(result.before, options.before) and was_read(result.after, options.after)
  }

  // Storage is what the listings gave, unchanged.
  claim if succeeds {
    any inputs.read_storage(files, may_be_empty, _) returned found {
      identical(files, options.listings)
        and may_be_empty == options.may_be_empty
        and identical(found, result.storage)
    }
  }

  // The folders that are never grouped are those of the rules that were read.
  claim if succeeds {
    any inputs.read_sites(file) returned sites {
      identical(file, options.rules) and identical(sites.folders(), result.rule_folders)
    }
  }

  // Unless it's allowed, a site that's being checked is never missing from a catalog.
  claim if succeeds {
    every site in result.storage.listed_sites {
      options.may_be_empty.has(site)
        or (result.before.has_row_for(site) and result.after.has_row_for(site))
    }
  }

  // Deleting a folder would take its files with it, so no orphan has a known file below it.
  claim if succeeds {
    every orphan: Place, file: Place {
      if strays.is_orphan(orphan, result) and file.is_below(orphan) {
        not result.storage.files.has(file)
          and not result.before.names.has(file)
          and not result.after.names.has(file)
      }
    }
  }

  inputs.refuse_one_catalog(options.before, options.after)
  inputs.refuse_unlisted_site(options.may_be_empty, options.listings)
  listing_files = options.listings.map(((_, file)) => copy file)
  inputs.refuse_shared_pipe([options.rules, options.before, options.after] + listing_files)

  sites = inputs.read_sites(options.rules)
  inputs.refuse_shared_listing(options.listings, sites)
  storage = inputs.read_storage(options.listings, options.may_be_empty, sites)
  before = inputs.read_catalog(options.before, sites)
  after = inputs.read_catalog(options.after, sites)
  needed = storage.listed_sites.difference(Set.of(options.may_be_empty))
  inputs.refuse_missing_site(options.before, before, needed)
  inputs.refuse_missing_site(options.after, after, needed)

  snapshots = Snapshots { before, storage, after, rule_folders: sites.folders() }
  inputs.refuse_listed_folder(snapshots)
  prove every place: Place {
    if strays.is_orphan(place, snapshots) { snapshots.is_stray(place) }
  } by {
    strays.orphan_is_a_stray(place, snapshots)
  }

  snapshots
}

spec fn was_read(catalog: Catalog, file: cli.File) -> Bool {
  any inputs.read_catalog(from, _) returned found {
    identical(from, file) and identical(found, catalog)
  }
}

fn print_report(snapshots: Snapshots, group_orphans: Bool) -> Tally {
  tally = report.print(snapshots, group_orphans)
  for line in tally.summary(snapshots) { io.print_error(printf.replace_control_chars(line)) }
  tally
}

fn report_error(exit_code: u8, message: Str) -> u8 {
  io.report(exit_code, "rollcall: {system.unquoted_line(message)}")
}

fn main() -> u8 {
  // The output is the report on the files that were read, and bad input gives none of it.
  claim before report.print(given, _) {
    last read_snapshots returned found and identical(found, given)
  }

  // Orphans are grouped just when that's asked for.
  claim before report.print(_, group_orphans) {
    any cli.read<Options>(_, _, _, _, _) returned options { options.group_orphans == group_orphans }
  }

  claim every report.print(_, _) returned tally {
    io.printed() == report.lines_of(tally.findings)
      and result == if any each in tally.findings { each.kind != :in_transit } { 1 } else { 0 }
  }

  claim if read_snapshots returned _ and not report.print returned _ { result == 3 }
  claim if read_snapshots failed _ { result == 2 and io.printed() == [] }

  options = cli.read<Options>("rollcall", reject_repeats: true) catch e {
    if e.reason == :repeated { return report_error(2, "{e.name} is given more than once") }
    return cli.report(e)
  }

  snapshots = read_snapshots(options) catch e {
    return match e {
      BadInput(bad) => report_error(2, bad.message)
      io.Error(unreadable) => report_error(2, unreadable.unquoted())
    }
  }

  tally = print_report(snapshots, options.group_orphans) catch e {
    return report_error(3, "the report is incomplete: {e}")
  }

  if tally.needs_attention() { 1 } else { 0 }
}
