// Compares storage with the catalogs that were taken before and after it was listed.
import ./catalogs { Catalog, Row }
import ./contents { Readings, Verdict }
import ./listings { Storage }
import ./paths { FileName, Place }
import ./sites { Sites }
import ./urls { Parts }

pub data Snapshots {
  before: Catalog,
  storage: Storage,
  after: Catalog,
  rule_folders: Set<Place>,  // The folders that each site's rules name.
}

// A logical file's copy at one place.
pub data Replica { place: Place, name: Text }
pub Replica is Ordered

// A stored file that would be an orphan, with the first reason that there is to keep it.
pub data Unmatched { place: Place, reason: Reason }

pub table Reason | message: Str {
  doubted_site   | "an uninterpreted address may name it"
  in_dataset     | "a catalog lists a folder above it"
  lost_name      | "a lost copy has the same file name"
}

pub spec fn Snapshots.is_lost(self, replica: Replica) -> Bool {
  @before.lists(replica.name, replica.place)
    and @after.lists(replica.name, replica.place)
    and @storage.listed_sites.has(replica.place.site)
    and not @storage.files.has(replica.place)
}

pub spec fn Snapshots.has_verdict(self, replica: Replica, verdict: Verdict) -> Bool {
  @readings(replica.name, replica.place) is some(readings) and readings.verdict() == verdict
}

pub spec fn Snapshots.is_lost_or_damaged(self, replica: Replica) -> Bool {
  @is_lost(replica) or @has_verdict(replica, :damaged)
}

pub spec fn Snapshots.is_orphan(self, place: Place) -> Bool {
  @storage.files.has(place)
    and (every name: Text {
      not @before.lists(name, place) and not @after.lists(name, place)
    })
    and not @before.doubted_sites.has(place.site)
    and not @after.doubted_sites.has(place.site)
    and not @has_cataloged_above(place)
    and not @is_lost_name(place.file_name())
}

pub spec fn Snapshots.is_lost_name(self, file_name: FileName) -> Bool {
  any replica: Replica { @is_lost(replica) and replica.place.file_name() == file_name }
}

pub spec fn Snapshots.has_cataloged_above(self, place: Place) -> Bool {
  any folder: Place {
    (@before.names.has(folder) or @after.names.has(folder)) and place.is_below(folder)
  }
}

pub fn Snapshots.lost(self) -> Set<Replica> {
  claim every replica: Replica { result.has(replica) == @is_lost(replica) }

  var lost = Set<Replica>()
  for place, names in @before.names {
    invariant every replica: Replica {
      lost.has(replica) == (@is_lost(replica) and not _rest.has(replica.place))
    }

    if not @storage.listed_sites.has(place.site) or @storage.files.has(place) { continue }
    spec earlier = lost
    for name, _ in names {
      invariant every replica: Replica {
        lost.has(replica)
          == (earlier.has(replica)
            or (replica.place == place
              and names.has(replica.name)
              and not _rest.has(replica.name)
              and @is_lost(replica)))
      }

      if @after.lists(name, place) { lost.add(Replica { place, name }) }
    }
  }

  lost
}

// A lost copy may only have been moved, and then a stray that has its file name is all that's left.
pub fn Snapshots.lost_names(self) -> Set<FileName> {
  claim every file_name: FileName { result.has(file_name) == @is_lost_name(file_name) }

  // Going by `lost` would take seconds longer when most files are lost.
  var found = Set<FileName>()
  for place, names in @before.names {
    invariant every file_name in found { @is_lost_name(file_name) }
    invariant every replica: Replica {
      if @is_lost(replica) {
        _rest.has(replica.place) or found.has(replica.place.file_name())
      }
    }

    if not @storage.listed_sites.has(place.site) or @storage.files.has(place) { continue }
    if names.any((name, _) => @after.lists(name, place)) { found.add(place.file_name()) }
  }

  found
}

// Returns none unless both catalogs list this copy, and a listing shows it.
pub fn Snapshots.readings(self, name: Text, place: Place) -> Readings? {
  claim (result is not none)
    == (@before.lists(name, place) and @storage.files.has(place) and @after.lists(name, place))
  claim if result is some(readings) {
    readings.before == @before.names[place][name]
      and readings.stored == @storage.files[place]
      and readings.after == @after.names[place][name]
  }

  Readings {
    stored: try @storage.files.get(place),
    before: try @before.contents_of(name, place),
    after: try @after.contents_of(name, place),
  }
}

// Returns the copies that have this verdict, by site, path and name.
pub fn Snapshots.copies_that_are(self, verdict: Verdict) -> List<Replica> {
  proved require verdict != :consistent
  claim every replica: Replica { result.has(replica) == @has_verdict(replica, verdict) }

  // Nothing can disagree then, and looking up millions of copies takes seconds.
  if not @before.has_values() and not @after.has_values() { return [] }

  var replicas = List<Replica>()
  for place, names in @after.names {
    invariant every replica: Replica {
      replicas.has(replica) == (@has_verdict(replica, verdict) and not _rest.has(replica.place))
    }

    spec earlier = replicas
    for name, _ in names {
      invariant every replica: Replica {
        replicas.has(replica)
          == (earlier.has(replica)
            or (replica.place == place
              and not _rest.has(replica.name)
              and @has_verdict(replica, verdict)))
      }

      if @readings(name, place) is some(readings) and readings.verdict() == verdict {
        replicas.push(Replica { place, name })
      }
    }
  }

  replicas.sort()
  replicas
}

// Counts each site's copies that are in all three inputs, but have no value that's in all three.
// A site with none has no entry.
pub fn Snapshots.not_compared(self) -> Map<Text, Int> {
  var counts = Map<Text, Int>()
  for place, names in @after.names {
    for name, _ in names {
      if @readings(name, place) is some(readings) and not readings.can_be_compared() {
        counts.increment(place.site)
      }
    }
  }

  counts
}

// Returns the stored files that neither catalog is known to list.
fn Snapshots.strays(self) -> List<Place> {
  claim every place: Place {
    result.count_of(place) == if @is_stray(place) { 1 } else { 0 }
  }

  @storage.files.filter_map((place, _) => if @is_cataloged(place) {
    none
  } else {
    some(copy place)
  })
}

pub fn Snapshots.is_cataloged(self, place: Place) -> Bool {
  claim result == any name: Text { @before.lists(name, place) or @after.lists(name, place) }

  @before.has_file_at(place) or @after.has_file_at(place)
}

// A stray is a stored file that neither catalog is known to list.
pub spec fn Snapshots.is_stray(self, place: Place) -> Bool {
  @storage.files.has(place) and not @before.names.has(place) and not @after.names.has(place)
}

pub fn Snapshots.is_doubted(self, site: Text) -> Bool {
  // The claims on `orphans` and `unmatched` rest on this one.
  claim result == (@before.doubted_sites.has(site) or @after.doubted_sites.has(site))

  @before.doubted_sites.has(site) or @after.doubted_sites.has(site)
}

// A dataset may be registered as one folder, which then stands for all the files below it.
fn Snapshots.in_datasets(self, files: [Place]) -> Set<Place> {
  claim every file: Place {
    result.has(file) == (files.has(file) and @has_cataloged_above(file))
  }

  var found = Set<Place>(), known = Map<Place, Bool>()
  for file in files {
    if @is_in_dataset(file, edit known) { found.add(file) }
  }

  found
}

// `known` has the answer for each folder that's been passed, so files that share a deep folder
// don't each walk to the top.
fn Snapshots.is_in_dataset(self, file: Place, edit known: Map<Place, Bool>) -> Bool {
  proved require @are_settled(known)
  claim result == @has_cataloged_above(file)
  claim @are_settled(known)

  var folder = copy file, passed = List<Place>(), answer = false
  while folder.path.parent() is some(parent) {
    decreases Text(folder.path).size
    invariant @has_cataloged_above(folder) == @has_cataloged_above(file)
    invariant every each in passed { @has_cataloged_above(each) == @has_cataloged_above(file) }

    folder.path = parent
    answer = @is_cataloged(folder) or known.get(folder) == some(true)
    if answer or known.has(folder) { break }
    passed.push(folder)
  }

  for each in take passed { known[each] = answer }
  answer
}

spec fn Snapshots.are_settled(self, known: Map<Place, Bool>) -> Bool {
  every folder, answer in known { answer == @has_cataloged_above(folder) }
}

// Returns the files whose deletion is suggested.
pub fn Snapshots.orphans(self) -> List<Place> {
  claim every place: Place { result.has(place) == @is_orphan(place) }
  claim paths.are_ascending(result)

  // Deleting an orphan never takes a copy, or a part of one, from any file or dataset, even one
  // that's only just arrived.
  claim every place in result {
    every name: Text, listed: Place {
      if @before.lists(name, listed) or @after.lists(name, listed) {
        place != listed and not place.is_below(listed)
      }
    }
  }

  // Nor is a damaged copy suggested, since it may be all that's left.
  claim every replica: Replica {
    if @has_verdict(replica, :damaged) { not result.has(replica.place) }
  }

  // A site with an uninterpreted address gets no deletion suggestions.
  claim every place in result {
    (every each in @before.uninterpreted { each.row.site != place.site })
      and (every each in @after.uninterpreted { each.row.site != place.site })
  }

  strays = @strays()
  kept = @in_datasets(strays)
  lost_names = @lost_names()
  strays
    .filter(
      place => first_reason(
        @is_doubted(place.site),
        kept.has(place),
        lost_names.has(place.file_name()),
      ) is none
    )
    .sorted()
}

// Nothing at or below the path that a row of either catalog leads to is suggested for deletion. If
// the row leads nowhere, nor is anything at its site, or at a site whose host is in its address.
pub proof fn Snapshots.spares(self, row: Row, split: Parts?, sites: Sites, place: Place) {
  require @before.reflects(row, split, sites) or @after.reflects(row, split, sites)
  require @is_orphan(place)
  claim if sites.resolve(row.site, row.address, split) returns path {
    place.site != row.site or (place.path != path and not place.path.is_below(path))
  } else {
    place.site != row.site and not sites.has_host_in(place.site, row.address, split)
  }

  if sites.resolve(row.site, row.address, split) returns path {
    listed = Place { site: row.site, path }
    prove @before.lists(row.name, listed) or @after.lists(row.name, listed)
    prove not place.is_below(listed)
  }
}

pub fn Snapshots.unmatched(self) -> List<Unmatched> {
  claim every file: Unmatched {
    result.has(file) == (@is_stray(file.place) and @reason_to_keep(file.place) == some(file.reason))
  }

  strays = @strays()
  kept = @in_datasets(strays)
  lost_names = @lost_names()
  strays
    .filter_map(place => {
      reason = try first_reason(
        @is_doubted(place.site),
        kept.has(place),
        lost_names.has(place.file_name()),
      )
      Unmatched { place, reason }
    })
    .sorted_by(file => file.place)
}

spec fn Snapshots.reason_to_keep(self, place: Place) -> Reason? {
  first_reason(
    @is_doubted(place.site),
    @has_cataloged_above(place),
    @is_lost_name(place.file_name()),
  )
}

table first_reason(is_doubted: Bool, is_in_dataset: Bool, has_lost_name: Bool) -> Reason? {
  true | _    | _    => :doubted_site
  _    | true | _    => :in_dataset
  _    | _    | true => :lost_name
  _    | _    | _    => none
}

// A copy that's in just one catalog was changing as storage was listed, so it may or may not show.
pub fn Snapshots.arriving(self) -> List<Replica> {
  claim every replica: Replica {
    result.has(replica) == is_only_in(replica, @after, @before, @storage.listed_sites)
  }

  only_in(@after, @before, @storage.listed_sites)
}

pub fn Snapshots.leaving(self) -> List<Replica> {
  claim every replica: Replica {
    result.has(replica) == is_only_in(replica, @before, @after, @storage.listed_sites)
  }

  only_in(@before, @after, @storage.listed_sites)
}

spec fn is_only_in(replica: Replica, catalog: Catalog, other: Catalog, sites: Set<Text>) -> Bool {
  sites.has(replica.place.site)
    and catalog.lists(replica.name, replica.place)
    and not other.lists(replica.name, replica.place)
}

fn only_in(catalog: Catalog, other: Catalog, sites: Set<Text>) -> List<Replica> {
  claim every replica: Replica {
    result.has(replica) == is_only_in(replica, catalog, other, sites)
  }

  var replicas = List<Replica>()
  for place, names in catalog.names {
    invariant every replica: Replica {
      replicas.has(replica)
        == (is_only_in(replica, catalog, other, sites) and not _rest.has(replica.place))
    }

    if not sites.has(place.site) { continue }
    spec earlier = replicas
    for name, _ in names {
      invariant every replica: Replica {
        replicas.has(replica)
          == (earlier.has(replica)
            or (replica.place == place
              and names.has(replica.name)
              and not _rest.has(replica.name)
              and not other.lists(replica.name, place)))
      }

      if not other.lists(name, place) { replicas.push(Replica { place, name }) }
    }
  }

  replicas.sort()
  replicas
}
