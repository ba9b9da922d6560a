// Judges each cataloged copy, by comparing storage with the catalogs that were taken before and
// after it was listed.
import ./catalogs { Catalog }
import ./contents { Readings, Verdict }
import ./listings { Storage }
import ./paths { Place }

pub data Snapshots {
  before: Catalog,
  storage: Storage,
  after: Catalog,
  rule_folders: Set<Place>,  // The folders that each site's rules name.
}

// A logical file's copy at one place.
pub data Replica { place: Place, name: Text }
pub Replica is Ordered

pub fn Snapshots.is_cataloged(self, place: Place) -> Bool {
  claim result == any name: Text { @before.lists(name, place) or @after.lists(name, place) }

  @before.has_file_at(place) or @after.has_file_at(place)
}

// A stray is a stored file that neither catalog is known to list.
pub spec fn Snapshots.is_stray(self, place: Place) -> Bool {
  @storage.files.has(place) and not @before.names.has(place) and not @after.names.has(place)
}

// Returns the sites where an uninterpreted address of either catalog may have its file.
pub fn Snapshots.doubted_sites(self) -> Set<Text> {
  claim every site: Text {
    result.has(site) == (@before.doubted_sites.has(site) or @after.doubted_sites.has(site))
  }

  @before.doubted_sites.union(@after.doubted_sites)
}

pub spec fn Snapshots.is_lost(self, replica: Replica) -> Bool {
  @before.lists(replica.name, replica.place)
    and @after.lists(replica.name, replica.place)
    and @storage.listed_sites.has(replica.place.site)
    and not @storage.files.has(replica.place)
}

pub spec fn Snapshots.has_verdict(self, replica: Replica, verdict: Verdict) -> Bool {
  @readings(replica.name, replica.place) is some(readings) and readings.verdict() == verdict
}

pub spec fn Snapshots.is_lost_or_damaged(self, replica: Replica) -> Bool {
  @is_lost(replica) or @has_verdict(replica, :damaged)
}

pub fn Snapshots.lost(self) -> Set<Replica> {
  claim every replica: Replica { result.has(replica) == @is_lost(replica) }

  var lost = Set<Replica>()
  for place, names in @before.names {
    invariant every replica: Replica {
      lost.has(replica) == (@is_lost(replica) and not _rest.has(replica.place))
    }

    if not @storage.listed_sites.has(place.site) or @storage.files.has(place) { continue }
    spec earlier = lost
    for name, _ in names {
      invariant every replica: Replica {
        lost.has(replica)
          == (earlier.has(replica)
            or (replica.place == place
              and names.has(replica.name)
              and not _rest.has(replica.name)
              and @is_lost(replica)))
      }

      if @after.lists(name, place) { lost.add(Replica { place, name }) }
    }
  }

  lost
}

// Returns none unless both catalogs list this copy, and a listing shows it.
pub fn Snapshots.readings(self, name: Text, place: Place) -> Readings? {
  claim (result is not none)
    == (@before.lists(name, place) and @storage.files.has(place) and @after.lists(name, place))
  claim if result is some(readings) {
    readings.before == @before.names[place][name]
      and readings.stored == @storage.files[place]
      and readings.after == @after.names[place][name]
  }

  Readings {
    stored: try @storage.files.get(place),
    before: try @before.contents_of(name, place),
    after: try @after.contents_of(name, place),
  }
}

// Returns the copies that have this verdict, by site, path and name.
pub fn Snapshots.copies_that_are(self, verdict: Verdict) -> List<Replica> {
  proved require verdict != :consistent
  claim every replica: Replica { result.has(replica) == @has_verdict(replica, verdict) }

  // Nothing can disagree then, and looking up millions of copies takes seconds.
  if not @before.has_values() and not @after.has_values() { return [] }

  var replicas = List<Replica>()
  for place, names in @after.names {
    invariant every replica: Replica {
      replicas.has(replica) == (@has_verdict(replica, verdict) and not _rest.has(replica.place))
    }

    spec earlier = replicas
    for name, _ in names {
      invariant every replica: Replica {
        replicas.has(replica)
          == (earlier.has(replica)
            or (replica.place == place
              and not _rest.has(replica.name)
              and @has_verdict(replica, verdict)))
      }

      if @readings(name, place) is some(readings) and readings.verdict() == verdict {
        replicas.push(Replica { place, name })
      }
    }
  }

  replicas.sort()
  replicas
}

// Counts each site's copies that are in all three inputs, but have no value that's in all three.
// A site with none has no entry.
pub fn Snapshots.not_compared(self) -> Map<Text, Int> {
  var counts = Map<Text, Int>()
  for place, names in @after.names {
    for name, _ in names {
      if @readings(name, place) is some(readings) and not readings.can_be_compared() {
        counts.increment(place.site)
      }
    }
  }

  counts
}

// A copy that's in just one catalog was changing as storage was listed, so it may or may not show.
pub fn Snapshots.arriving(self) -> List<Replica> {
  claim every replica: Replica {
    result.has(replica) == is_only_in(replica, @after, @before, @storage.listed_sites)
  }

  only_in(@after, @before, @storage.listed_sites)
}

pub fn Snapshots.leaving(self) -> List<Replica> {
  claim every replica: Replica {
    result.has(replica) == is_only_in(replica, @before, @after, @storage.listed_sites)
  }

  only_in(@before, @after, @storage.listed_sites)
}

spec fn is_only_in(replica: Replica, catalog: Catalog, other: Catalog, sites: Set<Text>) -> Bool {
  sites.has(replica.place.site)
    and catalog.lists(replica.name, replica.place)
    and not other.lists(replica.name, replica.place)
}

fn only_in(catalog: Catalog, other: Catalog, sites: Set<Text>) -> List<Replica> {
  claim every replica: Replica {
    result.has(replica) == is_only_in(replica, catalog, other, sites)
  }

  var replicas = List<Replica>()
  for place, names in catalog.names {
    invariant every replica: Replica {
      replicas.has(replica)
        == (is_only_in(replica, catalog, other, sites) and not _rest.has(replica.place))
    }

    if not sites.has(place.site) { continue }
    spec earlier = replicas
    for name, _ in names {
      invariant every replica: Replica {
        replicas.has(replica)
          == (earlier.has(replica)
            or (replica.place == place
              and names.has(replica.name)
              and not _rest.has(replica.name)
              and not other.lists(replica.name, place)))
      }

      if not other.lists(name, place) { replicas.push(Replica { place, name }) }
    }
  }

  replicas.sort()
  replicas
}
