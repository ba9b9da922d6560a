// Judges the stored files that neither catalog lists. Each is an orphan, unless there's a reason to
// keep it.
import ./catalogs { Row }
import ./paths { FileName, Place }
import ./sites { Sites }
import ./snapshots { Replica, Snapshots }
import ./urls { Parts }

// Both lists are in order of site and path.
pub data Strays { orphans: List<Place>, unmatched: List<Unmatched> }

// A stray that's kept, with the first reason that there is to keep it.
pub data Unmatched { place: Place, reason: Reason }

// A new reason needs a row here and a test in `Evidence.reason_to_keep`. The claims state the rule
// separately, in `is_orphan` and `first_reason`.
pub table Reason | message: Str {
  doubted_site   | "an uninterpreted address may name it"
  in_dataset     | "a catalog lists a folder above it"
  lost_name      | "a lost copy has the same file name"
}

pub fn judge(snapshots: Snapshots) -> Strays {
  claim result.are_those_of(snapshots)

  // Deleting an orphan never takes a copy, or a part of one, from any file or dataset, even one
  // that's only just arrived.
  claim every place in result.orphans {
    every name: Text, listed: Place {
      if snapshots.before.lists(name, listed) or snapshots.after.lists(name, listed) {
        place != listed and not place.is_below(listed)
      }
    }
  }

  // Nor is a damaged copy suggested, since it may be all that's left.
  claim every replica: Replica {
    if snapshots.has_verdict(replica, :damaged) { not result.orphans.has(replica.place) }
  }

  // A site with an uninterpreted address gets no deletion suggestions.
  claim every place in result.orphans {
    (every each in snapshots.before.uninterpreted { each.row.site != place.site })
      and (every each in snapshots.after.uninterpreted { each.row.site != place.site })
  }

  files = stray_files(snapshots)
  evidence = Evidence.about(files, snapshots)
  var judged = Strays { orphans: [], unmatched: [] }
  for at, place in files {
    invariant paths.are_ascending(judged.orphans)
    invariant every done: Place {
      judged.orphans.has(done) == (files[..at].has(done) and first_reason(done, snapshots) is none)
    }

    invariant every file: Unmatched {
      judged.unmatched.has(file)
        == (files[..at].has(file.place)
          and first_reason(file.place, snapshots) == some(file.reason))
    }

    match evidence.reason_to_keep(place) {
      some(reason) => judged.unmatched.push(Unmatched { place, reason })
      none => judged.orphans.push(place)
    }
  }

  prove every place: Place { judged.orphans.has(place) == is_orphan(place, snapshots) } by {
    orphan_is_a_stray(place, snapshots)
  }

  judged
}

// What the reasons rest on, gathered once for all the strays.
type Evidence { doubted_sites: Set<Text>, in_datasets: Set<Place>, lost_names: Set<FileName> }

fn Evidence.about(files: [Place], snapshots: Snapshots) -> Evidence {
  claim every file in files { result.reason_to_keep(file) == first_reason(file, snapshots) }

  Evidence {
    doubted_sites: snapshots.doubted_sites(),
    in_datasets: in_datasets(files, snapshots),
    lost_names: names_of_lost(snapshots),
  }
}

fn Evidence.reason_to_keep(self, stray: Place) -> Reason? {
  if @doubted_sites.has(stray.site) { return :doubted_site }
  if @in_datasets.has(stray) { return :in_dataset }
  if @lost_names.has(stray.file_name()) { return :lost_name }
  none
}

pub spec fn Strays.are_those_of(self, snapshots: Snapshots) -> Bool {
  (every place: Place { @orphans.has(place) == is_orphan(place, snapshots) })
    and paths.are_ascending(@orphans)
    and every file: Unmatched {
      @unmatched.has(file)
        == (snapshots.is_stray(file.place)
          and first_reason(file.place, snapshots) == some(file.reason))
    }
}

pub spec fn is_orphan(place: Place, snapshots: Snapshots) -> Bool {
  snapshots.storage.files.has(place)
    and (every name: Text {
      not snapshots.before.lists(name, place) and not snapshots.after.lists(name, place)
    })
    and not snapshots.before.doubted_sites.has(place.site)
    and not snapshots.after.doubted_sites.has(place.site)
    and not has_cataloged_above(place, snapshots)
    and not is_lost_name(place.file_name(), snapshots)
}

spec fn first_reason(place: Place, snapshots: Snapshots) -> Reason? {
  if snapshots.before.doubted_sites.has(place.site)
      or snapshots.after.doubted_sites.has(place.site) {
    :doubted_site
  } else if has_cataloged_above(place, snapshots) {
    :in_dataset
  } else if is_lost_name(place.file_name(), snapshots) {
    :lost_name
  } else {
    none
  }
}

spec fn is_lost_name(file_name: FileName, snapshots: Snapshots) -> Bool {
  any replica: Replica {
    snapshots.is_lost(replica) and replica.place.file_name() == file_name
  }
}

pub spec fn has_cataloged_above(place: Place, snapshots: Snapshots) -> Bool {
  any folder: Place {
    (snapshots.before.names.has(folder) or snapshots.after.names.has(folder))
      and place.is_below(folder)
  }
}

// The two statements of the rule agree, so a reason can't be added to just one of them.
pub proof fn orphan_is_a_stray(place: Place, snapshots: Snapshots) {
  claim is_orphan(place, snapshots)
    == (snapshots.is_stray(place) and first_reason(place, snapshots) is none)

  prove snapshots.before.has_file_at(place) == snapshots.before.names.has(place)
  prove snapshots.after.has_file_at(place) == snapshots.after.names.has(place)
}

pub proof fn Strays.keep_all_but_orphans(self, place: Place, snapshots: Snapshots) {
  require @are_those_of(snapshots)
  claim (any file in @unmatched { file.place == place })
    == (snapshots.is_stray(place) and not is_orphan(place, snapshots))

  if snapshots.is_stray(place) and first_reason(place, snapshots) is some(reason) {
    prove @unmatched.has(Unmatched { place, reason })
  }
}

// Nothing at or below the path that a row of either catalog leads to is suggested for deletion. If
// the row leads nowhere, nor is anything at its site, or at a site whose host is in its address.
pub proof fn spares(row: Row, split: Parts?, sites: Sites, place: Place, snapshots: Snapshots) {
  require snapshots.before.reflects(row, split, sites)
    or snapshots.after.reflects(row, split, sites)
  require is_orphan(place, snapshots)
  claim if sites.resolve(row.site, row.address, split) returns path {
    place.site != row.site or (place.path != path and not place.path.is_below(path))
  } else {
    place.site != row.site and not sites.hosts.has_host_in(place.site, row.address, split)
  }

  if sites.resolve(row.site, row.address, split) returns path {
    listed = Place { site: row.site, path }
    prove snapshots.before.lists(row.name, listed) or snapshots.after.lists(row.name, listed)
    prove not place.is_below(listed)
  }
}

fn stray_files(snapshots: Snapshots) -> List<Place> {
  claim every place: Place { result.has(place) == snapshots.is_stray(place) }
  claim paths.are_ascending(result)

  var files = snapshots.storage.files.filter_map((place, _) => {
    if snapshots.is_cataloged(place) { none } else { some(copy place) }
  })

  prove every place: Place {
    files.count_of(place) == if snapshots.is_stray(place) { 1 } else { 0 }
  }

  files.sort()
  files
}

// A dataset may be registered as one folder, which then stands for all the files below it.
fn in_datasets(files: [Place], snapshots: Snapshots) -> Set<Place> {
  claim every file: Place {
    result.has(file) == (files.has(file) and has_cataloged_above(file, snapshots))
  }

  var found = Set<Place>(), known = Map<Place, Bool>()
  for file in files {
    if is_in_dataset(file, edit known, snapshots) { found.add(file) }
  }

  found
}

// `known` has the answer for each folder that's been passed, so files that share a deep folder
// don't each walk to the top.
fn is_in_dataset(file: Place, edit known: Map<Place, Bool>, snapshots: Snapshots) -> Bool {
  proved require are_settled(known, snapshots)
  claim result == has_cataloged_above(file, snapshots)
  claim are_settled(known, snapshots)

  var folder = copy file, passed = List<Place>(), answer = false
  while folder.path.parent() is some(parent) {
    decreases Text(folder.path).size
    invariant has_cataloged_above(folder, snapshots) == has_cataloged_above(file, snapshots)
    invariant every each in passed {
      has_cataloged_above(each, snapshots) == has_cataloged_above(file, snapshots)
    }

    folder.path = parent
    answer = snapshots.is_cataloged(folder) or known.get(folder) == some(true)
    if answer or known.has(folder) { break }
    passed.push(folder)
  }

  for each in take passed { known[each] = answer }
  answer
}

spec fn are_settled(known: Map<Place, Bool>, snapshots: Snapshots) -> Bool {
  every folder, answer in known { answer == has_cataloged_above(folder, snapshots) }
}

// A lost copy may only have been moved, and then a stray that has its file name is all that's left.
fn names_of_lost(snapshots: Snapshots) -> Set<FileName> {
  claim every file_name: FileName { result.has(file_name) == is_lost_name(file_name, snapshots) }

  // Going by `lost` would take seconds longer when most files are lost.
  var found = Set<FileName>()
  for place, names in snapshots.before.names {
    invariant every file_name in found { is_lost_name(file_name, snapshots) }
    invariant every replica: Replica {
      if snapshots.is_lost(replica) {
        _rest.has(replica.place) or found.has(replica.place.file_name())
      }
    }

    if not snapshots.storage.listed_sites.has(place.site) or snapshots.storage.files.has(place) {
      continue
    }

    if names.any((name, _) => snapshots.after.lists(name, place)) { found.add(place.file_name()) }
  }

  found
}
