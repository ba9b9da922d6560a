// Finds what's left of each lost or damaged file, and puts the worst losses first.
import ./contents { Readings, Value }
import ./paths { Place }
import ./snapshots { Replica, Snapshots }

pub data Loss {
  replica: Replica,

  // What shows that this copy is damaged. It's none if the copy is missing.
  damage: Readings?,

  // The copies that the later catalog lists, and that a listing shows and doesn't contradict.
  surviving: Set<Place>,

  // Its other copies that aren't lost or damaged. Their site wasn't listed, they came after the
  // listing, or they may have been rewritten since.
  unchecked: Set<Place>,

  // Such an address isn't counted as a copy, since it may be another way to name the lost one.
  has_uninterpreted_address: Bool,
}

pub spec fn Loss.is_total(self) -> Bool {
  @surviving.is_empty() and @unchecked.is_empty() and not @has_uninterpreted_address
}

pub fn worst_first(snapshots: Snapshots) -> List<Loss> {
  // Every lost or damaged copy is reported, and nothing else is.
  claim every loss in result { snapshots.is_lost_or_damaged(loss.replica) }
  claim every replica: Replica {
    if snapshots.is_lost_or_damaged(replica) {
      any loss in result { loss.replica == replica }
    }
  }

  claim every loss in result { counts_each_copy_once(loss, snapshots) }
  claim every loss in result { notes_uninterpreted(loss, snapshots) }
  claim every loss in result { notes_damage(loss, snapshots) }
  claim is_worst_first(result)

  // Nobody is sent to repair from a copy whose size or checksum isn't the later catalog's.
  claim every loss in result {
    every place in loss.surviving { matches_later_catalog(loss.replica.name, place, snapshots) }
  }

  // Nobody is told to give up on a file that may still be somewhere, and one that's gone is said to
  // be.
  claim every loss in result { loss.is_total() == is_gone(loss.replica.name, snapshots) } by {
    total_means_gone(loss, snapshots)
  }

  ranked(assess_all(snapshots))
}

spec fn counts_each_copy_once(loss: Loss, snapshots: Snapshots) -> Bool {
  every place: Place {
    name = loss.replica.name
    is_cataloged = snapshots.after.lists(name, place)
    is_seen = is_cataloged
      and snapshots.storage.files.has(place)
      and not snapshots.storage.files[place].contradicts(snapshots.after.names[place][name])
    is_bad = snapshots.is_lost_or_damaged(Replica { place, name })
    loss.surviving.has(place) == (is_seen and not is_bad)
      and loss.unchecked.has(place) == (is_cataloged and not is_seen and not is_bad)
  }
}

spec fn matches_later_catalog(name: Text, place: Place, snapshots: Snapshots) -> Bool {
  every found: Value, wanted: Value {
    if snapshots.storage.shows(place, found) and snapshots.after.states(name, place, wanted) {
      found == wanted or (found is :size(_)) != (wanted is :size(_))
    }
  }
}

// Every row that the later catalog has for this file led to a copy that's lost or damaged.
pub spec fn is_gone(name: Text, snapshots: Snapshots) -> Bool {
  (every place: Place {
    if snapshots.after.lists(name, place) { snapshots.is_lost_or_damaged(Replica { place, name }) }
  }) and every each in snapshots.after.uninterpreted { each.row.name != name }
}

proof fn total_means_gone(loss: Loss, snapshots: Snapshots) {
  require counts_each_copy_once(loss, snapshots), notes_uninterpreted(loss, snapshots)
  claim loss.is_total() == is_gone(loss.replica.name, snapshots)
}

spec fn notes_uninterpreted(loss: Loss, snapshots: Snapshots) -> Bool {
  loss.has_uninterpreted_address
    == any each in snapshots.after.uninterpreted { each.row.name == loss.replica.name }
}

spec fn notes_damage(loss: Loss, snapshots: Snapshots) -> Bool {
  loss.damage == snapshots.readings(loss.replica.name, loss.replica.place)
}

// Files with no surviving copy come first, led by those with nothing else that could be one.
spec fn is_worst_first(losses: [Loss]) -> Bool {
  every later in 0..losses.size {
    every earlier in 0..later {
      losses[earlier].surviving.size <= losses[later].surviving.size
        and if losses[earlier].surviving.size == losses[later].surviving.size {
          losses[earlier].unchecked.size <= losses[later].unchecked.size
            and if losses[earlier].unchecked.size == losses[later].unchecked.size {
              losses[earlier].has_uninterpreted_address <= losses[later].has_uninterpreted_address
            }
        }
    }
  }
}

fn ranked(take losses: List<Loss>) -> List<Loss> {
  claim is_permutation(result, old losses)
  claim is_worst_first(result)

  losses.sort_by(loss => (loss.surviving.size, loss.unchecked.size, loss.has_uninterpreted_address))
  losses
}

// Returns the losses in order of name, which settles ties in the ranking.
fn assess_all(snapshots: Snapshots) -> List<Loss> {
  claim every loss in result { snapshots.is_lost_or_damaged(loss.replica) }
  claim every replica: Replica {
    if snapshots.is_lost_or_damaged(replica) {
      any loss in result { loss.replica == replica }
    }
  }

  claim every loss in result { counts_each_copy_once(loss, snapshots) }
  claim every loss in result { notes_uninterpreted(loss, snapshots) }
  claim every loss in result { notes_damage(loss, snapshots) }

  var bad = snapshots.lost().keys() + snapshots.copies_that_are(:damaged)
  bad.sort_by(replica => (replica.name[..], replica.place))
  places = snapshots.after.places_of(Set.of(bad.map(replica => replica.name)))
  unclear_names = Set.of(snapshots.after.uninterpreted.map(each => each.row.name))
  bad.map(replica => assess(replica, places[replica.name], unclear_names, snapshots))
}

fn assess(
  replica: Replica,
  places: Set<Place>,
  unclear_names: Set<Text>,
  snapshots: Snapshots,
) -> Loss {
  claim result.replica == replica
  claim notes_damage(result, snapshots)
  claim result.has_uninterpreted_address == unclear_names.has(replica.name)
  claim if every place: Place {
    places.has(place) == snapshots.after.lists(replica.name, place)
  } {
    counts_each_copy_once(result, snapshots)
  }

  Loss {
    replica,
    damage: snapshots.readings(replica.name, replica.place),
    surviving: places.filter(place => state_of(replica.name, place, snapshots) == :surviving),
    unchecked: places.filter(place => state_of(replica.name, place, snapshots) == :unchecked),
    has_uninterpreted_address: unclear_names.has(replica.name),
  }
}

type State = surviving | unchecked | lost | damaged

// Judges a copy that the later catalog lists.
fn state_of(name: Text, place: Place, snapshots: Snapshots) -> State {
  storage = snapshots.storage
  stored = storage.files.get(place) else {
    is_expected = storage.listed_sites.has(place.site) and snapshots.before.lists(name, place)
    return if is_expected { :lost } else { :unchecked }
  }

  if snapshots.after.contents_of(name, place) is some(latest) and not stored.contradicts(latest) {
    :surviving
  } else if snapshots.readings(name, place) is some(readings) and readings.verdict() == :damaged {
    :damaged
  } else {
    :unchecked
  }
}
