// Finds what's left of each lost file, and puts the worst losses first.
import ./paths { Place }
import ./snapshots { Replica, Snapshots }

pub data Loss {
  replica: Replica,

  // The copies that the later catalog lists, and that a listing shows.
  surviving: Set<Place>,

  // Its other copies that aren't lost. Their site wasn't listed, or they came after the listing.
  unchecked: Set<Place>,

  // Such an address isn't counted as a copy, since it may be another way to name the lost one.
  has_uninterpreted_address: Bool,
}

pub fn worst_first(snapshots: Snapshots) -> List<Loss> {
  // Every lost copy is reported, and nothing else is.
  claim every loss in result { snapshots.is_lost(loss.replica) }
  claim every replica: Replica {
    if snapshots.is_lost(replica) {
      any loss in result { loss.replica == replica }
    }
  }

  claim every loss in result { counts_each_copy_once(loss, snapshots) }
  claim is_worst_first(result)

  ranked(assess_all(snapshots))
}

spec fn counts_each_copy_once(loss: Loss, snapshots: Snapshots) -> Bool {
  every place: Place {
    name = loss.replica.name
    is_cataloged = snapshots.after.lists(name, place)
    is_stored = snapshots.storage.files.has(place)
    is_lost = snapshots.is_lost(Replica { place, name })
    loss.surviving.has(place) == (is_cataloged and is_stored)
      and loss.unchecked.has(place) == (is_cataloged and not is_stored and not is_lost)
  }
}

// Files with no surviving copy come first, led by those with no unchecked copy either.
spec fn is_worst_first(losses: [Loss]) -> Bool {
  every later in 0..losses.size {
    every earlier in 0..later {
      losses[earlier].surviving.size <= losses[later].surviving.size
        and if losses[earlier].surviving.size == losses[later].surviving.size {
          losses[earlier].unchecked.size <= losses[later].unchecked.size
        }
    }
  }
}

fn ranked(take losses: List<Loss>) -> List<Loss> {
  claim is_permutation(result, old losses)
  claim is_worst_first(result)

  losses.sort_by(loss => (loss.surviving.size, loss.unchecked.size, loss.has_uninterpreted_address))
  losses
}

// Returns the losses in order of name, which settles ties in the ranking.
fn assess_all(snapshots: Snapshots) -> List<Loss> {
  claim every loss in result { snapshots.is_lost(loss.replica) }
  claim every replica: Replica {
    if snapshots.is_lost(replica) {
      any loss in result { loss.replica == replica }
    }
  }

  claim every loss in result { counts_each_copy_once(loss, snapshots) }

  lost = snapshots.lost().keys().sorted_by(replica => (replica.name[..], replica.place))
  places = snapshots.after.places_of(Set.of(lost.map(replica => replica.name)))
  unclear_names = Set.of(snapshots.after.uninterpreted.map(each => each.row.name))
  lost.map(replica => assess(replica, places[replica.name], unclear_names, snapshots))
}

fn assess(
  replica: Replica,
  places: Set<Place>,
  unclear_names: Set<Text>,
  snapshots: Snapshots,
) -> Loss {
  claim result.replica == replica
  claim if every place: Place {
    places.has(place) == snapshots.after.lists(replica.name, place)
  } {
    counts_each_copy_once(result, snapshots)
  }

  storage = snapshots.storage
  Loss {
    replica,
    surviving: places.filter(place => storage.files.has(place)),
    unchecked: places.filter(place => {
      is_expected =
        storage.listed_sites.has(place.site) and snapshots.before.lists(replica.name, place)
      not storage.files.has(place) and not is_expected
    }),
    has_uninterpreted_address: unclear_names.has(replica.name),
  }
}
