// Finds what's left of each lost file, and puts the worst losses first.
import ./paths { Place }
import ./snapshots { Replica, Snapshots }

pub data Loss {
  replica: Replica,

  // The copies that the later catalog lists, and that a listing shows.
  surviving: Set<Place>,

  // Its other copies that aren't lost. Their site wasn't listed, or they came after the listing.
  unchecked: Set<Place>,

  // Such an address isn't counted as a copy, since it may be another way to name the lost one.
  has_uninterpreted_address: Bool,
}

pub spec fn Loss.is_total(self) -> Bool {
  @surviving.is_empty() and @unchecked.is_empty() and not @has_uninterpreted_address
}

pub fn worst_first(snapshots: Snapshots) -> List<Loss> {
  // Every lost copy is reported, and nothing else is.
  claim every loss in result { snapshots.is_lost(loss.replica) }
  claim every replica: Replica {
    if snapshots.is_lost(replica) {
      any loss in result { loss.replica == replica }
    }
  }

  claim every loss in result { counts_each_copy_once(loss, snapshots) }
  claim every loss in result { notes_uninterpreted(loss, snapshots) }
  claim is_worst_first(result)

  // Nobody is told to give up on a file that may still be somewhere, and one that's gone is said to
  // be.
  claim every loss in result { loss.is_total() == is_gone(loss.replica.name, snapshots) } by {
    total_means_gone(loss, snapshots)
  }

  ranked(assess_all(snapshots))
}

spec fn counts_each_copy_once(loss: Loss, snapshots: Snapshots) -> Bool {
  every place: Place {
    name = loss.replica.name
    is_cataloged = snapshots.after.lists(name, place)
    is_stored = snapshots.storage.files.has(place)
    is_lost = snapshots.is_lost(Replica { place, name })
    loss.surviving.has(place) == (is_cataloged and is_stored)
      and loss.unchecked.has(place) == (is_cataloged and not is_stored and not is_lost)
  }
}

// Every row that the later catalog has for this file led to a copy that's lost.
pub spec fn is_gone(name: Text, snapshots: Snapshots) -> Bool {
  (every place: Place {
    if snapshots.after.lists(name, place) { snapshots.is_lost(Replica { place, name }) }
  }) and every each in snapshots.after.uninterpreted { each.row.name != name }
}

proof fn total_means_gone(loss: Loss, snapshots: Snapshots) {
  require counts_each_copy_once(loss, snapshots), notes_uninterpreted(loss, snapshots)
  claim loss.is_total() == is_gone(loss.replica.name, snapshots)
}

spec fn notes_uninterpreted(loss: Loss, snapshots: Snapshots) -> Bool {
  loss.has_uninterpreted_address
    == any each in snapshots.after.uninterpreted { each.row.name == loss.replica.name }
}

// Files with no surviving copy come first, led by those with nothing else that could be one.
spec fn is_worst_first(losses: [Loss]) -> Bool {
  every later in 0..losses.size {
    every earlier in 0..later {
      losses[earlier].surviving.size <= losses[later].surviving.size
        and if losses[earlier].surviving.size == losses[later].surviving.size {
          losses[earlier].unchecked.size <= losses[later].unchecked.size
            and if losses[earlier].unchecked.size == losses[later].unchecked.size {
              losses[earlier].has_uninterpreted_address <= losses[later].has_uninterpreted_address
            }
        }
    }
  }
}

fn ranked(take losses: List<Loss>) -> List<Loss> {
  claim is_permutation(result, old losses)
  claim is_worst_first(result)

  losses.sort_by(loss => (loss.surviving.size, loss.unchecked.size, loss.has_uninterpreted_address))
  losses
}

// Returns the losses in order of name, which settles ties in the ranking.
fn assess_all(snapshots: Snapshots) -> List<Loss> {
  claim every loss in result { snapshots.is_lost(loss.replica) }
  claim every replica: Replica {
    if snapshots.is_lost(replica) {
      any loss in result { loss.replica == replica }
    }
  }

  claim every loss in result { counts_each_copy_once(loss, snapshots) }
  claim every loss in result { notes_uninterpreted(loss, snapshots) }

  lost = snapshots.lost().keys().sorted_by(replica => (replica.name[..], replica.place))
  places = snapshots.after.places_of(Set.of(lost.map(replica => replica.name)))
  unclear_names = Set.of(snapshots.after.uninterpreted.map(each => each.row.name))
  lost.map(replica => assess(replica, places[replica.name], unclear_names, snapshots))
}

fn assess(
  replica: Replica,
  places: Set<Place>,
  unclear_names: Set<Text>,
  snapshots: Snapshots,
) -> Loss {
  claim result.replica == replica
  claim result.has_uninterpreted_address == unclear_names.has(replica.name)
  claim if every place: Place {
    places.has(place) == snapshots.after.lists(replica.name, place)
  } {
    counts_each_copy_once(result, snapshots)
  }

  storage = snapshots.storage
  Loss {
    replica,
    surviving: places.filter(place => storage.files.has(place)),
    unchecked: places.filter(place => {
      is_expected =
        storage.listed_sites.has(place.site) and snapshots.before.lists(replica.name, place)
      not storage.files.has(place) and not is_expected
    }),
    has_uninterpreted_address: unclear_names.has(replica.name),
  }
}
