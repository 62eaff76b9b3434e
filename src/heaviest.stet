// Whether a material weighs the most among its rivals, as far as the known shares settle it.
import ./actual { Actual, fills_in_shares }
import ./blend { has_any, is_told, names_are_enough, says_enough, weight_as, written_weight }
import ./families { Families }
import ./names { Name }
import ./product { Materials, Number, Percent, sum_of, units }

part proofs/heaviest

// There's some of it, and no other kind of its own family has a greater share. The names that are
// in no family are each other's rivals.
pub spec fn is_heaviest(families: Families, actual: Actual, name: Name) -> Bool {
  has_any(families, actual, [name]) and every rival: Name {
    if families.family_of(rival) == families.family_of(name) {
      weight_as(families, actual, [rival]) <= weight_as(families, actual, [name])
    }
  }
}

// What's known of some materials. `floor` is in millionths, and has one for each unknown share.
data Tally { floor: Int = 0, unknown: Int = 0 }

fn Tally.add(edit self, share: Percent?) {
  if share is some(known) {
    @floor += known.units
  } else {
    @floor += 1
    @unknown += 1
  }
}

// What the whole product has over its floor is spread among the unknown shares, in any way.
fn Tally.spare(self) -> Int { Number(100).units - @floor }

fn Tally.least(self, whole: Tally) -> Int {
  if @unknown == whole.unknown { @floor + whole.spare() } else { @floor }
}

fn Tally.most(self, whole: Tally) -> Int {
  if @unknown > 0 { @floor + whole.spare() } else { @floor }
}

// Returns none unless it's sure to keep up with each rival, or some one rival is sure to beat it.
pub fn judge(families: Families, materials: Materials, name: Name) -> Bool? {
  claim every actual: Actual {
    if is_told(families, actual, materials, [name]) and result is some(verdict) {
      is_heaviest(families, actual, name) == verdict
    }
  }

  claim if result is none {
    any _, share in materials { share is none }
  }

  (whole, peers) = tally(families, materials, name)
  prove every actual: Actual {
    every peer: Name {
      if is_told(families, actual, materials, [name])
          and families.family_of(peer) == families.family_of(name) {
        (peers.get(peer) else Tally {}).allows(whole, weight_as(families, actual, [peer]))
          and has_any(families, actual, [peer]) == peers.has(peer)
      }
    }
  } by {
    rivals_are_told(families, materials, name, peer)
    tally_bounds(families, actual, materials, peer, peers.get(peer) else Tally {}, whole)
  }

  own = peers.get(name) else return false
  if peers.any((_, rival) => rival.least(whole) > own.most(whole)) { return false }
  if peers.all((peer, rival) => peer == name or rival.most(whole) <= own.least(whole)) {
    return true
  }

  none
}

// Returns the tally of the whole product, and of each of `name` and its rivals that it has any of.
fn tally(families: Families, materials: Materials, name: Name) -> (Tally, Map<Name, Tally>) {
  claim are_tallies(families, materials, [], name, result.0, result.1)

  var whole = Tally {}, peers = Map<Name, Tally>()
  for material, share in materials {
    invariant are_tallies(families, materials, _rest.entry_list(), name, whole, peers)

    whole.add(share)
    if families.peer_for(material, name) is some(peer) {
      peers.get_or_insert(peer, Tally {}).add(share)
    }
  }

  (whole, peers)
}
