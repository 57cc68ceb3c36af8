// Proves that before release, a phone learns nothing about what's withheld. Nothing calls this
// code.
//
// Each function does the same thing in two worlds that differ only in what's withheld. The replies
// are the same, and the worlds still look alike afterward. phone.stet has to get its answers from
// the calls that are made here, so add a function for any new one. HAVE, DROP, ALLOWANCE and ZONE
// need none, since they aren't given the catalog, and MANIFEST is always refused before release.
import ./builds { Build, BuildName }
import ./catalog { Catalog }
import ./fleet { Delivery }
import ./holdings { PhoneId }
import ./pieces { Digest, FileSizes, Span }
import ./plans { PlanKind }
import ./refusal { Refusal }
import ./state { State }

spec fn look_alike(one: State, other: State) -> Bool {
  one.catalog.looks_like(other.catalog) and one.fleet.looks_like(other.fleet)
}

pub fn plans_tell_nothing(
  one: State,
  other: State,
  id: PhoneId,
  kind: PlanKind,
  now: Moment,
) -> ProofOnly<Bool> fails nothing {
  claim result

  (first, second) = (plans.make(one, id, kind, now), plans.make(other, id, kind, now))
  proof one.fleet.has_same_rows(other.fleet, id)
  prove if look_alike(one, other) { first.to_drop == second.to_drop }
  prove if look_alike(one, other) { first.to_withdraw == second.to_withdraw }
  proof_only(if look_alike(one, other) { first == second })
}

pub fn statuses_tell_nothing(one: State, other: State, id: PhoneId, now: Moment) -> ProofOnly<Bool>
    fails nothing {
  claim result

  (first, second) = (plans.status(one, id, now), plans.status(other, id, now))
  proof_only(if look_alike(one, other) { first == second })
}

pub fn reports_tell_nothing(one: State, other: State, id: PhoneId) -> ProofOnly<Bool>
    fails nothing {
  claim result

  first = one.fleet.report_on_phone(one.catalog, id)
  second = other.fleet.report_on_phone(other.catalog, id)
  proof one.fleet.has_same_rows(other.fleet, id)
  proof_only(if look_alike(one, other) { first == second })
}

type Reply = piece(Delivery) | refused(Refusal)

fn fetch(edit state: State, id: PhoneId, digest: Digest, span: Span?, now: Moment) -> Reply {
  delivery = state.fleet.start_delivery(state.catalog, id, digest, span, now) catch refusal {
    return :refused(refusal)
  }

  :piece(delivery)
}

pub fn fetching_tells_nothing(
  edit one: State,
  edit other: State,
  id: PhoneId,
  digest: Digest,
  span: Span?,
  now: Moment,
) -> ProofOnly<Bool> fails nothing {
  claim result

  first = fetch(edit one, id, digest, span, now)
  second = fetch(edit other, id, digest, span, now)
  spec were_alike = look_alike(old one, old other)
  prove if were_alike { first == second }

  proof_only(if were_alike { first == second and look_alike(one, other) })
}

// This is asked before a piece's file is opened, and again as it's being sent.
pub fn wanting_tells_nothing(one: State, other: State, digest: Digest) -> ProofOnly<Bool>
    fails nothing {
  claim result

  (first, second) = (one.catalog.size_if_wanted(digest), other.catalog.size_if_wanted(digest))
  proof_only(if look_alike(one, other) { first == second })
}

pub fn withdrawing_tells_nothing(
  edit one: State,
  edit other: State,
  id: PhoneId,
  digests: [Digest],
) -> ProofOnly<Bool> fails nothing {
  claim result

  one.fleet.withdraw(one.catalog, id, digests)
  other.fleet.withdraw(other.catalog, id, digests)
  proof_only(if look_alike(old one, old other) { look_alike(one, other) })
}

// Two new builds that have the same open files leave the worlds looking alike, whatever is withheld
// in each.
pub fn publishing_tells_nothing(
  edit one: Catalog,
  edit other: Catalog,
  name: BuildName,
  first: Build,
  second: Build,
  first_sizes: FileSizes,
  second_sizes: FileSizes,
) -> ProofOnly<Bool> fails nothing {
  proved require first.has_distinct_paths() and second.has_distinct_paths()
  proved require first.leaves_room_for_folders() and second.leaves_room_for_folders()

  claim result

  // The store undoes a change that fails.
  one.publish(name, first, first_sizes) catch _ { return proof_only(true) }
  other.publish(name, second, second_sizes) catch _ { return proof_only(true) }

  spec open = one.open_files(first)
  spec are_alike = (old one).looks_like(old other)
    and not (old one).has_build(name)
    and not (old other).has_build(name)
    and other.open_files(second) == open
    and every entry in open {
      one.uploaded_size(entry.digest) == other.uploaded_size(entry.digest)
    }

  prove if are_alike {
    every digest: Digest { one.open_size(digest) == other.open_size(digest) }
  }

  proof_only(if are_alike { one.looks_like(other) })
}
