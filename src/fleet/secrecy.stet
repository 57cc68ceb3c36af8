// What the secrecy proof in privacy.stet needs to know about the fleet.
part of fleet

// Whether all that phones can learn of their own records is the same in both.
pub spec fn Fleet.looks_like(self, other: Fleet) -> Bool {
  (every id: PhoneId {
    @allowance_of(id) == other.allowance_of(id) and @confirmed_by(id) == other.confirmed_by(id)
  }) and every key: (PhoneId, Digest) { @holdings.row(key) == other.holdings.row(key) }
}

pub proof fn Fleet.has_same_rows(self, other: Fleet, id: PhoneId) {
  claim if @looks_like(other) { @rows_of(id) == other.rows_of(id) }

  if @looks_like(other) {
    same_members_sorted(@holdings.entries(), other.holdings.entries(), (a, b) => a.0 < b.0)
  }
}
