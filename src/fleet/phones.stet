// Enrolls phones, and has each one's allowance and zone.
part of fleet

pub fn Fleet.enroll(edit self, token: Str, allowance: Allowance) -> PhoneId {
  id = PhoneId(@phones.size() + 1)
  @ids_by_token.insert(sha256.sha256(token), id)
  @phones.insert(id, Phone { allowance })
  id
}

pub fn Fleet.find(self, token: Str) -> PhoneId? { @ids_by_token.get(sha256.sha256(token)) }

fn Fleet.phone(self, id: PhoneId) -> Phone {
  @phones.get(id) else panic("ids come from enrolling, and no phone is ever removed")
}

pub spec fn Fleet.allowance_of(self, id: PhoneId) -> Allowance? { @phones.row(id)?.allowance }

pub fn Fleet.allowance(self, id: PhoneId) -> Allowance { @phone(id).allowance }

pub fn Fleet.set_allowance(edit self, id: PhoneId, per_night: NightlyBytes) {
  var phone = @phone(id)
  phone.allowance.set(per_night)
  @phones.put(id, phone)
}

pub fn Fleet.set_zone(edit self, id: PhoneId, utc_offset: UtcOffset, now: Moment) {
  claim @allowance_of(id)?.utc_offset == utc_offset
  claim @allowance_of(id)?.per_night == (old self).allowance_of(id)?.per_night
  claim if (old self).allowance_of(id)?.utc_offset == utc_offset { identical(self, old self) }

  // No token, holding or total changes, and nor does any other phone.
  claim identical(self, Fleet { ..old self, phones: @phones })
  claim @phones.differs_only_at(old @phones, id)
  claim @phones.row(id)?.ledger == (old @phones).row(id)?.ledger

  before = @phone(id)
  var phone = before
  phone.allowance.set_zone(utc_offset, now)

  // An app sends its zone each time that it signs in, and then there's usually nothing to save.
  if phone != before { @phones.put(id, phone) }
}

spec fn Fleet.has_same_allowances(self, before: Fleet) -> Bool {
  every id: PhoneId { @allowance_of(id) == before.allowance_of(id) }
}
