// The phones.
import sha256
import server/store
import ./allowance { Allowance, NightlyBytes }

pub type PhoneId = distinct Int

data Phone { allowance: Allowance }

pub type Fleet {
  // Only a token's hash is kept, so that a copy of the data lets nobody act as a phone.
  ids_by_token: store.Table<[u8; 32], PhoneId, store.OnDisk> = store.Table(),
  phones: store.Table<PhoneId, Phone, store.OnDisk> = store.Table(),
}

pub Fleet is store.Tables { may edit }

pub fn Fleet.new() -> Fleet { Fleet {} }

pub fn Fleet.enroll(edit self, token: Str, allowance: Allowance) -> PhoneId {
  id = PhoneId(@phones.size() + 1)
  @ids_by_token.insert(sha256.sha256(token), id)
  @phones.insert(id, Phone { allowance })
  id
}

pub fn Fleet.find(self, token: Str) -> PhoneId? { @ids_by_token.get(sha256.sha256(token)) }

fn Fleet.phone(self, id: PhoneId) -> Phone {
  @phones.get(id) else panic("ids come from enrolling, and no phone is ever removed")
}

pub fn Fleet.allowance(self, id: PhoneId) -> Allowance { @phone(id).allowance }

pub fn Fleet.set_allowance(edit self, id: PhoneId, per_night: NightlyBytes) {
  var phone = @phone(id)
  phone.allowance.set(per_night)
  @phones.put(id, phone)
}
