// The phones, and what each of them has of each piece.
part fleet/phones, fleet/downloads, fleet/inventory, fleet/accounting, fleet/rules, fleet/secrecy

import sha256
import server/store
import ./allowance { Allowance, NightlyBytes, UtcOffset }
import ./catalog { Catalog }
import ./holdings { Holding, PhoneId }
import ./ledger { Books, ByteCount, Kept, Ledger, Report }
import ./pieces { Digest, Part, PartSize, Piece, PieceSize, Span }
import ./refusal { Refusal }

data Phone { allowance: Allowance, ledger: Ledger = Ledger {} }

pub type Fleet {
  // Only a token's hash is saved, so that a copy of the data lets nobody act as a phone.
  ids_by_token: store.Table<[u8; 32], PhoneId, store.OnDisk> = store.Table(),
  phones: store.Table<PhoneId, Phone, store.OnDisk> = store.Table(),
  holdings: store.Table<(PhoneId, Digest), Holding, store.OnDisk> = store.Table(),

  // These sum up every phone's preloading, so that the studio's report needn't visit the phones.
  ledger: Ledger = Ledger {},
  kept_by_piece: store.Table<Digest, ByteCount, store.OnDisk> = store.Table(),
}

pub Fleet is store.Tables { may edit }

pub fn Fleet.new() -> Fleet { Fleet {} }
