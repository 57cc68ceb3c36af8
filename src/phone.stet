// Answers a phone's requests.
import codec
import io
import server/listener
import server/rate
import server/rules
import server/saved_state
import server/slots
import server/store
import ./allowance { Allowance, NightlyBytes, UtcOffset }
import ./fleet { Delivery }
import ./holdings { PhoneId }
import ./piece_files { OpenPiece, PieceFiles }
import ./pieces { Part }
import ./plans { Plan, PlanKind }
import ./protocol { PhoneRequest }
import ./refusal { Refusal }
import ./state { State, database }

// This is generous because a mobile carrier puts many phones behind one address.
const enrollments = rate.Rate { name: "enrollments", n: 600, per: 1m }

// Other writers wait for a change, so a long list is withdrawn in several.
const withdrawals_per_change = 2_000

// The server has one core, so more would only help while they wait for the disk.
const replies_at_once = 8

// By then, a phone has probably given up.
const max_wait = 60s

pub fn enroll(
  edit connection: listener.Connection,
  per_night: NightlyBytes,
  utc_offset: UtcOffset,
) -> PhoneId {
  // A phone at a public address is only saved once the limit has counted it and let it through.
  claim before saved_state.Database.change(_, _, _) {
    (any Net.peer_key(_) returned peer { peer?.is_public != true })
      or any rate.spend(limit, _, count) returned is_allowed {
        limit.n == 600 and limit.per == 1m and count == 1 and is_allowed
      }
  }

  // A private address is probably a proxy, which speaks for every phone.
  is_public = Net.peer_key(connection.socket)?.is_public == true
  if is_public and not rate.spend(enrollments, "{connection.source()}", 1) { fail Refusal.busy }

  token = codec.hex(Random.bytes(16))
  id = database.change(
    rules.no_caller(),
    (state, tx) => state.fleet.enroll(token, Allowance(per_night, utc_offset, tx.now)),
  )
  connection.send("OK {token}\n")
  id
}

pub fn sign_in(edit connection: listener.Connection, token: Str) -> PhoneId {
  id = store.read_state(database.state(), state => state.fleet.find(token)) else fail Refusal.denied
  connection.send("OK\n")
  id
}

pub fn answer(
  edit connection: listener.Connection,
  files: PieceFiles,
  id: PhoneId,
  request: PhoneRequest,
) {
  // A request gets at most one piece, and only once its delivery has been saved.
  claim OpenPiece.send.calls.size <= 1
  claim before OpenPiece.send(_, _, delivery) {
    any saved_state.Database<State>.change<Delivery>(_, _) returned saved { saved == delivery }
  }

  // Nothing is charged, or recorded as sent, until there's a file to send.
  claim before saved_state.Database<State>.change<Delivery>(_, _) { io.open returned _ }

  // A phone that asks for its status is only told that it's ready once it has been found to be.
  claim before listener.Connection.send(_, reply) {
    if request is :status and reply == "OK ready\n" { plans.status(_, id, _) returned :ready }
  }

  match request {
    :set_allowance(per_night) => {
      database.change(rules.no_caller(), (state, _) => state.fleet.set_allowance(id, per_night))
      connection.send("OK\n")
    }
    :set_zone(utc_offset) => {
      database.change(
        rules.no_caller(),
        (state, tx) => state.fleet.set_zone(id, utc_offset, tx.now),
      )
      connection.send("OK\n")
    }
    :status => reply_in_turn(edit connection, id, () => describe_status(id))
    :report => reply_in_turn(edit connection, id, () => describe_report(id))
    :manifest => reply_in_turn(edit connection, id, () => list_manifest())
    :plan(kind) => reply_in_turn(edit connection, id, () => withdraw_and_plan(id, kind))
    :fetch(digest, span) => {
      // Only a wanted piece's file is looked for, or a failure would show which others exist.
      size = database.state().catalog.size_if_wanted(digest) else fail Refusal.unavailable
      piece = files.open_piece(digest, size)
      delivery = database.change(
        rules.no_caller(),
        (state, tx) => state.fleet.start_delivery(state.catalog, id, digest, span, tx.now),
      )
      piece.send(edit connection, delivery)
    }
    :have(digest, count) => {
      database.change(rules.no_caller(), (state, _) => state.fleet.confirm(id, digest, count))
      connection.send("OK\n")
    }
    :drop(digest) => {
      database.change(rules.no_caller(), (state, _) => state.fleet.drop(id, digest))
      connection.send("OK\n")
    }
  }
}

// Only a few replies that go through the whole game are made at once. A phone has one place in the
// line however many connections it opens, and addresses take turns.
fn reply_in_turn<E>(edit connection: listener.Connection, id: PhoneId, make: fn() -> Text fails E) {
  reply = in_slot("phone {Int(id)}", 1, () => in_slot("replies", replies_at_once, () => {
    connection.reserve_memory(protocol.listing_memory)
    make()
  }))

  connection.send(reply)  // The turn is over by now, since the phone may be slow to read.
}

fn in_slot<E>(key: Str, slot_count: Int, make: fn() -> Text fails E) -> Text {
  // A request that gets no turn is refused. No reply is made up for it.
  claim if succeeds {
    any slots.run_when_free<Text>(_, _, _, _, _) returned reply { reply == result }
  }

  slots.run_when_free(key, () => slot_count, max_wait, () => make()) else fail Refusal.busy
}

fn describe_report(id: PhoneId) -> Text {
  report = store.read_state(database.state(), it => it.fleet.report_on_phone(it.catalog, id))
  protocol.report_line(report)
}

fn describe_status(id: PhoneId) -> Text {
  now = Clock.now()
  match store.read_state(database.state(), state => plans.status(state, id, now)) {
    :preloading(bytes_left) => "OK preloading {bytes_left}\n"
    :incomplete(pieces, bytes) => "OK incomplete {pieces} {bytes}\n"
    :ready => "OK ready\n"
  }
}

fn list_manifest() -> Text {
  build = store.read_state(database.state(), state => state.catalog.final_build())
  protocol.listing("OK", build.entries.map(entry => "{codec.hex(entry.digest)} {entry.path}"))
}

fn withdraw_and_plan(id: PhoneId, kind: PlanKind) -> Text {
  loop {
    now = Clock.now()
    plan = store.read_state(database.state(), state => plans.make(state, id, kind, now))
    if plan.to_withdraw.is_empty() { return list_plan(plan) }

    for digests in plan.to_withdraw.chunks(withdrawals_per_change) {
      database.change(
        rules.no_caller(),
        (state, _) => state.fleet.withdraw(state.catalog, id, digests),
      )
    }
  }
}

fn list_plan(plan: Plan) -> Text {
  drops = plan.to_drop.map(digest => "DROP {codec.hex(digest)}")
  fetches = plan.to_fetch.map(part => request_for(part))
  protocol.listing(if plan.is_released { "OK released" } else { "OK preloading" }, drops + fetches)
}

fn request_for(part: Part) -> Text {
  digest = codec.hex(part.piece.digest)
  if part == part.piece.whole() {
    "FETCH {digest} {part.length}"
  } else {
    "PART {digest} {part.offset} {part.length}"
  }
}
