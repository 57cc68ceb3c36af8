// Runs random launches against a plain model that's written from SPEC.md and NOTES.md.
import sha256
import server/saved_state
import ./allowance { Allowance }
import ./builds { Build, Entry }
import ./catalog { MissingPieces }
import ./pieces { Span }
import ./refusal { Refusal }

// With so few, random steps often name the same piece. A piece's number is also its size.
type Number = Int where 0 <= it <= 4
type Length = Int where 1 <= it <= 5
type Who = Int where 0 <= it <= 1
type Hours = Int where 0 <= it <= 30
type Zone = Int where -12 <= it <= 14  // In hours east of UTC.
data File { piece: Number, is_marked: Bool }

type Step =
  | publish(first: Number, second: Number?, third: File?)
  | release(builds_back: Number)
  | next_night
  | fetch(Who, Number)
  | confirm(Who, Number)
  | lose(Who, Number)
  | ask_for_plan(Who)
  | follow_plan(Who)

type PartStep =
  | part(who: Who, piece: Number, offset: Number?, length: Length)  // No offset means the count.
  | confirm_first(Who, Number, Length)
  | follow_parts(who: Who, breaks_off: Bool)

// Hours pass, and then a phone sends its zone.
data Trip { hours: Hours, who: Who, zone: Zone }

const per_night = 5
const paths = ["art/a", "art/b", "code/c"]

// When a byte was downloaded.
type Origin = preload | release

// What a phone has of one piece, byte by byte.
data OwnCopy {
  stored: List<Origin> = [],
  unconfirmed: List<Origin>? = none,  // The rest of the last download, if there has been one.
  is_held: Bool = false,
}

data ModelPhone {
  copies: List<OwnCopy> = List.filled(5, OwnCopy {}),
  sent_tonight: Int = 0,
  confirmed: Int = 0,
  zone: Zone = 0,
  night_began: Int = -12,  // These two are in hours since the launch began, at midnight.
  last_download: Int = 0,
}

// A night ends at a noon that's at least 24 hours after it began, and later than its last download.
fn ModelPhone.begin_nights_until(edit self, now: Int) {
  for hour in @night_began..=now {
    is_noon = (hour + @zone).floor_mod(24) == 12
    if is_noon and hour >= @night_began + 24 and hour > @last_download {
      @night_began = hour
      @sent_tonight = 0
    }
  }
}

data Launch {
  state: State = State {},
  now: Moment = Moment.epoch(),
  builds: List<List<Number>> = [],
  target: List<Number> = [],
  is_released: Bool = false,
  secret_paths: List<Text> = [],
  secrets: List<Number> = [],
  phones: List<ModelPhone> = [ModelPhone {}, ModelPhone {}],
}

fn digest_of(piece: Number) -> Digest { sha256.sha256("x".repeat(piece)) }

const file_sizes = Map.of_pairs(List.filled_by(5, piece => (digest_of(piece), piece)))

fn id_of(who: Who) -> PhoneId { PhoneId(who + 1) }

fn Launch.new() -> Launch {
  var launch = Launch {}
  for piece in 0..=4 { launch.state.catalog.record_upload(digest_of(piece), piece) }
  for token in ["ann", "bo"] {
    _ = launch.state.fleet.enroll(token, Allowance(per_night, 0, launch.now))
  }

  launch
}

// Makes a change as the store would, and returns whether it was accepted.
fn Launch.change(edit self, make_edit: fn(edit State) fails Refusal | MissingPieces) -> Bool {
  var after = copy @state, tx = saved_state.fake_tx("", @now)
  make_edit(edit after) catch e {
    if e is MissingPieces(_) { panic("every piece was uploaded") }
    return false
  }

  saved_state.run_rules(@state, after, edit tx)
  expect tx.broken_rule is none
  @state = after
  true
}

fn Launch.hour(self) -> Int { @now.seconds() / 3_600 }

fn Launch.pass(edit self, hours: Int) {
  @now = @now + 1h * hours
  hour = @hour()
  for edit phone in @phones { phone.begin_nights_until(hour) }
}

fn Launch.is_wanted(self, piece: Number) -> Bool {
  @target.has(piece) and (@is_released or not @secrets.has(piece))
}

fn Launch.has_stored(self, who: Who, piece: Number) -> Bool { @phones[who].copies[piece].is_held }

fn Launch.count(self, who: Who, piece: Number) -> Number { @phones[who].copies[piece].stored.size }

fn Launch.lacks(self, who: Who, piece: Number) -> Bool {
  @is_wanted(piece) and not @has_stored(who, piece)
}

fn Launch.fits(self, who: Who, bytes: Int) -> Bool {
  @is_released or @phones[who].sent_tonight + bytes <= per_night
}

fn Launch.may_fetch(self, who: Who, piece: Number) -> Bool {
  @lacks(who, piece) and @fits(who, piece)
}

fn Launch.publish(edit self, first: Number, second: Number?, third: File?) {
  var entries = List<Entry>(), contents = List<Number>()
  for at, slot in [some(first), second, third?.piece] {
    piece = slot else continue
    is_withheld = at == 2 and third?.is_marked == true
    entries.push(Entry { path: paths[at], digest: digest_of(piece), is_withheld })
    contents.push(piece)
  }

  name = "rc{@builds.size}"
  was_published = @change(state => state.catalog.publish(name, Build { entries }, file_sizes))

  expect was_published == not @is_released
  if @is_released { return }

  @builds.push(contents)
  @target = contents

  // A file is secret if it's marked, or shares its path or its bytes with one that's secret. But
  // empty bytes pass no mark to a path.
  for _ in entries {
    for at, entry in entries {
      shares_secret = contents[at] > 0 and @secrets.has(contents[at])
      if entry.is_withheld or @secret_paths.has(entry.path) or shares_secret {
        @secret_paths.push_unique(entry.path)
        @secrets.push_unique(contents[at])
      }
    }
  }
}

fn Launch.release(edit self, builds_back: Number) {
  number = @builds.size - 1 - builds_back
  _ = @change(state => state.catalog.release("rc{number}", file_sizes))
  if @is_released or number < 0 { return }
  @is_released = true
  @target = @builds[number]
}

fn Launch.fetch(edit self, who: Who, piece: Number) {
  was_sent = @start_delivery(who, piece, none)
  expect was_sent == @may_fetch(who, piece)
  if not was_sent { return }

  @delete(who, piece)
  @receive(who, piece, piece)
}

fn Launch.part(edit self, who: Who, piece: Number, offset: Number, length: Length) {
  was_sent = @start_delivery(who, piece, Span { offset, length })
  is_in_range = offset == @count(who, piece) and offset + length <= piece
  expect was_sent == (@lacks(who, piece) and is_in_range and @fits(who, length))
  if was_sent { @receive(who, piece, length) }
}

fn Launch.start_delivery(edit self, who: Who, piece: Number, span: Span?) -> Bool {
  now = @now
  @change(state => {
    _ = state.fleet.start_delivery(state.catalog, id_of(who), digest_of(piece), span, now)
  })
}

fn Launch.receive(edit self, who: Who, piece: Number, length: Int) {
  @phones[who].sent_tonight += length
  @phones[who].last_download = @hour()
  origin: Origin = if @is_released { :release } else { :preload }
  @phones[who].copies[piece].unconfirmed = List.filled(length, origin)
}

fn Launch.confirm(edit self, who: Who, piece: Number, count: Length?) {
  was_accepted = @change(state => state.fleet.confirm(id_of(who), digest_of(piece), count))
  edit phone = @phones[who]
  edit own = phone.copies[piece]
  end = count else piece
  expect was_accepted == (own.unconfirmed is some(bytes) and end <= own.stored.size + bytes.size)
  if not was_accepted { return }

  edit unconfirmed = own.unconfirmed else return
  while own.stored.size < end {
    origin = unconfirmed.remove(0)
    own.stored.push(origin)
    if origin is :preload { phone.confirmed += 1 }
  }

  if end == piece { own.is_held = true }
}

fn Launch.delete(edit self, who: Who, piece: Number) { @phones[who].copies[piece] = OwnCopy {} }

fn Launch.lose(edit self, who: Who, piece: Number) {
  @delete(who, piece)
  expect @change(state => state.fleet.drop(id_of(who), digest_of(piece)))
}

// The phone deletes what it's told to at once, and doesn't tell the server.
fn Launch.ask_for_plan(edit self, who: Who, kind: PlanKind) -> Plan {
  unwanted = make(@state, id_of(who), kind, @now).to_withdraw
  expect @change(state => state.fleet.withdraw(state.catalog, id_of(who), unwanted))

  plan = make(@state, id_of(who), kind, @now)
  expect plan.to_withdraw.is_empty()
  for piece in 0..=4 {
    is_dropped = plan.to_drop.has(digest_of(piece))
    was_sent = @phones[who].copies[piece].unconfirmed is not none
    if was_sent { expect is_dropped == not @is_wanted(piece) }
    if is_dropped { @delete(who, piece) }
  }

  plan
}

// Asks for a plan, drops what it says to, and returns its downloads.
fn Launch.begin_plan(edit self, who: Who, kind: PlanKind) -> List<Part> {
  plan = @ask_for_plan(who, kind)
  for piece in 0..=4 {
    if plan.to_drop.has(digest_of(piece)) { @lose(who, piece) }
  }

  plan.to_fetch
}

// All that's planned can be fetched, and then there's nothing more that could be.
fn Launch.follow_plan(edit self, who: Who) {
  for Part { piece, offset, length } in @begin_plan(who, :whole_pieces) {
    expect offset == 0 and length == piece.size
    expect @may_fetch(who, piece.size)
    @fetch(who, piece.size)
    @confirm(who, piece.size, none)
  }

  for piece in 0..=4 { expect not @may_fetch(who, piece) }
}

// A plan in parts, as each piece's number, offset and length. The order is plain PLAN's.
fn Launch.expected_parts(self, who: Who) -> List<(Int, Int, Int)> {
  order = if @is_released {
    make(@state, id_of(who), :whole_pieces, @now).to_fetch.map(part => part.piece.size)
  } else {
    @state.catalog.target().ranking.offers.map(offer => offer.size)
  }

  var parts = List<(Int, Int, Int)>(), planned = 0
  for piece in order {
    if not @lacks(who, piece) { continue }
    var length = 0
    while @count(who, piece) + length < piece and @fits(who, planned + 1) {
      length += 1
      planned += 1
    }

    if length > 0 or piece == 0 { parts.push((piece, @count(who, piece), length)) }
  }

  parts
}

// If the downloads break off, only the first byte of each is confirmed.
fn Launch.follow_parts(edit self, who: Who, breaks_off: Bool) {
  parts = @begin_plan(who, :parts)
  expect parts.map(it => (Int(it.piece.size), Int(it.offset), Int(it.length)))
    == @expected_parts(who)
  for part in parts {
    piece = part.piece.size
    stored = copy @phones[who].copies[piece].stored
    if part.length == piece {
      @fetch(who, piece)
    } else {
      @part(who, piece, part.offset, part.length)
    }

    // It was granted, and the phone has kept every byte that it had confirmed.
    own = @phones[who].copies[piece]
    expect own.unconfirmed?.size == part.length and own.stored == stored
    @confirm(
      who,
      piece,
      Length.of(part.offset + if breaks_off { min(part.length, 1) } else { part.length }),
    )
  }

  // No allowance is left over while there's anything to spend it on.
  if not breaks_off and @fits(who, 1) {
    for piece in 0..=4 { expect not @lacks(who, piece) }
  }
}

fn Launch.check_statuses_and_reports(self) {
  var all_confirmed = 0, all_useful = 0
  for who, phone in @phones {
    is_complete = @is_released and @target.all(piece => @has_stored(who, piece))
    found = status(@state, id_of(who), @now)
    expect (found is :ready) == is_complete
    if not @is_released { expect found == :preloading(per_night - phone.sent_tonight) }
    if @is_released and not is_complete {
      lacking = Set.of(@target).keys().filter(piece => @lacks(who, piece))
      expect found == :incomplete(lacking.size, lacking.sum(piece => piece - @count(who, piece)))
    }

    var useful = 0
    for piece, own in phone.copies {
      if @is_wanted(piece) { useful += own.stored.count(origin => origin is :preload) }
    }

    report = @state.fleet.report_on_phone(@state.catalog, id_of(who))
    expect (report.confirmed, report.useful) == (phone.confirmed, useful)
    expect report.wasted == phone.confirmed - useful
    all_confirmed += phone.confirmed
    all_useful += useful
  }

  report = @state.fleet.report_on_all(@state.catalog)
  expect (report.confirmed, report.useful) == (all_confirmed, all_useful)
  expect report.wasted == all_confirmed - all_useful
}

fn Launch.take_step(edit self, step: Step) {
  match step {
    :publish(first, second, third) => @publish(first, second, third)
    :release(builds_back) => @release(builds_back)
    :next_night => @pass(24)
    :fetch(who, piece) => @fetch(who, piece)
    :confirm(who, piece) => @confirm(who, piece, none)
    :lose(who, piece) => @lose(who, piece)
    :ask_for_plan(who) => _ = @ask_for_plan(who, :whole_pieces)
    :follow_plan(who) => @follow_plan(who)
  }

  @check_statuses_and_reports()
}

fn Launch.take_part_step(edit self, step: PartStep) {
  match step {
    :part(who, piece, offset, length) => @part(who, piece, offset else @count(who, piece), length)
    :confirm_first(who, piece, count) => @confirm(who, piece, count)
    :follow_parts(who, breaks_off) => @follow_parts(who, breaks_off)
  }

  @check_statuses_and_reports()
}

fn Launch.take_trip(edit self, trip: Trip) {
  @pass(trip.hours)
  @check_statuses_and_reports()

  now = @now
  expect @change(state => state.fleet.set_zone(id_of(trip.who), trip.zone * 60, now))
  @phones[trip.who].zone = trip.zone
  @phones[trip.who].begin_nights_until(@hour())
  @check_statuses_and_reports()
}

test "a launch agrees with the model, and ends with every phone ready" (
  first: Number,
  before_release: List<Step>,
  builds_back: Number,
  after_release: List<Step>,
) {
  var launch = Launch()
  launch.take_step(:publish(first, none, none))
  for step in before_release {
    if step is not :release(_) { launch.take_step(step) }
  }

  launch.take_step(:release(builds_back % launch.builds.size))
  for step in after_release { launch.take_step(step) }
  for who in 0..2 {
    launch.take_step(:follow_plan(who))
    expect status(launch.state, id_of(who), launch.now) is :ready
  }
}

test "a launch in which phones also download in parts agrees with the model, and they end ready" (
  first: [Number; 2],
  before_release: List<(Step, PartStep)>,
  builds_back: Number,
  after_release: List<(Step, PartStep)>,
) {
  set_time_limit(120s)
  var launch = Launch()
  launch.take_step(:publish(first[0], first[1], none))
  for (step, part_step) in before_release {
    if step is not :release(_) { launch.take_step(step) }
    launch.take_part_step(part_step)
  }

  launch.take_step(:release(builds_back % launch.builds.size))
  for (step, part_step) in after_release {
    launch.take_step(step)
    launch.take_part_step(part_step)
  }

  for who in 0..2 {
    launch.take_part_step(:follow_parts(who, breaks_off: false))
    expect status(launch.state, id_of(who), launch.now) is :ready
  }
}

test "a launch in which phones change their zones agrees with the model" (
  before_release: List<(Trip, Step, PartStep)>,
  after_release: List<(Trip, Step)>,
) {
  set_time_limit(120s)
  var launch = Launch()
  launch.take_step(:publish(4, 3, File { piece: 2, is_marked: false }))
  for (trip, step, part_step) in before_release {
    launch.take_trip(trip)
    if step is not :release(_) { launch.take_step(step) }
    launch.take_part_step(part_step)
  }

  launch.take_step(:release(0))
  for (trip, step) in after_release {
    launch.take_trip(trip)
    launch.take_step(step)
  }
}
