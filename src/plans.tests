// Runs random launches against a plain model that's written from SPEC.md and NOTES.md.
import sha256
import server/saved_state
import ./allowance { Allowance }
import ./builds { Build, Entry }
import ./catalog
import ./refusal { Refusal }

// With so few, random steps often name the same piece. A piece's number is also its size.
type Number = Int where 0 <= it <= 4
type Who = Int where 0 <= it <= 1
data File { piece: Number, is_marked: Bool }

type Step =
  | publish(first: Number, second: Number?, third: File?)
  | release(builds_back: Number)
  | next_night
  | fetch(Who, Number)
  | confirm(Who, Number)
  | lose(Who, Number)
  | ask_for_plan(Who)
  | follow_plan(Who)

const per_night = 5
const paths = ["art/a", "art/b", "code/c"]

data Download { piece: Number, is_preload: Bool }

data ModelPhone {
  unconfirmed: List<Download> = [],
  stored: List<Download> = [],
  sent_tonight: Int = 0,
  confirmed: Int = 0,
}

data Launch {
  state: State = State {},
  now: Moment = Moment.epoch(),
  builds: List<List<Number>> = [],
  target: List<Number> = [],
  is_released: Bool = false,
  secret_paths: List<Text> = [],
  secrets: List<Number> = [],
  phones: List<ModelPhone> = [ModelPhone {}, ModelPhone {}],
}

fn digest_of(piece: Number) -> Digest { sha256.sha256("x".repeat(piece)) }

fn id_of(who: Who) -> PhoneId { PhoneId(who + 1) }

fn Launch.new() -> Launch {
  var launch = Launch {}
  for piece in 0..=4 { launch.state.catalog.record_upload(digest_of(piece), piece) }
  for token in ["ann", "bo"] {
    _ = launch.state.fleet.enroll(token, Allowance(per_night, 0, launch.now))
  }

  launch
}

// Makes a change as the store would, and returns whether it was accepted.
fn Launch.change(edit self, make_edit: fn(edit State) fails Refusal) -> Bool {
  var after = copy @state, tx = saved_state.fake_tx("", @now)
  make_edit(edit after) catch _ { return false }
  saved_state.run_rules(@state, after, edit tx)
  expect tx.broken_rule is none
  @state = after
  true
}

fn Launch.is_wanted(self, piece: Number) -> Bool {
  @target.has(piece) and (@is_released or not @secrets.has(piece))
}

fn Launch.has_stored(self, who: Who, piece: Number) -> Bool {
  @phones[who].stored.any(it => it.piece == piece)
}

fn Launch.may_fetch(self, who: Who, piece: Number) -> Bool {
  fits = @is_released or @phones[who].sent_tonight + piece <= per_night
  @is_wanted(piece) and fits and not @has_stored(who, piece)
}

fn Launch.publish(edit self, first: Number, second: Number?, third: File?) {
  var entries = List<Entry>(), contents = List<Number>()
  for at, slot in [some(first), second, third?.piece] {
    piece = slot else continue
    is_withheld = at == 2 and third?.is_marked == true
    entries.push(Entry { path: paths[at], digest: digest_of(piece), is_withheld })
    contents.push(piece)
  }

  name = "rc{@builds.size}"
  was_published = @change(state => {
    state.catalog.publish(name, Build { entries }) catch catalog.MissingPieces(_) {
      panic("every piece was uploaded")
    }
  })

  expect was_published == not @is_released
  if @is_released { return }

  @builds.push(contents)
  @target = contents

  // A file is secret if it's marked, or shares its path or its bytes with one that's secret. But
  // empty bytes pass no mark to a path.
  for _ in entries {
    for at, entry in entries {
      shares_secret = contents[at] > 0 and @secrets.has(contents[at])
      if entry.is_withheld or @secret_paths.has(entry.path) or shares_secret {
        @secret_paths.push_unique(entry.path)
        @secrets.push_unique(contents[at])
      }
    }
  }
}

fn Launch.release(edit self, builds_back: Number) {
  number = @builds.size - 1 - builds_back
  _ = @change(state => state.catalog.release("rc{number}"))
  if @is_released or number < 0 { return }
  @is_released = true
  @target = @builds[number]
}

fn Launch.fetch(edit self, who: Who, piece: Number) {
  now = @now
  was_sent = @change(state => {
    _ = state.fleet.start_delivery(state.catalog, id_of(who), digest_of(piece), none, now)
  })

  expect was_sent == @may_fetch(who, piece)
  if not was_sent { return }

  @phones[who].sent_tonight += piece
  @phones[who].unconfirmed.retain(it => it.piece != piece)
  @phones[who].unconfirmed.push(Download { piece, is_preload: not @is_released })
}

fn Launch.confirm(edit self, who: Who, piece: Number) {
  was_accepted = @change(state => state.fleet.confirm(id_of(who), digest_of(piece), none))
  edit phone = @phones[who]
  if phone.unconfirmed.find_where(it => it.piece == piece) is some(at) {
    download = phone.unconfirmed.remove(at)
    phone.stored.push(download)
    if download.is_preload { phone.confirmed += piece }
  }

  expect was_accepted == @has_stored(who, piece)
}

fn Launch.delete(edit self, who: Who, piece: Number) {
  @phones[who].stored.retain(it => it.piece != piece)
  @phones[who].unconfirmed.retain(it => it.piece != piece)
}

fn Launch.lose(edit self, who: Who, piece: Number) {
  @delete(who, piece)
  expect @change(state => state.fleet.drop(id_of(who), digest_of(piece)))
}

// The phone deletes what it's told to at once, and doesn't tell the server.
fn Launch.ask_for_plan(edit self, who: Who) -> Plan {
  unwanted = make(@state, id_of(who), :whole_pieces, @now).to_withdraw
  expect @change(state => state.fleet.withdraw(state.catalog, id_of(who), unwanted))

  plan = make(@state, id_of(who), :whole_pieces, @now)
  expect plan.to_withdraw.is_empty()
  for piece in 0..=4 {
    is_dropped = plan.to_drop.has(digest_of(piece))
    if @has_stored(who, piece) { expect is_dropped == not @is_wanted(piece) }
    if is_dropped { @delete(who, piece) }
  }

  plan
}

// All that's planned can be fetched, and then there's nothing more that could be.
fn Launch.follow_plan(edit self, who: Who) {
  plan = @ask_for_plan(who)
  for piece in 0..=4 {
    if plan.to_drop.has(digest_of(piece)) { @lose(who, piece) }
  }

  for piece in plan.to_fetch.map(part => part.piece) {
    expect @may_fetch(who, piece.size)
    @fetch(who, piece.size)
    @confirm(who, piece.size)
  }

  for piece in 0..=4 { expect not @may_fetch(who, piece) }
}

fn Launch.check_statuses_and_reports(self) {
  var all_confirmed = 0, all_useful = 0
  for who, phone in @phones {
    is_complete = @is_released and @target.all(piece => @has_stored(who, piece))
    found = status(@state, id_of(who), @now)
    expect (found is :ready) == is_complete
    if not @is_released { expect found == :preloading(per_night - phone.sent_tonight) }

    useful = phone.stored.filter(it => it.is_preload and @is_wanted(it.piece)).sum(it => it.piece)
    report = @state.fleet.report_on_phone(@state.catalog, id_of(who))
    expect (report.confirmed, report.useful) == (phone.confirmed, useful)
    expect report.wasted == phone.confirmed - useful
    all_confirmed += phone.confirmed
    all_useful += useful
  }

  report = @state.fleet.report_on_all(@state.catalog)
  expect (report.confirmed, report.useful) == (all_confirmed, all_useful)
  expect report.wasted == all_confirmed - all_useful
}

fn Launch.take_step(edit self, step: Step) {
  match step {
    :publish(first, second, third) => @publish(first, second, third)
    :release(builds_back) => @release(builds_back)
    :next_night => {
      @now = @now + 24h
      for edit phone in @phones { phone.sent_tonight = 0 }
    }
    :fetch(who, piece) => @fetch(who, piece)
    :confirm(who, piece) => @confirm(who, piece)
    :lose(who, piece) => @lose(who, piece)
    :ask_for_plan(who) => _ = @ask_for_plan(who)
    :follow_plan(who) => @follow_plan(who)
  }

  @check_statuses_and_reports()
}

test "a launch agrees with the model, and ends with every phone ready" (
  first: Number,
  before_release: List<Step>,
  builds_back: Number,
  after_release: List<Step>,
) {
  var launch = Launch()
  launch.take_step(:publish(first, none, none))
  for step in before_release {
    if step is not :release(_) { launch.take_step(step) }
  }

  launch.take_step(:release(builds_back % launch.builds.size))
  for step in after_release { launch.take_step(step) }
  for who in 0..2 {
    launch.take_step(:follow_plan(who))
    expect status(launch.state, id_of(who), launch.now) is :ready
  }
}
