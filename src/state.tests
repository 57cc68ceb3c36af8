// These tests break each rule in `State.rules` on purpose, which the commands never do.
import ./builds { Build, Entry }

const intro = [u8(1); 32]
const ending = [u8(2); 32]
const file_sizes = Map.of_pairs([(intro, 10), (ending, 10)])

fn candidate() -> Build {
  Build {
    entries: [
      Entry { path: "ending", digest: ending, is_withheld: true },
      Entry { path: "intro", digest: intro, is_withheld: false },
    ],
  }
}

fn published() -> State {
  var state = State {}
  for digest in [intro, ending] { state.catalog.record_upload(digest, 10) }
  state.catalog.publish("rc1", candidate(), file_sizes)
  state
}

fn broken_rule(before: State, after: State) -> Text? {
  var tx = saved_state.fake_tx("", Moment.epoch())
  saved_state.run_rules(before, after, edit tx)
  "{try tx.broken_rule}"
}

test "a mark can be added, but not removed" {
  expect broken_rule(State {}, published()) is none
  expect broken_rule(published(), State {}) == "what's withheld stays withheld"
}

fn released(name: Str) -> State {
  var state = published()
  state.catalog.publish("rc2", candidate(), file_sizes)
  state.catalog.release(name, file_sizes)
  state
}

test "a release can't be undone, or swapped for another" {
  expect broken_rule(published(), released("rc1")) is none
  expect broken_rule(released("rc1"), published()) == "the final build never changes"
  expect broken_rule(released("rc1"), released("rc2")) == "the final build never changes"
}
