// Pieces whose files are missing or the wrong size.
import tasks
import server/scenarios { kill, read_file, remove_file, write_bytes, write_file }
import ../main { with_server }
import ./helpers {
  build_request, download, enroll, expect_last_reply, fetch, have, id, part_line, publish, put,
  reconnect, release, restart_after, send, send_raw, studio_token,
}

with scenarios

const whole_game: List<Str> = [
  "art/map=trees", "art/map2=trees", "code/main=v1", "!story/end=twist",
]

fn file_of(contents: Str) -> Text { "data/pieces/{id(contents)}" }

// The reply that asks for these pieces.
fn missing(pieces: [Str]) -> Text {
  (["MISSING {pieces.size}"] + pieces.map(contents => id(contents))).join("\n")
}

test "a build with lost pieces gets MISSING until they're uploaded again, even if it's a repeat" {
  with_server(() => {
    publish("rc1", whole_game)
    remove_file(file_of("trees"))
    write_file(file_of("v1"), "v")
    for name in ["rc2", "rc1"] {
      expect send("studio", build_request(name, whole_game)) == missing(["trees", "v1"])
    }

    expect send("studio", "FORECAST").lines()[1..].map(line => line[..5]) == ["50.00"; 4]
    expect send("studio", "RELEASE rc2") == "ERR unknown"
    expect send("studio", build_request("rc1", ["art/map=trees"])) == "ERR exists"

    expect put("trees") == "OK"
    expect send("studio", build_request("rc2", whole_game)) == missing(["v1"])
    expect put("v1") == "OK"
    expect send("studio", build_request("rc2", whole_game)) == "OK"
  })
}

test "a build isn't released while it has a lost piece, even a withheld one" {
  with_server(() => {
    publish("rc1", whole_game)
    write_file(file_of("twist"), "twist!")
    restart_after(kill)
    reply = write_bytes("studio", "RELEASE rc1\n", 1s)
    expect reply.bytes() == "{missing(["twist"])}\n" and not reply.is_closed()

    _ = enroll("ann", 10)
    expect send("ann", "STATUS") == "OK preloading 10"
    expect fetch("ann", "twist") == "ERR unavailable"
    expect send("studio", build_request("rc2", ["art/map=trees", "code/main=v1"])) == "OK"

    expect put("twist") == "OK"
    release("rc1")
    expect send("ann", "STATUS") == "OK incomplete 3 12"
  })
}

test "a mark counts only once its build is accepted" {
  marked = ["art/map=trees", "!story/end=twist"]
  with_server(() => {
    publish("rc1", ["art/map=trees", "story/end=twist"])
    remove_file(file_of("trees"))
    expect send("studio", build_request("rc1", marked)) == "ERR exists"
    expect send("studio", build_request("rc2", marked)) == missing(["trees"])
    _ = enroll("ann", 10)
    expect fetch("ann", "twist") == "OK 5\ntwist"

    expect put("trees") == "OK"
    expect send("studio", build_request("rc2", marked)) == "OK"
    expect fetch("ann", "twist") == "ERR unavailable"
  })
}

test "a lost piece gets ERR down ahead of any refusal but unavailable" {
  with_server(() => {
    publish("rc1", ["art/map=trees", "code/main=v1", "!story/end=twist"])
    token = enroll("ann", 2)
    download("ann", "v1")
    for contents in ["trees", "v1", "twist"] { remove_file(file_of(contents)) }
    expect fetch("ann", "twist") == "ERR unavailable"

    // With their files, these would be refused as held, by the allowance and by their range.
    for request in ["FETCH {id("v1")}", "FETCH {id("trees")}", part_line("trees", 3, 1)] {
      expect_last_reply("ann", request, "ERR down")
      reconnect(token)
    }
  })
}

test "a piece whose file has been cut short isn't sent, until it's uploaded again" {
  with_server(() => {
    publish("rc1", ["art=trees"])
    token = enroll("ann", 100)
    write_file(file_of("trees"), "tre")
    expect fetch("ann", "trees") == "ERR down"
    reconnect(token)
    expect put("trees") == "OK"
    download("ann", "trees")
  })
}

test "a piece whose file can't be sent costs no allowance, and can't be confirmed" {
  is_missing = each(true, false)
  with_server(() => {
    publish("rc1", ["art=trees"])
    token = enroll("ann", 5)
    file = file_of("trees")
    if is_missing { remove_file(file) } else { write_file(file, "tre") }
    expect fetch("ann", "trees") == "ERR down"

    reconnect(token)
    expect send("ann", "STATUS") == "OK preloading 5"
    expect have("ann", "trees") == "ERR unsent"
    expect put("trees") == "OK"
    download("ann", "trees")
  })
}

test "after release, sending the final build again finds its lost pieces" {
  with_server(() => {
    publish("rc1", whole_game)
    release("rc1")
    remove_file(file_of("trees"))
    release("rc1")
    expect send("studio", build_request("rc2", whole_game)) == "ERR released"
    expect send("studio", build_request("rc1", whole_game)) == missing(["trees"])
    expect put("trees") == "OK"
    expect send("studio", build_request("rc1", whole_game)) == "OK"
  })
}

test "a release that races with an upload and another build is whole, or can be sent again" {
  with_server(() => {
    publish("rc1", whole_game)
    remove_file(file_of("trees"))
    for it in ["builder", "releaser"] { expect send(it, "STUDIO {studio_token}") == "OK" }
    requests = [
      ("studio", "PUT {id("trees")} 5\ntrees"),
      ("builder", "{build_request("rc2", ["code/main=v1"])}\n"),
      ("releaser", "RELEASE rc1\n"),
    ]

    replies = simulate(only: [], () => tasks.map(requests, ((by, text)) => send_raw(by, text)))
    _ = enroll("ann", 0)
    if replies[2] == "OK" {
      expect replies[1] == "OK" or replies[1] == "ERR released"
      download("ann", "trees")
    } else {
      expect replies == ["OK", "OK", missing(["trees"])]
      expect send("ann", "MANIFEST") == "ERR early"
      release("rc1")
    }
  })
}

// With so few, steps often name the same piece or build.
const studio_pieces = ["", "v1", "trees"]

type StudioPiece = Int where 0 <= it < 3
type BuildNumber = Int where 0 <= it < 2
type FileSize = Int where 0 <= it <= 6

type StudioStep =
  | put(StudioPiece)
  | remove(StudioPiece)
  | overwrite(StudioPiece, FileSize)
  | build(BuildNumber, pieces: [StudioPiece; 3], is_marked: Bool)
  | send_again(BuildNumber)
  | release(BuildNumber)

// What the studio has been told OK for. Each build is a list of files, in the order of paths.
data Studio {
  uploads: Set<Text> = Set(),
  builds: Map<Int, List<Text>> = Map(),
  final: BuildNumber? = none,
}

// The reply to a request for these files that isn't refused, going by what's on the disk now.
fn Studio.verdict_on(self, files: [Text]) -> Text {
  var needed = List<Str>()
  for file in files {
    contents = file.cut('=').1 else ""
    is_whole = @uploads.has(contents) and read_file(file_of(contents))?.size == contents.size
    if not is_whole { needed.push_unique(contents) }
  }

  if needed.is_empty() { "OK" } else { missing(needed) }
}

fn Studio.send_build(edit self, number: BuildNumber, files: [Text]) {
  expected = match @builds.get(number) {
    some(earlier) if earlier != files => "ERR exists"
    none if @final is not none => "ERR released"
    else => @verdict_on(files)
  }

  forecast = send("studio", "FORECAST")
  expect send("studio", build_request("rc{number}", files.reversed().map(it => it[..]))) == expected
  if expected == "OK" and not @builds.has(number) {
    @builds[number] = files
  } else {
    expect send("studio", "FORECAST") == forecast
  }
}

fn Studio.send_release(edit self, number: BuildNumber) {
  expected = match (@final, @builds.get(number)) {
    (some(final), _) => if final == number { "OK" } else { "ERR released" }
    (none, none) => "ERR unknown"
    (none, some(files)) => @verdict_on(files)
  }

  expect send("studio", "RELEASE rc{number}") == expected
  if expected == "OK" { @final = number }
  expect (send("ann", "MANIFEST") == "ERR early") == (@final is none)
}

fn Studio.take_step(edit self, step: StudioStep) {
  match step {
    :put(piece) => {
      expect put(studio_pieces[piece]) == "OK"
      @uploads.add(studio_pieces[piece])
    }
    :remove(piece) => remove_file(file_of(studio_pieces[piece]))
    :overwrite(piece, size) => write_file(file_of(studio_pieces[piece]), "x".repeat(size))
    :build(number, [a, b, c], is_marked) => {
      last = "{if is_marked { "!" } else { "" }}c={studio_pieces[c]}"
      @send_build(number, ["a={studio_pieces[a]}", "b={studio_pieces[b]}", last])
    }
    :send_again(number) => if @builds.get(number) is some(files) { @send_build(number, copy files) }
    :release(number) => @send_release(number)
  }
}

test "whatever happens to the files, the studio is told OK just when a build's pieces are whole" (
  first: [StudioPiece; 3],
  is_marked: Bool,
  steps: [StudioStep; 12],
) {
  set_time_limit(120s)
  with_server(() => {
    _ = enroll("ann", 0)
    var model = Studio {}
    for piece in first { model.take_step(:put(piece)) }
    model.take_step(:build(0, first, is_marked))
    for step in steps { model.take_step(step) }
  })
}
