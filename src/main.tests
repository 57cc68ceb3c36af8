// These tests run the real main on a simulated network, disk and clock.
import codec
import fake_net
import net
import sha256
import tasks
import time
import server/scenarios {
  checkpoint, close, day, kill, move_clock, power_loss, read_file, remove_file, set_disk_fault,
  start, wait, write_bytes, write_bytes_until, write_file,
}

with scenarios

const studio_token = "0123456789abcdef0123456789abcdef"

const server_settings: List<Text> = [
  "--listen",
  "127.0.0.1:8090",
  "STUDIO_TOKENS=builder:{studio_token}",
]

// Starts the server, signs in the connection named "studio", and runs the scenario.
fn with_server(scenario: fn()) {
  scenarios.run(main, settings: server_settings.map(setting => setting[..]), () => {
    sign_in_studio()
    scenario()
  })
}

// Sends a request on the named connection, which stays open. Returns the reply, which is empty if
// there wasn't one.
fn send(connection: Str, request: Str) -> Text { send_raw(connection, "{request}\n") }

fn send_raw(connection: Str, text: Str) -> Text {
  write_bytes(connection, text, 10s).bytes().utf8_lossy().trim_end()
}

fn sign_in_studio() { expect send("studio", "STUDIO {studio_token}") == "OK" }

// The digest of a piece with these contents.
fn id(contents: Str) -> Text { codec.hex(sha256.sha256(contents)) }

fn put(contents: Str) -> Text {
  send_raw("studio", "PUT {id(contents)} {contents.size}\n{contents}")
}

// Each of the files is a path and its contents, as in "maps/forest=trees". A "!" before
// the path marks it as withheld.
fn build_request(name: Str, files: [Str]) -> Text {
  var request = "BUILD {name} {files.size}"
  for file in files {
    (path, contents) = file.cut('=')
    mark = if path.starts_with("!") { "withheld" } else { "open" }
    request.add("\n{id(contents else "")} {mark} {path.trim_prefix("!")}")
  }

  request
}

// Uploads a build's files, and publishes it.
fn publish(name: Str, files: [Str]) {
  for file in files { expect put(file.cut('=').1 else "") == "OK" }
  expect send("studio", build_request(name, files)) == "OK"
}

// Enrolls a phone on the named connection, and returns its token.
fn enroll(phone: Str, per_night: Int) -> Text {
  send(phone, "ENROLL {per_night} 0").strip_prefix("OK ") else panic("it wasn't enrolled")
}

// Sends a request that should get just this reply, and then have its connection closed.
fn expect_last_reply(connection: Str, request: Str, expected: Str) {
  reply = write_bytes(connection, "{request}\n", 1s)
  expect reply.bytes() == "{expected}\n" and reply.is_closed()
}

fn expect_bad(connection: Str, request: Str) { expect_last_reply(connection, request, "ERR bad") }

// Lends a connection of its own to a test that has to control how a reply is read.
fn with_connection<T: Owned, E>(talk: fn(edit listener.Connection) -> T fails E) -> T {
  socket = net.connect("127.0.0.1", 8090)
  var connection = listener.wrap_outgoing(socket.id(), 10s)
  talk(edit connection)
}

fn reconnect_studio() {
  close("studio")
  sign_in_studio()
}

// Signs the studio and the phone "ann" in again, since their connections may have been cut.
fn reconnect(token: Str) {
  close("ann")
  reconnect_studio()
  expect send("ann", "PHONE {token}") == "OK"
}

// Stops the server in this way, starts it on the same disk, and signs the studio in again.
fn restart_after(stop: fn()) {
  stop()
  start([])
  reconnect_studio()
}

// ## Signing in and uploading

test "an upload is accepted only if its bytes match its digest" {
  with_server(() => {
    expect put("forest") == "OK"
    expect put("") == "OK"
    expect send_raw("studio", "PUT {id("desert")} 6\ndesart") == "ERR mismatch"
    expect put("desert") == "OK"
  })
}

test "a stranger can't upload, and nothing after a bad first line is run" {
  with_server(() => {
    for (first_line, refusal) in [("STUDIO guess", "ERR denied"), ("", "ERR bad")] {
      expect_last_reply(refusal, "{first_line}\nPUT {id("a")} 1\na", refusal)
    }

    expect send_raw("stranger", "PUT {id("a")} 1\na") == "ERR bad"
  })
}

test "a malformed request from the studio closes the connection" {
  request = each(
    "PLAN",
    "PUT abc 1",
    "PUT abcd 1",
    "PUT {id("a")} -1",
    "PUT {id("a")} 1073741825",
    "x".repeat(2_000),
  )
  with_server(() => expect_bad("studio", request))
}

// ## Publishing

test "a build is published only once all of its pieces have been uploaded" {
  with_server(() => {
    request = build_request("rc1", ["a=one", "b=two", "copy of b=two"])
    expect send("studio", request) == "MISSING 2\n{id("one")}\n{id("two")}"
    expect put("one") == "OK"
    expect send_raw("studio", "PUT {id("two")} 3\ntoo") == "ERR mismatch"
    expect send("studio", request) == "MISSING 1\n{id("two")}"
    expect put("two") == "OK"
    expect send("studio", request) == "OK"
  })
}

test "a build can be sent again in any order, but its name can't be reused" {
  with_server(() => {
    publish("rc1", ["a=one", "b=two"])
    expect send("studio", build_request("rc1", ["b=two", "a=one"])) == "OK"
    expect send("studio", build_request("rc1", ["a=two", "b=one"])) == "ERR exists"
  })
}

test "a build can't be empty or too large, repeat a path, leave its folder or misspell a mark" {
  request = each(
    "BUILD rc1 0",
    "BUILD rc1 50001",
    build_request("rc1", ["a=one", "b=one", "a=two"]),
    build_request("rc1", ["../a=one"]),
    "BUILD rc1 1\n{id("one")} witheld a",
  )
  with_server(() => { expect send("studio", request) == "ERR bad" })
}

test "a build's name has at most 64 characters, all of them visible ASCII" {
  (longest, refused) = ("n".repeat(64), each("n".repeat(65), "été"))
  with_server(() => {
    publish(longest, ["a=trees"])
    for request in [build_request(refused, ["a=trees"]), "RELEASE {refused}"] {
      expect_bad("studio", request)
      reconnect_studio()
    }

    release(longest)
  })
}

test "a build that has a file and a folder of one name is refused, and changes nothing" {
  with_server(() => {
    for contents in ["one", "two"] { expect put(contents) == "OK" }
    request = build_request("rc1", ["maps/forest/1=one", "maps.txt=two", "maps=one"])
    expect_bad("studio", request)

    reconnect_studio()
    expect send("studio", "RELEASE rc1") == "ERR unknown"
    expect send("studio", "FORECAST") == "OK 0"
  })
}

test "a file and a folder of one name are refused before any piece is asked for" {
  with_server(() => {
    expect put("one") == "OK"
    expect send("studio", build_request("rc1", ["a=one", "!a/b=never uploaded"])) == "ERR bad"
  })
}

test "a file's name may be close to a folder's, and it may become a folder in a later build" {
  with_server(() => {
    publish("rc1", ["map=one", "Maps=one", "maps.txt=one", "maps/1=one"])
    publish("rc2", ["map/1=one"])
  })
}

test "the forecast learns from each build once, however often it's sent" {
  with_server(() => {
    expect send("studio", "FORECAST") == "OK 0"
    publish("rc1", ["code=v1", "art=trees"])
    for _ in 0..2 { publish("rc2", ["code=v2", "art=trees"]) }
    publish("rc1", ["code=v1", "art=trees"])
    expect send("studio", "FORECAST") == "OK 2\n66.66 open art\n33.33 open code"
  })
}

test "a file or a folder that comes back has lost its history" {
  files = ["f/a=A", "f/b=B", "g/c=C"]
  with_server(() => {
    for name in ["rc1", "rc2"] { publish(name, files) }
    publish("rc3", ["f/a=A"])
    publish("rc4", files)
    expect send("studio", "FORECAST") == "OK 3\n86.92 open f/a\n69.21 open f/b\n50.00 open g/c"
  })
}

test "a file that becomes withheld counts as cut from its folder, and starts a new history" {
  with_server(() => {
    for name in ["rc1", "rc2"] { publish(name, ["f/a=A", "f/b=B"]) }
    publish("rc3", ["f/a=A", "!f/b=B"])
    expect send("studio", "FORECAST") == "OK 2\n80.27 open f/a\n50.00 withheld f/b"
  })
}

// ## Withholding

fn withheld_paths() -> List<Text> {
  send("studio", "FORECAST").lines().filter_map(line => Text(try line.cut_text(" withheld ").1))
}

test "a mark follows a piece that's copied, moved, edited or left unmarked" {
  with_server(() => {
    publish("rc1", ["!ending=twist", "backup=twist", "intro=hello"])
    expect withheld_paths() == ["backup", "ending"]
    publish("rc2", ["intro=hello", "moved=twist"])
    expect withheld_paths() == ["moved"]
    publish("rc3", ["backup=edited", "early copy=new twist", "ending=new twist", "intro=hi"])
    expect withheld_paths() == ["backup", "early copy", "ending"]
  })
}

test "a withheld file that's moved and then edited stays withheld" {
  // It's moved in one step, or it's copied first and the original goes later.
  between = each<List<Str>>(["story/finale=twist"], ["story/end=draft", "story/finale=draft"])
  with_server(() => {
    publish("rc1", ["!story/end=twist"])
    publish("rc2", between)
    publish("rc3", ["story/finale=new twist", "story/intro=hello"])
    expect withheld_paths() == ["story/finale"]
    _ = enroll("ann", 100)
    expect plan("ann") == [fetch_line("hello")]
    expect fetch("ann", "new twist") == "ERR unavailable"
  })
}

test "an empty stub is withheld only while it's empty, and a marked one for good" {
  with_server(() => {
    _ = enroll("ann", 100)
    publish("rc1", ["art/map=", "!story/end="])
    expect send("studio", "FORECAST") == "OK 2\n50.00 withheld art/map\n50.00 withheld story/end"
    expect send("ann", "PLAN") == "OK preloading 0"
    expect fetch("ann", "") == "ERR unavailable"

    publish("rc2", ["art/map=trees", "story/end=twist"])
    expect send("studio", "FORECAST") == "OK 2\n50.00 open art/map\n22.22 withheld story/end"
    expect send("ann", "PLAN") == "OK preloading 1\nFETCH {id("trees")} 5"
    expect fetch("ann", "twist") == "ERR unavailable"
  })
}

test "a stub isn't marked by a withheld file that used to be empty, even after a restart" {
  with_server(() => {
    publish("rc1", ["!story/end="])
    for name in ["rc2", "rc3"] { publish(name, ["story/end=twist", "art/map="]) }
    expect withheld_paths() == ["art/map", "story/end"]

    restart_after(kill)
    publish("rc4", ["story/end=twist", "art/map=trees"])
    expect send("studio", "FORECAST").lines()[1] == "50.00 open art/map"
    expect withheld_paths() == ["story/end"]
    _ = enroll("ann", 100)
    expect plan("ann") == [fetch_line("trees")]
  })
}

test "a stub that goes on to hold withheld bytes is marked" {
  with_server(() => {
    publish("rc1", ["art/map=", "!story/end="])
    publish("rc2", ["art/map=twist", "story/end=twist"])
    publish("rc3", ["art/map=trees", "story/end=twist"])
    expect withheld_paths() == ["art/map", "story/end"]
    _ = enroll("ann", 100)
    expect send("ann", "PLAN") == "OK preloading 0"
  })
}

test "a placeholder that isn't empty passes a mark on" {
  with_server(() => {
    publish("rc1", ["art/map=x", "!story/end=x"])
    publish("rc2", ["art/map=trees", "story/end=twist"])
    expect send("studio", "FORECAST") == "OK 2\n22.22 withheld art/map\n22.22 withheld story/end"
  })
}

// ## Phones

test "a phone's token leads back to its own allowance" {
  with_server(() => {
    (ann, bo) = (enroll("ann", 100), enroll("bo", 200))
    expect send("ann", "ALLOWANCE 150") == "OK"
    expect send("ann again", "PHONE {ann}\nSTATUS") == "OK\nOK preloading 150"
    expect send("bo again", "PHONE {bo}\nSTATUS") == "OK\nOK preloading 200"
    expect send("thief", "PHONE {studio_token}\nSTATUS") == "ERR denied"
  })
}

test "a phone can't act as the studio" {
  request = each("FORECAST", "PUT {id("")} 0", build_request("rc1", ["a=one"]))
  with_server(() => {
    token = enroll("ann", 100)
    expect send("ann", request) == "ERR bad"
    expect send("ann again", "STUDIO {token}") == "ERR denied"
  })
}

test "an allowance or a time zone that's out of range is refused" {
  request = each("ENROLL -1 0", "ENROLL 1099511627777 0", "ENROLL 1 -721", "ENROLL 1 841")
  with_server(() => { expect send("ann", request) == "ERR bad" })
}

test "a connection is closed after five silent minutes, and its phone can sign in again" {
  with_server(() => {
    (_, bo) = (enroll("ann", 10), enroll("bo", 10))
    wait(290s)
    expect send("ann", "STATUS") == "OK preloading 10"
    wait(20s)
    reply = write_bytes("bo", "", 1s)
    expect reply.bytes().is_empty() and reply.is_closed()
    expect send("ann", "STATUS") == "OK preloading 10"
    expect send("bo again", "PHONE {bo}\nSTATUS") == "OK\nOK preloading 10"
  })
}

// Makes one request on a new connection from this address, and returns the reply's line.
fn send_from(address: Str, request: Str) -> Text {
  fake_net.at(address)
  with_connection(connection => {
    connection.send("{request}\n")
    Text(connection.read_line(100).utf8_lossy())
  })
}

// Enrolls this many phones from one address, eight at a time, and returns how many were refused.
fn refusals_from(address: Str, count: Int) -> Int {
  var replies = List<Text>()
  for _ in 0..count / 8 {
    replies.append(tasks.map_index(8, _ => send_from(address, "ENROLL 1 0")))
  }

  expect replies.all(reply => reply.starts_with("OK ") or reply == "ERR busy")
  replies.count(reply => reply == "ERR busy")
}

test "a public address may enroll 600 phones a minute, and holds up nobody else" {
  set_time_limit(120s)

  // One IPv6 client often has many addresses, so they share a limit.
  (address, same_client, other_client) = each(
    ("8.8.8.8", "8.8.8.8", "8.8.8.9"),
    ("2a00:1450:1::1", "2a00:1450:1:2::2", "2a00:1450:2::1"),
  )
  with_server(() => {
    token = enroll("ann", 100)
    expect refusals_from(address, 608) == 8
    expect send_from(other_client, "ENROLL 1 0").starts_with("OK ")
    expect send_from(address, "PHONE {token}") == "OK"
    wait(50s)
    expect send_from(same_client, "ENROLL 1 0") == "ERR busy"
    wait(20s)
    expect refusals_from(address, 8) == 0
  })
}

test "a proxy at a private address may enroll any number of phones" {
  set_time_limit(120s)
  with_server(() => { expect refusals_from("10.1.2.3", 608) == 0 })
}

test "a public address gets 30 guesses at a short token, and that doesn't lock the studio out" {
  with_server(() => {
    for _ in 0..30 { expect send_from("8.8.8.8", "STUDIO guess") == "ERR denied" }
    expect send_from("8.8.8.8", "STUDIO guess") == "ERR busy"
    expect send_from("8.8.8.9", "STUDIO guess") == "ERR denied"
    expect send_from("8.8.8.8", "STUDIO {studio_token}") == "OK"
  })
}

// ## A full server

fn with_four_places(scenario: fn()) {
  with_limits(listener.Options { ..talk.options, max_connections: 4 }, () => scenario())
}

// Unlike one that `main` starts, this server shares its waiting lines with the test.
fn with_limits(limits: listener.Options, scenario: fn()) {
  scenarios.run(
    () => {
      run(limits) catch e { panic("{e}") }
      0
    },
    settings: server_settings.map(setting => setting[..]),
    () => scenario(),
  )
}

test "phones that have gone silent don't keep the studio out of a full server" {
  with_four_places(() => {
    for n in 0..4 { _ = enroll("phone {n}", 100) }
    wait(20s)
    sign_in_studio()
  })
}

test "a full server gives away a phone's place wherever it went silent, but not the studio's" {
  last_words =
    each("", "ENR", "ENROLL 9 0\n", "ENROLL 9 0\nFET", "ENROLL 9 0\nFETCH {id("trees")}\n")
  with_four_places(() => {
    sign_in_studio()
    publish("rc1", ["art=trees"])
    for n in 0..3 { _ = write_bytes("silent {n}", last_words, 1s) }
    wait(20s)
    for n in 0..3 { _ = enroll("new {n}", 100) }
    release("rc1")
  })
}

test "a server that's full of phones at work turns a newcomer away, and keeps them" {
  with_four_places(() => {
    phones = ["ann", "bo", "cy", "di"]
    for phone in phones { _ = enroll(phone, 100) }
    for attempt in 0..10 {
      wait(2s)
      for phone in phones { expect send(phone, "STATUS") == "OK preloading 100" }
      expect_last_reply("newcomer {attempt}", "ENROLL 100 0", "ERR busy")
    }
  })
}

// ## Plans

// A plan's line for the piece with these contents.
fn fetch_line(contents: Str) -> Text { "FETCH {id(contents)} {contents.size}" }

fn plan(phone: Str) -> List<Text> { send(phone, "PLAN").lines()[1..].map(line => Text(line)) }

test "a plan fills the allowance with the steadiest pieces that aren't withheld" {
  with_server(() => {
    _ = enroll("ann", 8)
    expect send("ann", "PLAN") == "OK preloading 0"
    publish("rc1", ["code/main=v1", "maps/forest=trees", "!story/end=!"])
    publish("rc2", ["code/main=v2", "maps/forest=trees", "maps/sea=waves", "story/end=!"])
    expect plan("ann") == [fetch_line("trees"), fetch_line("v2")]
    expect send("ann", "ALLOWANCE 1000") == "OK"
    expect plan("ann") == [fetch_line("trees"), fetch_line("waves"), fetch_line("v2")]
  })
}

test "a file that was a placeholder for one build isn't preloaded ahead of a steadier one" {
  blank = each("", "x")
  versions = [("m1", "c1"), ("m1", "c2"), ("m2", "c3"), ("m2", "c4"), ("m3", blank), ("m3", "c6")]
  with_server(() => {
    for at, (map, code) in versions {
      publish("rc{at}", ["art/map={map}", "code/main={code}", "misc/.keep={blank}"])
    }

    expect send("studio", "FORECAST")
      == "OK 3\n59.11 open art/map\n5.38 open code/main\n94.61 open misc/.keep"
    _ = enroll("ann", blank.size + 2)
    expect plan("ann") == [fetch_line(blank), fetch_line("m3")]
  })
}

// ## Preloading

fn fetch(phone: Str, contents: Str) -> Text { send(phone, "FETCH {id(contents)}") }

fn have(phone: Str, contents: Str) -> Text { send(phone, "HAVE {id(contents)}") }

// Fetches a piece, and confirms it.
fn download(phone: Str, contents: Str) {
  expect fetch(phone, contents) == "OK {contents.size}\n{contents}"
  expect have(phone, contents) == "OK"
}

test "a phone preloads a game over two nights" {
  with_server(() => {
    publish("rc1", ["a=trees", "b=waves"])
    _ = enroll("ann", 7)
    expect plan("ann") == [fetch_line("trees")]
    download("ann", "trees")
    expect plan("ann").is_empty()
    expect fetch("ann", "waves") == "ERR allowance"
    expect send("ann", "STATUS") == "OK preloading 2"

    move_clock(day)
    expect plan("ann") == [fetch_line("waves")]
    expect fetch("ann", "trees") == "ERR held"
    download("ann", "waves")
  })
}

test "a piece that wasn't confirmed is planned again, and each try is charged" {
  with_server(() => {
    publish("rc1", ["a=trees"])
    _ = enroll("ann", 12)
    for _ in 0..2 {
      expect plan("ann") == [fetch_line("trees")]
      expect fetch("ann", "trees") == "OK 5\ntrees"
    }

    expect fetch("ann", "trees") == "ERR allowance"
  })
}

test "a phone that guesses a digest can't fetch it, or tell whether it exists" {
  with_server(() => {
    publish("rc1", ["a=obsolete"])
    publish("rc2", ["!ending=twist", "backup=twist"])
    expect put("unpublished") == "OK"
    _ = enroll("ann", each(0, 100))
    for contents in ["twist", "obsolete", "unpublished", "unknown"] {
      expect fetch("ann", contents) == "ERR unavailable"
      expect have("ann", contents) == "ERR unsent"
    }
  })
}

test "one phone can't confirm what was sent to another" {
  with_server(() => {
    publish("rc1", ["a=trees"])
    for phone in ["ann", "bo"] { _ = enroll(phone, 100) }
    download("ann", "trees")
    expect have("bo", "trees") == "ERR unsent"
    expect plan("bo") == [fetch_line("trees")]
  })
}

test "a phone's connections share one allowance, even when they fetch at once" {
  with_server(() => {
    pieces = ["trees", "waves", "rocks"]
    publish("rc1", ["a=trees", "b=waves", "c=rocks"])
    token = enroll("ann", 12)
    for piece in pieces { expect send(piece, "PHONE {token}") == "OK" }
    replies = simulate(only: [], () => tasks.map(pieces, piece => fetch(piece, piece)))
    expect replies.map(it => Text(it.lines()[0])).sorted() == ["ERR allowance", "OK 5", "OK 5"]
  })
}

// ## Withdrawing

fn drop_line(contents: Str) -> Text { "DROP {id(contents)}" }

test "an obsolete piece is withdrawn until the phone has dropped it, and a moved one is kept" {
  with_server(() => {
    publish("rc1", ["art=trees", "code=v1"])
    _ = enroll("ann", 100)
    for contents in ["trees", "v1"] { download("ann", contents) }
    publish("rc2", ["moved art=trees", "code=v2"])
    for _ in 0..2 { expect plan("ann") == [drop_line("v1"), fetch_line("v2")] }
    for _ in 0..2 { expect send("ann", drop_line("v1")) == "OK" }
    expect plan("ann") == [fetch_line("v2")]
  })
}

test "a piece that's marked after it was sent is withdrawn" {
  with_server(() => {
    publish("rc1", ["ending=twist"])
    _ = enroll("ann", 100)
    expect fetch("ann", "twist") == "OK 5\ntwist"
    if each(true, false) { expect have("ann", "twist") == "OK" }
    publish("rc2", ["!ending=twist"])
    expect plan("ann") == [drop_line("twist")]
  })
}

test "a marked piece is kept, and is useful, if release comes before its withdrawal" {
  with_server(() => {
    publish("rc1", ["story/end=twist"])
    _ = enroll("ann", 10)
    download("ann", "twist")
    publish("rc2", ["!story/end=twist"])
    expect_report("ann", 5, useful: 0, wasted: 5)

    release("rc2")
    expect send("ann", "PLAN") == "OK released 0"
    expect send("ann", "STATUS") == "OK ready"
    expect_report("ann", 5, useful: 5, wasted: 0)
  })
}

test "a piece that comes back is sent again only to a phone that was told to drop it" {
  with_server(() => {
    publish("rc1", ["code=v1"])
    for phone in ["told", "asleep"] {
      _ = enroll(phone, 100)
      download(phone, "v1")
    }

    publish("rc2", ["code=v2"])
    expect plan("told") == [drop_line("v1"), fetch_line("v2")]
    publish("rc3", ["code=v1"])
    expect have("told", "v1") == "ERR unsent"
    expect plan("told") == [drop_line("v1"), fetch_line("v1")]
    expect plan("asleep").is_empty()
  })
}

const movie = "frame 01".repeat(1 << 17)

// A new phone starts to download the movie, and pauses while the studio does something. Returns how
// many of its bytes the phone gets in all.
fn movie_bytes_received(meanwhile: fn()) -> Int {
  bytes_received(enroll("new", movie.size), "FETCH {id(movie)}", movie, () => meanwhile())
}

// The same for any phone and download, which should bring the expected bytes.
fn bytes_received(token: Str, request: Str, expected: Str, meanwhile: fn()) -> Int {
  with_connection(phone => {
    phone.send("PHONE {token}\n{request}\n")
    expect phone.read_line(100) == "OK"
    expect phone.read_line(100) == "OK {expected.size}"
    meanwhile()

    var received = List<u8>()
    while received.size < expected.size {
      received.append(phone.read_some(movie.size) catch :aborted { break })
    }

    expect expected.bytes.starts_with(received)
    received.size
  })
}

test "a download stops when its piece is marked" {
  with_server(() => {
    publish("rc1", ["ending={movie}"])
    received = movie_bytes_received(() => {
      expect send("studio", build_request("rc2", ["!ending={movie}"])) == "OK"
    })

    expect received < movie.size / 2
  })
}

// A cut piece has to stop too, or a phone could tell which of the two had happened.
test "a download goes on for just as long as a new one would be granted" {
  (files, then_release) = (
    each<List<Str>>(
      ["ending={movie}"],
      ["moved={movie}", "!teaser=intro"],
      ["!ending={movie}"],
      ["ending={movie}", "!copy={movie}"],
      ["ending=intro"],
    ),
    each<Str?>(none, "rc0", "rc1", "rc2"),
  )
  with_server(() => {
    publish("rc0", ["ending=intro"])
    publish("rc1", ["ending={movie}"])
    received = movie_bytes_received(() => {
      expect send("studio", build_request("rc2", files)) == "OK"
      if then_release is some(name) { release(name) }
    })

    _ = enroll("ann", movie.size)
    is_granted = fetch("ann", movie).starts_with("OK ")
    expect if is_granted { received == movie.size } else { received < movie.size / 2 }
  })
}

fn count_oks(reply: scenarios.Reply) -> Int { reply.bytes().utf8_lossy().count("OK") }

// Sends many requests at once, and waits until each has had its "OK".
fn send_all(connection: Str, requests: [Text]) {
  reply = write_bytes_until(connection, requests.join(""), 1m, it => count_oks(it) == requests.size)
  expect count_oks(reply) == requests.size
}

test "a withdrawal that takes several changes loses no piece and no byte" {
  set_time_limit(120s)
  pieces = List.filled_by(2_001, n => n.zero_pad(4))
  with_server(() => {
    _ = enroll("ann", 10_000)
    for batch in pieces.chunks(250) { send_all("studio", batch.map(it => "PUT {id(it)} 4\n{it}")) }
    files = pieces.map(it => "{it}={it}")
    expect send("studio", build_request("rc1", files.map(it => it[..]))) == "OK"
    for verb in ["FETCH", "HAVE"] {
      for batch in pieces.chunks(250) { send_all("ann", batch.map(it => "{verb} {id(it)}\n")) }
    }

    expect_report("ann", 8_004, useful: 8_004, wasted: 0)
    publish("rc2", ["code=v2"])
    expect plan("ann").sorted() == pieces.map(it => drop_line(it)).sorted() + [fetch_line("v2")]
    release("rc1")
    expect send("ann", "STATUS") == "OK incomplete 2001 8004"
    expect_both_reports(8_004, useful: 0, wasted: 8_004)
  })
}

// ## Release

fn release(name: Str) { expect send("studio", "RELEASE {name}") == "OK" }

test "release sends what remains, whatever the allowance, and then the phone is ready" {
  with_server(() => {
    publish("rc1", ["art=trees", "code=v1", "!ending=twist"])
    _ = enroll("ann", 7)
    for contents in ["trees", "v1"] { download("ann", contents) }
    expect send("ann", "MANIFEST") == "ERR early"
    publish("rc2", ["art=trees", "code=v2", "!ending=twist", "logo=trees"])
    release("rc2")

    expect send("ann", "STATUS") == "OK incomplete 2 7"
    expect send("ann", "PLAN").lines()
      == ["OK released 3", drop_line("v1"), fetch_line("v2"), fetch_line("twist")]
    download("ann", "v2")
    expect fetch("ann", "twist") == "OK 5\ntwist"
    expect send("ann", "STATUS") == "OK incomplete 1 5"
    expect have("ann", "twist") == "OK"
    expect send("ann", "STATUS") == "OK ready"
    expect send("ann", "MANIFEST")
      == "OK 4\n{id("trees")} art\n{id("v2")} code\n{id("twist")} ending\n{id("trees")} logo"
  })
}

test "a phone isn't ready before release, or once it has lost even an empty piece" {
  with_server(() => {
    publish("rc1", ["empty="])
    _ = enroll("ann", 0)
    expect fetch("ann", "") == "OK 0" and have("ann", "") == "OK"
    expect send("ann", "STATUS") == "OK preloading 0"
    release("rc1")
    expect send("ann", "STATUS") == "OK ready"
    expect send("ann", drop_line("")) == "OK"
    expect send("ann", "STATUS") == "OK incomplete 1 0"
  })
}

test "an earlier candidate can be released, and what was cut from it stays private" {
  with_server(() => {
    publish("rc1", ["code=v1"])
    _ = enroll("ann", 100)
    download("ann", "v1")
    publish("rc2", ["code=v2", "!sequel=teaser"])
    expect plan("ann") == [drop_line("v1"), fetch_line("v2")]
    release("rc1")
    expect send("ann", "STATUS") == "OK incomplete 1 2"
    for contents in ["v2", "teaser"] { expect fetch("ann", contents) == "ERR unavailable" }
    download("ann", "v1")
    expect send("ann", "STATUS") == "OK ready"
  })
}

test "of two releases at once only one happens, and no build can follow it" {
  with_server(() => {
    names = ["rc1", "rc2"]
    expect send("studio", "RELEASE rc1") == "ERR unknown"
    for name in names {
      publish(name, ["code={name}"])
      expect send(name, "STUDIO {studio_token}") == "OK"
    }

    replies = simulate(only: [], () => tasks.map(names, name => send(name, "RELEASE {name}")))
    expect replies.sorted() == ["ERR released", "OK"]
    expect names.map(name => send(name, "RELEASE {name}")) == replies
    expect send("studio", build_request("rc3", ["code=rc1"])) == "ERR released"
  })
}

test "connections that don't read their replies hold up neither their own phone nor another" {
  files = List.filled_by(2_000, n => "{n}=trees")
  with_server(() => {
    expect put("trees") == "OK"
    expect send("studio", build_request("rc1", files.map(it => it[..]))) == "OK"
    release("rc1")
    token = enroll("ann", 0)
    _ = enroll("bo", 0)

    var sockets = List<net.Conn>()
    for _ in 0..20 {
      socket = net.connect("127.0.0.1", 8090)
      expect Net.write(socket, "PHONE {token}\nMANIFEST\n") is :sent
      sockets.push(socket)
    }

    wait(1s)
    for phone in ["ann", "bo"] { expect send(phone, "STATUS") == "OK incomplete 1 5" }
    expect sockets.size == 20
  })
}

// Takes all of a line's places, and keeps them while the scenario runs.
fn with_line_blocked(line: Str, places: Int, scenario: concurrent fn()) {
  tasks.cancel_when(
    () => {
      wait(1s)
      scenario()
    },
    () => {
      _ = tasks.map_index(
        places,
        _ => slots.run_when_free(line, () => places, 1s, () => tasks.sleep(1h)),
      )
    },
  )
}

test "a request that gets no turn for a minute is refused, and can be sent again" {
  request = each("STATUS", "PLAN", "PLAN parts", "REPORT", "MANIFEST")
  (line, places) = each(("replies", 8), ("phone 1", 1))
  with_limits(talk.options, () => {
    sign_in_studio()
    publish("rc1", ["a=one"])
    release("rc1")
    token = enroll("ann", 100)
    with_line_blocked(line, places, () => {
      expect write_bytes("ann", "{request}\n", 59s).bytes().is_empty()
      reply = write_bytes("ann", "", 2s)
      expect reply.bytes() == "ERR busy\n" and reply.is_closed()
    })

    expect send("ann again", "PHONE {token}\nSTATUS") == "OK\nOK incomplete 1 3"
  })
}

// ## Reports

fn expect_report(connection: Str, confirmed: Int, useful: Int, wasted: Int) {
  expect send(connection, "REPORT") == "OK confirmed {confirmed} useful {useful} wasted {wasted}"
}

// Checks the report of the phone "ann" and the studio's, when no other phone has preloaded.
fn expect_both_reports(confirmed: Int, useful: Int, wasted: Int) {
  for connection in ["ann", "studio"] { expect_report(connection, confirmed, useful, wasted) }
}

test "a report counts an obsolete piece as wasted, whether or not it has been withdrawn" {
  with_server(() => {
    expect_report("studio", 0, useful: 0, wasted: 0)
    publish("rc1", ["art=trees", "code=v1", "logo=trees"])
    for phone in ["ann", "bo"] { _ = enroll(phone, 100) }
    for contents in ["trees", "v1"] { download("ann", contents) }
    download("bo", "v1")
    expect have("bo", "v1") == "OK"
    publish("rc2", ["art=trees", "code=v2", "logo=trees"])
    _ = plan("ann")
    release("rc2")
    for phone in ["ann", "bo"] { download(phone, "v2") }

    expect_report("ann", 7, useful: 5, wasted: 2)
    expect_report("bo", 2, useful: 0, wasted: 2)
    expect_report("studio", 9, useful: 5, wasted: 4)
  })
}

test "a piece that was preloaded twice is useful once" {
  with_server(() => {
    publish("rc1", ["art=trees"])
    _ = enroll("ann", 100)
    download("ann", "trees")
    expect send("ann", drop_line("trees")) == "OK"
    download("ann", "trees")
    release("rc1")
    expect_both_reports(10, useful: 5, wasted: 5)
  })
}

test "a piece is a preload if it was last sent before release, whenever it's confirmed" {
  with_server(() => {
    publish("rc1", ["art=trees", "code=v1", "music=la"])
    _ = enroll("ann", 100)
    for contents in ["trees", "v1", "la"] { _ = fetch("ann", contents) }
    release("rc1")
    expect have("ann", "trees") == "OK"
    download("ann", "v1")
    expect_report("ann", 5, useful: 5, wasted: 0)
  })
}

test "confirmations that arrive at once are each counted once" {
  with_server(() => {
    publish("rc1", ["art=trees"])
    token = enroll("ann", 100)
    expect send("ann again", "PHONE {token}") == "OK"
    _ = enroll("bo", 100)
    for phone in ["ann", "bo"] { _ = fetch(phone, "trees") }
    phones = ["ann", "ann again", "bo"]
    replies = simulate(only: [], () => tasks.map(phones, phone => have(phone, "trees")))
    expect replies == ["OK", "OK", "OK"]
    expect_report("ann", 5, useful: 5, wasted: 0)
    expect_report("studio", 10, useful: 10, wasted: 0)
  })
}

// ## Parts

const video = "abcdefghij"
const video_and_map: List<Str> = ["video/intro={video}", "world/map=map"]

// Publishes the video and the map as rc1, and enrolls the phone "ann". The scenario gets its token.
fn with_video(per_night: Int, scenario: fn(Str)) {
  with_server(() => {
    publish("rc1", video_and_map)
    scenario(enroll("ann", per_night))
  })
}

fn have_first(phone: Str, contents: Str, count: Int) -> Text {
  send(phone, "HAVE {id(contents)} {count}")
}

// A request for part of a piece, which is also a plan's line for it.
fn part_line(contents: Str, offset: Int, length: Int) -> Text {
  "PART {id(contents)} {offset} {length}"
}

fn part(phone: Str, contents: Str, offset: Int, length: Int) -> Text {
  send(phone, part_line(contents, offset, length))
}

// Gets part of a piece, and confirms it.
fn download_part(phone: Str, contents: Str, offset: Int, length: Int) {
  end = offset + length
  expect part(phone, contents, offset, length) == "OK {length}\n{contents[offset..end]}"
  expect have_first(phone, contents, end) == "OK"
}

test "bytes enter the reports as they're confirmed, once, and the last one makes the piece held" {
  with_video(100, _ => {
    expect have_first("ann", video, 1) == "ERR unsent"
    expect fetch("ann", video) == "OK 10\n{video}"
    for count in [6, 6, 2] { expect have_first("ann", video, count) == "OK" }
    expect have_first("ann", video, 11) == "ERR unsent"
    expect_both_reports(6, useful: 6, wasted: 0)
    expect plan("ann") == [fetch_line(video), fetch_line("map")]

    for count in [10, 2] { expect have_first("ann", video, count) == "OK" }
    expect have_first("ann", video, 1 << 30) == "ERR unsent"
    expect_both_reports(10, useful: 10, wasted: 0)
    expect fetch("ann", video) == "ERR held"
  })
}

test "a begun piece is wasted once it's dropped, withdrawn or started over" {
  ending = each("dropped", "withdrawn", "started over")
  with_video(100, _ => {
    _ = fetch("ann", video)
    expect have_first("ann", video, 4) == "OK"
    match ending {
      "dropped" => expect send("ann", drop_line(video)) == "OK"
      "withdrawn" => {
        publish("rc2", ["world/map=map"])
        expect plan("ann") == [drop_line(video), fetch_line("map")]
        release("rc1")
      }
      else => expect fetch("ann", video) == "OK 10\n{video}"
    }

    expect_both_reports(4, useful: 0, wasted: 4)
    expect have_first("ann", video, 4) == if ending == "started over" { "OK" } else { "ERR unsent" }
  })
}

test "bytes that were sent can still be confirmed after a cut, or after release" {
  with_video(100, _ => {
    _ = fetch("ann", video)
    publish("rc2", ["world/map=map"])
    expect have_first("ann", video, 4) == "OK"
    expect_report("ann", 4, useful: 0, wasted: 4)
    release("rc1")
    expect have_first("ann", video, 7) == "OK"
    expect_report("ann", 7, useful: 7, wasted: 0)
  })
}

test "starting over wastes the bytes that were confirmed" {
  with_video(100, _ => {
    download_part("ann", video, 0, 4)
    expect plan("ann") == [fetch_line(video), fetch_line("map")]
    expect fetch("ann", video) == "OK 10\n{video}"
    expect_report("ann", 4, useful: 0, wasted: 4)
    expect part("ann", video, 4, 6) == "ERR range"
    expect have("ann", video) == "OK"
    expect_both_reports(14, useful: 10, wasted: 4)
    expect send("ann", "STATUS") == "OK preloading 86"
  })
}

test "only the last download can be confirmed, and it decides whether bytes are preloads" {
  with_video(100, _ => {
    expect part("ann", video, 0, 6) == "OK 6\nabcdef"
    release("rc1")
    expect part("ann", video, 0, 3) == "OK 3\nabc"
    expect have_first("ann", video, 6) == "ERR unsent"
    expect have_first("ann", video, 3) == "OK"
    expect_report("ann", 0, useful: 0, wasted: 0)
    expect send("ann", "STATUS") == "OK incomplete 2 10"
  })
}

test "a status counts only the remaining bytes of a begun piece, until it's dropped" {
  with_video(100, _ => {
    download_part("ann", video, 0, 4)
    release("rc1")
    expect send("ann", "STATUS") == "OK incomplete 2 9"
    expect plan("ann") == [fetch_line(video), fetch_line("map")]
    expect send("ann", drop_line(video)) == "OK"
    expect send("ann", "STATUS") == "OK incomplete 2 13"
  })
}

test "a part is refused as unavailable, then as held, then by its range, then by the allowance" {
  with_video(3, _ => {
    download("ann", "map")
    expect part("ann", "unknown", 1 << 30, 1 << 30) == "ERR unavailable"
    expect part("ann", "map", 1 << 30, 1 << 30) == "ERR held"
    expect part("ann", video, 1 << 30, 1 << 30) == "ERR range"
    expect part("ann", video, 0, 11) == "ERR range"
    expect part("ann", video, 0, 10) == "ERR allowance"
    expect have_first("ann", video, 1) == "ERR unsent"
    publish("rc2", ["stub="])
    expect part("ann", "map", 0, 1) == "ERR unavailable"
    expect part("ann", "", 0, 1) == "ERR range"
  })
}

test "of a phone's parts that are asked for at once, each that's granted is charged" {
  with_video(12, token => {
    download_part("ann", video, 0, 2)
    connections = ["first", "second", "third"]
    for it in connections { expect send(it, "PHONE {token}") == "OK" }
    replies = simulate(only: [], () => tasks.map(connections, it => {
      send(it, "{part_line(video, 2, 4)}\nHAVE {id(video)} 6")
    }))

    granted = replies.count(it => it == "OK 4\ncdefOK")
    expect 1 <= granted <= 2
    expect replies.count(it => it == "ERR range\nOK" or it == "ERR allowance\nOK") == 3 - granted
    expect send("ann", "STATUS") == "OK preloading {10 - 4 * granted}"
    expect_both_reports(6, useful: 6, wasted: 0)
  })
}

test "a long part has just its own bytes, and stops if its piece is cut or marked" {
  files = each<List<Str>>(["moved={movie}"], ["!ending={movie}"], ["ending=intro"])
  wanted = movie[3..movie.size - 2]
  with_server(() => {
    expect put("intro") == "OK"
    publish("rc1", ["ending={movie}"])
    token = enroll("ann", movie.size)
    download_part("ann", movie, 0, 3)
    received = bytes_received(token, part_line(movie, 3, wanted.size), wanted, () => {
      expect send("studio", build_request("rc2", files)) == "OK"
    })

    expect if files[0].starts_with("moved") {
      received == wanted.size
    } else {
      received < movie.size / 2
    }
  })
}

fn expect_parts(phone: Str, heading: Str, lines: [Text]) {
  expect send(phone, "PLAN parts") == (["OK {heading} {lines.size}"] + lines).join("\n")
}

test "a piece that's larger than the allowance is preloaded over three nights, despite a crash" {
  with_video(4, token => {
    expect plan("ann") == [fetch_line("map")]
    expect_parts("ann", "preloading", [part_line(video, 0, 4)])
    expect part("ann", video, 0, 4) == "OK 4\nabcd"
    expect have("ann", video) == "ERR unsent"
    expect have_first("ann", video, 5) == "ERR unsent"
    for count in [4, 4, 2] { expect have_first("ann", video, count) == "OK" }

    restart_after(kill)
    reconnect(token)
    expect send("ann", "STATUS") == "OK preloading 0"
    expect_report("ann", 4, useful: 4, wasted: 0)

    move_clock(day)
    expect_parts("ann", "preloading", [part_line(video, 4, 4)])
    download_part("ann", video, 4, 4)
    move_clock(day)
    expect_parts("ann", "preloading", [part_line(video, 8, 2), part_line("map", 0, 2)])
  })
}

test "a piece that's begun before release is finished after it" {
  with_video(4, _ => {
    expect part("ann", video, 0, 4) == "OK 4\nabcd"
    expect have_first("ann", video, 3) == "OK"
    release("rc1")
    expect send("ann", "STATUS") == "OK incomplete 2 10"
    expect have_first("ann", video, 4) == "OK"
    expect send("ann", "STATUS") == "OK incomplete 2 9"

    expect_parts("ann", "released", [part_line(video, 4, 6), fetch_line("map")])
    expect part("ann", video, 4, 6) == "OK 6\nefghij"
    download("ann", "map")
    expect have_first("ann", video, 9) == "OK"
    expect send("ann", "STATUS") == "OK incomplete 1 1"
    expect have("ann", video) == "OK"
    expect send("ann", "STATUS") == "OK ready"
    expect_report("ann", 4, useful: 4, wasted: 0)
  })
}

// Asks for the video on a new connection, and hangs up after six of its bytes.
fn break_off_fetch(token: Str) {
  with_connection(phone => {
    phone.send("PHONE {token}\nFETCH {id(video)}\n")
    expect phone.read_line(100) == "OK" and phone.read_line(100) == "OK 10"
    expect phone.read_exact(6) == "abcdef"
  })
}

test "a download that broke off is resumed" {
  with_video(100, token => {
    break_off_fetch(token)
    reconnect(token)
    expect have_first("ann", video, 6) == "OK"
    expect_parts("ann", "preloading", [part_line(video, 6, 4), fetch_line("map")])
    download_part("ann", video, 6, 4)
    expect send("ann", "STATUS") == "OK preloading 86"
    expect_report("ann", 10, useful: 10, wasted: 0)
    expect part("ann", video, 0, 1) == "ERR held"
  })
}

test "a refused download changes nothing, and leaves the connection open" {
  with_video(6, _ => {
    download_part("ann", video, 0, 4)
    for (offset, length) in [(0, 2), (5, 1), (4, 7)] {
      expect part("ann", video, offset, length) == "ERR range"
    }

    expect part("ann", video, 4, 3) == "ERR allowance"
    expect fetch("ann", video) == "ERR allowance"
    expect have_first("ann", video, 5) == "ERR unsent"
    expect send("ann", "STATUS") == "OK preloading 2"
    expect_parts("ann", "preloading", [part_line(video, 4, 2)])
  })
}

test "a piece that's marked halfway is withdrawn, and starts from 0 after release" {
  with_video(100, _ => {
    download_part("ann", video, 0, 4)
    publish("rc2", ["!video/intro={video}", "world/map=map"])
    for contents in [video, "never uploaded"] {
      expect part("ann", contents, 4, 6) == "ERR unavailable"
      expect part("ann", contents, 99, 1) == "ERR unavailable"
    }

    expect_report("ann", 4, useful: 0, wasted: 4)
    expect_parts("ann", "preloading", [drop_line(video), fetch_line("map")])
    expect have_first("ann", video, 4) == "ERR unsent"

    release("rc2")
    expect part("ann", video, 4, 6) == "ERR range"
    expect_parts("ann", "released", [drop_line(video), fetch_line(video), fetch_line("map")])
  })
}

test "a begun piece doesn't jump ahead of a steadier one, and an empty one needs no room" {
  with_server(() => {
    publish("rc1", ["world/map=map", "video/intro=old", "zero/stub="])
    publish("rc2", ["world/map=map", "video/intro={video}", "zero/stub="])
    _ = enroll("ann", 100)
    download_part("ann", video, 0, 4)
    expect send("ann", "ALLOWANCE 9") == "OK"
    expect_parts("ann", "preloading", [fetch_line("map"), fetch_line(""), part_line(video, 4, 2)])
    expect send("ann", "ALLOWANCE 6") == "OK"
    expect_parts("ann", "preloading", [part_line("map", 0, 2), fetch_line("")])
  })
}

test "a malformed request about parts closes the connection" {
  request = each(
    "HAVE {id(video)} 0",
    "HAVE {id(video)} -1",
    "HAVE {id(video)} 1073741825",
    "HAVE {id(video)} all",
    "HAVE {id(video)} 1 1",
    "PART {id(video)} 4 0",
    "PART {id(video)} -1 2",
    "PART {id(video)} 0 1073741825",
    "PART {id(video)} 1073741825 1",
    "PART {id(video)} 0",
    "PLAN part",
    "PLAN parts 1",
  )
  with_video(100, _ => expect_bad("ann", request))
}

// ## Time zones

const weekdays = ["Mon", "Tue", "Wed", "Thu", "Fri"]

// Sets the server's clock to a time in UTC such as "Thu 10:00". They're all in one week.
fn set_clock(to: Str) {
  [weekday, hour] = to.words().list() else panic("that isn't a day and a time")
  date = 11 + (weekdays.find(weekday) else panic("that isn't a weekday"))
  moment = time.parse("2027-01-{date}T{hour}:00Z") else panic("that isn't a time")
  move_clock(moment - Moment.from_ms(checkpoint().at))
}

// Like `with_video`, on Monday at 15:00, with ten bytes a night in this zone.
fn with_zone(utc_offset: Int, scenario: fn(Str)) {
  with_server(() => {
    set_clock("Mon 15:00")
    publish("rc1", video_and_map)
    scenario(send("ann", "ENROLL 10 {utc_offset}").trim_prefix("OK "))
  })
}

fn set_zone(phone: Str, utc_offset: Int) { expect send(phone, "ZONE {utc_offset}") == "OK" }

fn expect_left(phone: Str, when: Str, bytes: Int) {
  set_clock(when)
  expect send(phone, "STATUS") == "OK preloading {bytes}"
}

fn fetch_video(phone: Str) { expect fetch(phone, video) == "OK 10\n{video}" }

test "a phone that moves east has its nights there" {
  with_zone(0, _ => {
    set_zone("ann", 780)
    set_clock("Thu 10:00")
    fetch_video("ann")
    for when in ["Thu 12:00", "Thu 22:59"] { expect_left("ann", when, 0) }
    expect_left("ann", "Thu 23:00", 10)
  })
}

test "a phone that moves west has its nights there, and the last zone that it sent counts" {
  with_zone(0, _ => {
    for offset in [120, -480] { set_zone("ann", offset) }
    set_clock("Thu 08:00")
    fetch_video("ann")
    for when in ["Thu 12:00", "Thu 19:59"] {
      set_clock(when)
      expect fetch("ann", "map") == "ERR allowance"
    }

    set_clock("Thu 20:00")
    expect fetch("ann", "map") == "OK 3\nmap"
    expect send("ann", "STATUS") == "OK preloading 7"
  })
}

test "sending the same zone changes nothing" {
  with_zone(60, _ => {
    expect part("ann", video, 0, 4) == "OK 4\nabcd"
    for _ in 0..2 { set_zone("ann", 60) }
    expect send("ann", "STATUS") == "OK preloading 6"
    expect_left("ann", "Tue 10:59", 6)
    expect_left("ann", "Tue 11:00", 10)
  })
}

test "a phone that changes its zone keeps its token, its pieces and its counts" {
  with_zone(0, token => {
    download("ann", "map")
    download_part("ann", video, 0, 4)
    set_clock("Thu 15:00")
    reconnect(token)
    set_zone("ann", 330)
    expect_both_reports(7, useful: 7, wasted: 0)
    expect_parts("ann", "preloading", [part_line(video, 4, 6)])
    expect fetch("ann", "map") == "ERR held"
  })
}

test "a new zone survives a crash, and is only that phone's" {
  with_zone(0, ann => {
    bo = enroll("bo", 10)
    set_zone("ann", 345)
    restart_after(kill)
    reconnect(ann)
    expect send("bo again", "PHONE {bo}") == "OK"

    set_clock("Thu 05:00")
    for phone in ["ann", "bo again"] { fetch_video(phone) }
    for phone in ["ann", "bo again"] { expect_left(phone, "Thu 06:14", 0) }
    expect_left("ann", "Thu 06:15", 10)
    expect_left("bo again", "Thu 06:15", 0)
    expect_left("bo again", "Thu 12:00", 10)
  })
}

test "a zone that's malformed, or isn't a phone's, closes the connection and changes nothing" {
  with_zone(0, token => {
    for offset in [-720, 840, 0] { set_zone("ann", offset) }
    for request in ["ZONE 841", "ZONE -721", "ZONE 1.5", "ZONE", "ZONE 60 60"] {
      expect_bad("ann", request)
      reconnect(token)
    }

    for connection in ["studio", "stranger"] { expect_bad(connection, "ZONE 60") }
    set_clock("Thu 05:00")
    fetch_video("ann")
    expect_left("ann", "Thu 11:59", 0)
    expect_left("ann", "Thu 12:00", 10)
  })
}

test "after release, a zone makes no difference" {
  with_zone(0, _ => {
    release("rc1")
    download("ann", "map")
    set_zone("ann", 540)
    expect send("ann", "STATUS") == "OK incomplete 1 10"
    download("ann", video)
    set_zone("ann", -300)
    expect send("ann", "STATUS") == "OK ready"
  })
}

test "a phone can't have tonight's allowance again by naming a zone where noon has passed" {
  with_zone(-720, _ => {
    fetch_video("ann")
    set_clock("Mon 23:30")
    for offset in [840, -720, 0, 780, -690, 840] {
      set_zone("ann", offset)
      expect fetch("ann", "map") == "ERR allowance"
    }
  })
}

test "a phone that keeps naming a zone where it's nearly noon gets one allowance a day" {
  with_zone(0, _ => {
    fetch_video("ann")
    var hours_with_downloads = List<Int>()
    for hour in 15..87 {  // Since Monday began.
      set_zone("ann", 11 * 60 - hour % 24 * 60)
      move_clock(1h)
      if fetch("ann", video) != "ERR allowance" { hours_with_downloads.push(hour + 1) }
    }

    expect hours_with_downloads == [36, 60, 84]
  })
}

test "a phone that always leaves a zone before noon comes there gets one allowance a day" {
  with_zone(0, _ => {
    for weekday in ["Tue", "Wed", "Thu"] {
      fetch_video("ann")
      set_zone("ann", -360)
      set_clock("{weekday} 09:00")
      set_zone("ann", 360)
      expect fetch("ann", video) == "ERR allowance"
      set_clock("{weekday} 15:00")
      set_zone("ann", 0)
    }
  })
}

test "connections that change a phone's zone and fetch at once share one allowance" {
  with_zone(0, token => {
    zones = [780, -720, 840]
    for zone in zones { expect send("{zone}", "PHONE {token}") == "OK" }
    set_clock("Mon 23:30")
    replies = simulate(only: [], () => tasks.map(zones, zone => {
      set_zone("{zone}", zone)
      part("{zone}", video, 0, 4)
    }))

    expect replies.sorted() == ["ERR allowance", "OK 4\nabcd", "OK 4\nabcd"]
    expect send("ann", "STATUS") == "OK preloading 2"
  })
}

// ## What a phone can learn

test "how a withheld file changes doesn't show in the order of a plan" {
  ending = each("!story/end=twist", "!story/end=new twist")
  with_server(() => {
    publish("rc1", ["story/intro=hello", "ui/font=serif", "!story/end=twist"])
    publish("rc2", ["story/intro=hello", "ui/font=serif", ending])
    _ = enroll("ann", 100)
    expect plan("ann") == [fetch_line("hello"), fetch_line("serif")]
  })
}

test "the forecast has the withheld files too, in the order of paths" {
  with_server(() => {
    publish("rc1", ["!a=twist", "b=hello", "!c=teaser"])
    publish("rc2", ["a=new twist", "b=hello", "c=teaser"])
    expect send("studio", "FORECAST") == "OK 3\n33.33 withheld a\n77.77 open b\n66.66 withheld c"
  })
}

test "a report doesn't show whether a piece was withheld or cut" {
  files = each<List<Str>>(["intro=hello", "!ending=twist"], ["intro=hello"])
  with_server(() => {
    publish("rc1", ["ending=twist"])
    _ = enroll("ann", 100)
    download("ann", "twist")
    publish("rc2", files)
    expect_both_reports(5, useful: 0, wasted: 5)
  })
}

// With so few, files often share a folder, a path or their bytes.
const few_paths = ["a/1", "a/2", "a/3", "b/1", "b/2"]
const few_pieces = ["p", "qq", "rrr", "ssss", "ttttt", "uuuuuu", "vvvvvvv", "wwwwwwww"]

type PieceNumber = Int where 0 <= it < 8
type PathNumber = Int where 0 <= it < 5

// A candidate, and what the phone then downloads and drops.
data Round {
  files: [PieceNumber?; 5],
  marked: PathNumber?,
  downloaded: [PieceNumber; 2],
  begun: PieceNumber,
  dropped: PieceNumber,
}

// A build can't be empty, so each has one file that's never withheld.
fn Round.all_files(self) -> List<Text> {
  var files: List<Text> = ["readme=readme"]
  for at, slot in @files {
    piece = slot else continue
    files.push("{if @marked == at { "!" } else { "" }}{few_paths[at]}={few_pieces[piece]}")
  }

  files
}

// Makes every kind of request, about every piece, and returns all the replies.
fn Round.probe(self, phone: Str) -> Text {
  var requests: List<Text> = ["REPORT", "ALLOWANCE 100", "PLAN", "ALLOWANCE 12", "PLAN", "MANIFEST"]
  for at, piece in few_pieces {
    if @downloaded.has(at) { requests.append(["FETCH {id(piece)}", "HAVE {id(piece)}"]) }
  }

  begun = few_pieces[@begun]
  requests.append([part_line(begun, 0, 1), "HAVE {id(begun)} 1", "PLAN parts"])
  requests.append([drop_line(few_pieces[@dropped]), "STATUS", "REPORT", "ALLOWANCE 0"])
  for piece in few_pieces {
    requests.append(["FETCH {id(piece)}", "HAVE {id(piece)}"])
    requests.append([part_line(piece, 1, 1), "HAVE {id(piece)} 1"])
  }

  send(phone, requests.join("\n"))
}

test "before release, a phone gets the replies that it would if no withheld file existed" (
  rounds: [Round; 4],
) {
  set_time_limit(120s)
  var open_files = List<List<Text>>(), replies = List<Text>()
  with_server(() => {
    _ = enroll("ann", 0)
    for at, round in rounds {
      files = round.all_files()
      publish("rc{at}", files.map(file => file[..]))
      hidden = withheld_paths()
      open_files.push(files.filter(file => not hidden.has(file.trim_prefix("!").cut('=').0)))
      replies.push(round.probe("ann"))
      move_clock(day)
    }
  })

  with_server(() => {
    _ = enroll("ann", 0)
    for at, round in rounds {
      publish("rc{at}", open_files[at].map(file => file[..]))
      expect round.probe("ann") == replies[at]
      move_clock(day)
    }
  })
}

// ## Lost pieces

const whole_game: List<Str> = [
  "art/map=trees", "art/map2=trees", "code/main=v1", "!story/end=twist",
]

fn file_of(contents: Str) -> Text { "data/pieces/{id(contents)}" }

// The reply that asks for these pieces.
fn missing(pieces: [Str]) -> Text {
  (["MISSING {pieces.size}"] + pieces.map(contents => id(contents))).join("\n")
}

test "a build with lost pieces gets MISSING until they're uploaded again, even if it's a repeat" {
  with_server(() => {
    publish("rc1", whole_game)
    remove_file(file_of("trees"))
    write_file(file_of("v1"), "v")
    for name in ["rc2", "rc1"] {
      expect send("studio", build_request(name, whole_game)) == missing(["trees", "v1"])
    }

    expect send("studio", "FORECAST").lines()[1..].map(line => line[..5]) == ["50.00"; 4]
    expect send("studio", "RELEASE rc2") == "ERR unknown"
    expect send("studio", build_request("rc1", ["art/map=trees"])) == "ERR exists"

    expect put("trees") == "OK"
    expect send("studio", build_request("rc2", whole_game)) == missing(["v1"])
    expect put("v1") == "OK"
    expect send("studio", build_request("rc2", whole_game)) == "OK"
  })
}

test "a build isn't released while it has a lost piece, even a withheld one" {
  with_server(() => {
    publish("rc1", whole_game)
    write_file(file_of("twist"), "twist!")
    restart_after(kill)
    reply = write_bytes("studio", "RELEASE rc1\n", 1s)
    expect reply.bytes() == "{missing(["twist"])}\n" and not reply.is_closed()

    _ = enroll("ann", 10)
    expect send("ann", "STATUS") == "OK preloading 10"
    expect fetch("ann", "twist") == "ERR unavailable"
    expect send("studio", build_request("rc2", ["art/map=trees", "code/main=v1"])) == "OK"

    expect put("twist") == "OK"
    release("rc1")
    expect send("ann", "STATUS") == "OK incomplete 3 12"
  })
}

test "a mark counts only once its build is accepted" {
  marked = ["art/map=trees", "!story/end=twist"]
  with_server(() => {
    publish("rc1", ["art/map=trees", "story/end=twist"])
    remove_file(file_of("trees"))
    expect send("studio", build_request("rc1", marked)) == "ERR exists"
    expect send("studio", build_request("rc2", marked)) == missing(["trees"])
    _ = enroll("ann", 10)
    expect fetch("ann", "twist") == "OK 5\ntwist"

    expect put("trees") == "OK"
    expect send("studio", build_request("rc2", marked)) == "OK"
    expect fetch("ann", "twist") == "ERR unavailable"
  })
}

test "a lost piece gets ERR down ahead of any refusal but unavailable" {
  with_server(() => {
    publish("rc1", ["art/map=trees", "code/main=v1", "!story/end=twist"])
    token = enroll("ann", 2)
    download("ann", "v1")
    for contents in ["trees", "v1", "twist"] { remove_file(file_of(contents)) }
    expect fetch("ann", "twist") == "ERR unavailable"

    // With their files, these would be refused as held, by the allowance and by their range.
    for request in ["FETCH {id("v1")}", "FETCH {id("trees")}", part_line("trees", 3, 1)] {
      expect_last_reply("ann", request, "ERR down")
      reconnect(token)
    }
  })
}

test "after release, sending the final build again finds its lost pieces" {
  with_server(() => {
    publish("rc1", whole_game)
    release("rc1")
    remove_file(file_of("trees"))
    release("rc1")
    expect send("studio", build_request("rc2", whole_game)) == "ERR released"
    expect send("studio", build_request("rc1", whole_game)) == missing(["trees"])
    expect put("trees") == "OK"
    expect send("studio", build_request("rc1", whole_game)) == "OK"
  })
}

test "a release that races with an upload and another build is whole, or can be sent again" {
  with_server(() => {
    publish("rc1", whole_game)
    remove_file(file_of("trees"))
    for it in ["builder", "releaser"] { expect send(it, "STUDIO {studio_token}") == "OK" }
    requests = [
      ("studio", "PUT {id("trees")} 5\ntrees"),
      ("builder", "{build_request("rc2", ["code/main=v1"])}\n"),
      ("releaser", "RELEASE rc1\n"),
    ]

    replies = simulate(only: [], () => tasks.map(requests, ((by, text)) => send_raw(by, text)))
    _ = enroll("ann", 0)
    if replies[2] == "OK" {
      expect replies[1] == "OK" or replies[1] == "ERR released"
      download("ann", "trees")
    } else {
      expect replies == ["OK", "OK", missing(["trees"])]
      expect send("ann", "MANIFEST") == "ERR early"
      release("rc1")
    }
  })
}

// With so few, steps often name the same piece or build.
const studio_pieces = ["", "v1", "trees"]

type StudioPiece = Int where 0 <= it < 3
type BuildNumber = Int where 0 <= it < 2
type FileSize = Int where 0 <= it <= 6

type StudioStep =
  | put(StudioPiece)
  | remove(StudioPiece)
  | overwrite(StudioPiece, FileSize)
  | build(BuildNumber, pieces: [StudioPiece; 3], is_marked: Bool)
  | send_again(BuildNumber)
  | release(BuildNumber)

// What the studio has been told OK for. Each build is a list of files, in the order of paths.
data Studio {
  uploads: Set<Text> = Set(),
  builds: Map<Int, List<Text>> = Map(),
  final: BuildNumber? = none,
}

// The reply to a request for these files that isn't refused, going by what's on the disk now.
fn Studio.verdict_on(self, files: [Text]) -> Text {
  var needed = List<Str>()
  for file in files {
    contents = file.cut('=').1 else ""
    is_whole = @uploads.has(contents) and read_file(file_of(contents))?.size == contents.size
    if not is_whole { needed.push_unique(contents) }
  }

  if needed.is_empty() { "OK" } else { missing(needed) }
}

fn Studio.send_build(edit self, number: BuildNumber, files: [Text]) {
  expected = match @builds.get(number) {
    some(earlier) if earlier != files => "ERR exists"
    none if @final is not none => "ERR released"
    else => @verdict_on(files)
  }

  forecast = send("studio", "FORECAST")
  expect send("studio", build_request("rc{number}", files.reversed().map(it => it[..]))) == expected
  if expected == "OK" and not @builds.has(number) {
    @builds[number] = files
  } else {
    expect send("studio", "FORECAST") == forecast
  }
}

fn Studio.send_release(edit self, number: BuildNumber) {
  expected = match (@final, @builds.get(number)) {
    (some(final), _) => if final == number { "OK" } else { "ERR released" }
    (none, none) => "ERR unknown"
    (none, some(files)) => @verdict_on(files)
  }

  expect send("studio", "RELEASE rc{number}") == expected
  if expected == "OK" { @final = number }
  expect (send("ann", "MANIFEST") == "ERR early") == (@final is none)
}

fn Studio.take_step(edit self, step: StudioStep) {
  match step {
    :put(piece) => {
      expect put(studio_pieces[piece]) == "OK"
      @uploads.add(studio_pieces[piece])
    }
    :remove(piece) => remove_file(file_of(studio_pieces[piece]))
    :overwrite(piece, size) => write_file(file_of(studio_pieces[piece]), "x".repeat(size))
    :build(number, [a, b, c], is_marked) => {
      last = "{if is_marked { "!" } else { "" }}c={studio_pieces[c]}"
      @send_build(number, ["a={studio_pieces[a]}", "b={studio_pieces[b]}", last])
    }
    :send_again(number) => if @builds.get(number) is some(files) { @send_build(number, copy files) }
    :release(number) => @send_release(number)
  }
}

test "whatever happens to the files, the studio is told OK just when a build's pieces are whole" (
  first: [StudioPiece; 3],
  is_marked: Bool,
  steps: [StudioStep; 12],
) {
  set_time_limit(120s)
  with_server(() => {
    _ = enroll("ann", 0)
    var model = Studio {}
    for piece in first { model.take_step(:put(piece)) }
    model.take_step(:build(0, first, is_marked))
    for step in steps { model.take_step(step) }
  })
}

// ## Failures

test "builds, marks, holdings and allowances survive a power failure" {
  with_server(() => {
    publish("rc1", ["art=trees", "code=v1", "!ending=twist"])
    token = enroll("ann", 100)
    for contents in ["trees", "v1"] { download("ann", contents) }
    publish("rc2", ["art=trees", "code=v2", "ending=twist"])
    forecast = send("studio", "FORECAST")

    restart_after(power_loss)
    reconnect(token)
    expect send("studio", "FORECAST") == forecast
    expect send("ann", "STATUS") == "OK preloading 93"
    expect plan("ann") == [drop_line("v1"), fetch_line("v2")]
    expect fetch("ann", "twist") == "ERR unavailable"
    release("rc2")

    restart_after(power_loss)
    reconnect(token)
    for contents in ["v2", "twist"] { download("ann", contents) }
    expect send("ann", "STATUS") == "OK ready"
    expect_report("studio", 7, useful: 5, wasted: 2)
  })
}

test "an upload that breaks off or is wrong doesn't damage the piece" {
  with_server(() => {
    publish("rc1", ["art=trees"])
    expect send_raw("studio", "PUT {id("trees")} 5\nweeds") == "ERR mismatch"
    expect send_raw("studio", "PUT {id("trees")} 5\ntre") == ""
    close("studio")
    _ = enroll("ann", 100)
    download("ann", "trees")
  })
}

test "a piece whose file has been cut short isn't sent, until it's uploaded again" {
  with_server(() => {
    publish("rc1", ["art=trees"])
    token = enroll("ann", 100)
    write_file(file_of("trees"), "tre")
    expect fetch("ann", "trees") == "ERR down"
    reconnect(token)
    expect put("trees") == "OK"
    download("ann", "trees")
  })
}

test "a piece whose file can't be sent costs no allowance, and can't be confirmed" {
  is_missing = each(true, false)
  with_server(() => {
    publish("rc1", ["art=trees"])
    token = enroll("ann", 5)
    file = file_of("trees")
    if is_missing { remove_file(file) } else { write_file(file, "tre") }
    expect fetch("ann", "trees") == "ERR down"

    reconnect(token)
    expect send("ann", "STATUS") == "OK preloading 5"
    expect have("ann", "trees") == "ERR unsent"
    expect put("trees") == "OK"
    download("ann", "trees")
  })
}

test "a piece isn't sent if its charge can't be saved" {
  with_server(() => {
    publish("rc1", ["art=trees"])
    token = enroll("ann", 5)
    set_disk_fault(:full)
    expect fetch("ann", "trees") == "ERR down"
    set_disk_fault(:ok)
    reconnect(token)
    download("ann", "trees")
  })
}

// The rest run many times, each with a different crash or disk fault inside `simulate`.
test "whatever fails, a published build is whole, and an acknowledged one is kept" {
  set_time_limit(120s)
  with_server(() => {
    token = enroll("ann", 100)
    expect put("twist") == "OK"
    reply = simulate(() => {
      _ = put("trees")
      send("studio", build_request("rc1", ["art=trees", "!ending=twist"]))
    })

    reconnect(token)
    expect fetch("ann", "twist") == "ERR unavailable"
    if reply == "OK" or send("studio", "FORECAST") != "OK 0" { download("ann", "trees") }
  })
}

test "whatever fails, an acknowledged confirmation is kept, and a retry counts once" {
  set_time_limit(120s)
  with_server(() => {
    publish("rc1", ["art=trees"])
    token = enroll("ann", 100)
    expect fetch("ann", "trees") == "OK 5\ntrees"
    reply = simulate(() => have("ann", "trees"))

    reconnect(token)
    if reply == "OK" { expect_report("ann", 5, useful: 5, wasted: 0) }
    expect have("ann", "trees") == "OK"
    expect_both_reports(5, useful: 5, wasted: 0)
  })
}

test "whatever fails, a piece that was sent has been charged" {
  set_time_limit(120s)
  with_server(() => {
    publish("rc1", ["art=trees"])
    token = enroll("ann", 7)
    reply = simulate(() => fetch("ann", "trees"))

    reconnect(token)
    if reply.starts_with("OK") { expect send("ann", "STATUS") == "OK preloading 2" }
  })
}

test "whatever fails, an acknowledged count is kept, and a part that was sent has been charged" {
  set_time_limit(120s)
  with_video(100, token => {
    expect part("ann", video, 0, 4) == "OK 4\nabcd"
    (confirmed, sent) = simulate(() => (have_first("ann", video, 4), part("ann", video, 4, 3)))

    reconnect(token)
    if confirmed == "OK" { expect part("ann", video, 0, 1) == "ERR range" }
    if sent.starts_with("OK 3") { expect send("ann", "STATUS") == "OK preloading 93" }
    expect have_first("ann", video, 4) == "OK"
    expect_both_reports(4, useful: 4, wasted: 0)
  })
}

test "whatever fails, an acknowledged zone is kept, and so is what was spent" {
  set_time_limit(120s)
  with_zone(0, token => {
    fetch_video("ann")
    reply = simulate(() => send("ann", "ZONE 780"))

    reconnect(token)
    expect_left("ann", "Tue 11:59", 0)
    if reply == "OK" { expect_left("ann", "Tue 22:59", 0) }
    expect_left("ann", "Tue 23:00", 10)
  })
}

test "whatever fails, a phone that was told to drop a piece isn't ready without it" {
  set_time_limit(120s)
  with_server(() => {
    publish("rc1", ["code=v1"])
    token = enroll("ann", 100)
    download("ann", "v1")
    publish("rc2", ["code=v2"])
    reply = simulate(() => send("ann", "PLAN"))

    reconnect(token)
    release("rc1")
    if reply.contains("DROP") { expect send("ann", "STATUS") == "OK incomplete 1 2" }
  })
}

test "whatever fails, a release is whole or hasn't happened, and an acknowledged one is kept" {
  set_time_limit(120s)
  with_server(() => {
    publish("rc1", ["!ending=twist"])
    publish("rc2", ["code=v2"])
    token = enroll("ann", 100)
    reply = simulate(() => send("studio", "RELEASE rc1"))

    reconnect(token)
    if reply == "OK" or send("ann", "MANIFEST") != "ERR early" {
      expect send("studio", "RELEASE rc2") == "ERR released"
      expect plan("ann") == [fetch_line("twist")]
    } else {
      expect plan("ann") == [fetch_line("v2")]
    }
  })
}
