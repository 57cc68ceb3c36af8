// The steps that several subjects' tests share. A piece is named by its contents.
import codec
import net
import sha256
import time
import server/listener
import server/scenarios { checkpoint, close, move_clock, start, write_bytes }
import ../main { with_server }

// ## Requests and replies

pub const studio_token = "0123456789abcdef0123456789abcdef"

// Sends a request on the named connection, which stays open. Returns the reply, which is empty if
// there wasn't one.
pub fn send(connection: Str, request: Str) -> Text { send_raw(connection, "{request}\n") }

pub fn send_raw(connection: Str, text: Str) -> Text {
  write_bytes(connection, text, 10s).bytes().utf8_lossy().trim_end()
}

// Sends a request that should get just this reply, and then have its connection closed.
pub fn expect_last_reply(connection: Str, request: Str, expected: Str) {
  reply = write_bytes(connection, "{request}\n", 1s)
  expect reply.bytes() == "{expected}\n" and reply.is_closed()
}

pub fn expect_bad(connection: Str, request: Str) {
  expect_last_reply(connection, request, "ERR bad")
}

// Lends a connection of its own to a test that has to control how a reply is read.
pub fn with_connection<T: Owned, E>(talk: fn(edit listener.Connection) -> T fails E) -> T {
  socket = net.connect("127.0.0.1", 8090)
  var connection = listener.wrap_outgoing(socket.id(), 10s)
  talk(edit connection)
}

// The digest of a piece with these contents.
pub fn id(contents: Str) -> Text { codec.hex(sha256.sha256(contents)) }

// ## Signing in

pub fn sign_in_studio() { expect send("studio", "STUDIO {studio_token}") == "OK" }

// Enrolls a phone on the named connection, and returns its token.
pub fn enroll(phone: Str, per_night: Int) -> Text {
  send(phone, "ENROLL {per_night} 0").strip_prefix("OK ") else panic("it wasn't enrolled")
}

pub fn reconnect_studio() {
  close("studio")
  sign_in_studio()
}

// Signs the studio and the phone "ann" in again, since their connections may have been cut.
pub fn reconnect(token: Str) {
  close("ann")
  reconnect_studio()
  expect send("ann", "PHONE {token}") == "OK"
}

// Stops the server in this way, starts it on the same disk, and signs the studio in again.
pub fn restart_after(stop: fn()) {
  stop()
  start([])
  reconnect_studio()
}

// ## The studio

pub fn put(contents: Str) -> Text {
  send_raw("studio", "PUT {id(contents)} {contents.size}\n{contents}")
}

// Each of the files is a path and its contents, as in "maps/forest=trees". A "!" before
// the path marks it as withheld.
pub fn build_request(name: Str, files: [Str]) -> Text {
  var request = "BUILD {name} {files.size}"
  for file in files {
    (path, contents) = file.cut('=')
    mark = if path.starts_with("!") { "withheld" } else { "open" }
    request.add("\n{id(contents else "")} {mark} {path.trim_prefix("!")}")
  }

  request
}

// Uploads a build's files, and publishes it.
pub fn publish(name: Str, files: [Str]) {
  for file in files { expect put(file.cut('=').1 else "") == "OK" }
  expect send("studio", build_request(name, files)) == "OK"
}

pub fn release(name: Str) { expect send("studio", "RELEASE {name}") == "OK" }

pub fn withheld_paths() -> List<Text> {
  send("studio", "FORECAST").lines().filter_map(line => Text(try line.cut_text(" withheld ").1))
}

// ## Plans

pub fn plan(phone: Str) -> List<Text> { send(phone, "PLAN").lines()[1..].map(line => Text(line)) }

pub fn expect_parts(phone: Str, heading: Str, lines: [Text]) {
  expect send(phone, "PLAN parts") == (["OK {heading} {lines.size}"] + lines).join("\n")
}

// A plan's line for the piece with these contents.
pub fn fetch_line(contents: Str) -> Text { "FETCH {id(contents)} {contents.size}" }

// A request for part of a piece, which is also a plan's line for it.
pub fn part_line(contents: Str, offset: Int, length: Int) -> Text {
  "PART {id(contents)} {offset} {length}"
}

pub fn drop_line(contents: Str) -> Text { "DROP {id(contents)}" }

// ## Downloads

pub fn fetch(phone: Str, contents: Str) -> Text { send(phone, "FETCH {id(contents)}") }

pub fn have(phone: Str, contents: Str) -> Text { send(phone, "HAVE {id(contents)}") }

// Fetches a piece, and confirms it.
pub fn download(phone: Str, contents: Str) {
  expect fetch(phone, contents) == "OK {contents.size}\n{contents}"
  expect have(phone, contents) == "OK"
}

pub fn part(phone: Str, contents: Str, offset: Int, length: Int) -> Text {
  send(phone, part_line(contents, offset, length))
}

pub fn have_first(phone: Str, contents: Str, count: Int) -> Text {
  send(phone, "HAVE {id(contents)} {count}")
}

// Gets part of a piece, and confirms it.
pub fn download_part(phone: Str, contents: Str, offset: Int, length: Int) {
  end = offset + length
  expect part(phone, contents, offset, length) == "OK {length}\n{contents[offset..end]}"
  expect have_first(phone, contents, end) == "OK"
}

pub const movie = "frame 01".repeat(1 << 17)

// A phone starts a download that should bring the expected bytes, and pauses while the studio does
// something. Returns how many of them it gets in all.
pub fn bytes_received(token: Str, request: Str, expected: Str, meanwhile: fn()) -> Int {
  with_connection(phone => {
    phone.send("PHONE {token}\n{request}\n")
    expect phone.read_line(100) == "OK"
    expect phone.read_line(100) == "OK {expected.size}"
    meanwhile()

    var received = List<u8>()
    while received.size < expected.size {
      received.append(phone.read_some(movie.size) catch :aborted { break })
    }

    expect expected.bytes.starts_with(received)
    received.size
  })
}

// ## Reports

pub fn expect_report(connection: Str, confirmed: Int, useful: Int, wasted: Int) {
  expect send(connection, "REPORT") == "OK confirmed {confirmed} useful {useful} wasted {wasted}"
}

// Checks the report of the phone "ann" and the studio's, when no other phone has preloaded.
pub fn expect_both_reports(confirmed: Int, useful: Int, wasted: Int) {
  for connection in ["ann", "studio"] { expect_report(connection, confirmed, useful, wasted) }
}

// ## A launch with a video and a map

pub const video = "abcdefghij"
const video_and_map: List<Str> = ["video/intro={video}", "world/map=map"]

// Publishes the video and the map as rc1, and enrolls the phone "ann". The scenario gets its token.
pub fn with_video(per_night: Int, scenario: fn(Str)) {
  with_server(() => {
    publish("rc1", video_and_map)
    scenario(enroll("ann", per_night))
  })
}

pub fn fetch_video(phone: Str) { expect fetch(phone, video) == "OK 10\n{video}" }

// ## Time zones

const weekdays = ["Mon", "Tue", "Wed", "Thu", "Fri"]

// Sets the server's clock to a time in UTC such as "Thu 10:00". They're all in one week.
pub fn set_clock(to: Str) {
  [weekday, hour] = to.words().list() else panic("that isn't a day and a time")
  date = 11 + (weekdays.find(weekday) else panic("that isn't a weekday"))
  moment = time.parse("2027-01-{date}T{hour}:00Z") else panic("that isn't a time")
  move_clock(moment - Moment.from_ms(checkpoint().at))
}

// Like `with_video`, on Monday at 15:00, with ten bytes a night in this zone.
pub fn with_zone(utc_offset: Int, scenario: fn(Str)) {
  with_server(() => {
    set_clock("Mon 15:00")
    publish("rc1", video_and_map)
    scenario(send("ann", "ENROLL 10 {utc_offset}").trim_prefix("OK "))
  })
}

pub fn expect_left(phone: Str, when: Str, bytes: Int) {
  set_clock(when)
  expect send(phone, "STATUS") == "OK preloading {bytes}"
}
