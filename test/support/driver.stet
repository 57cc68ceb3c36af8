// Plays a studio and its phones against the built server.
import codec
import exec
import io
import net
import settings
import sha256 { Sha256 }
import tasks
import server/listener { Connection }

pub const studio_token: Literal = "0123456789abcdef0123456789abcdef"
pub const largest_allowance = 1 << 40
const build_entries = 50_000
const movie_chunk_size = 1 << 20
const secret = "the butler did it"

pub data Sizes { pieces: Int, largest_piece: Int, phones: Int }

pub fn launch(sizes: Sizes) {
  port = settings.port("PORT") else panic("PORT isn't set")
  first_server = start_server(port)
  movie = call(port, "STUDIO {studio_token}", studio => {
    for n in 0..sizes.pieces { upload(edit studio, "piece {n}") }
    for contents in ["patched", secret] { upload(edit studio, contents) }
    digest = upload_movie(edit studio, sizes.largest_piece)
    publish(edit studio, "rc1", sizes, digest, first_piece: "piece 0")
    digest
  })

  preloaded = sizes.largest_piece + List.filled_by(sizes.pieces, n => "piece {n}".size).sum()
  tokens = tasks.map_index(
    sizes.phones,
    _ => with_new_phone(port, largest_allowance, (phone, token) => {
      if follow_plan(edit phone) != preloaded { panic("the wrong pieces were preloaded") }
      for zone in [840, -720] { expect_reply(edit phone, "ZONE {zone}", "OK") }
      expect_reply(edit phone, "FETCH {id(secret)}", "ERR unavailable")
      Text(token)
    }),
  )

  var halfway = preload_halves(port, movie, sizes.largest_piece)
  call(port, "STUDIO {studio_token}", studio => {
    studio.send("PUT {id("unfinished")} {2 << 20}\n{"x".repeat(1 << 20)}")
    while not has_draft() { _ = tasks.sleep(10ms) }
    _ = exec.stop(first_server, :kill, 10s)
  })

  server = start_server(port)
  if has_draft() { panic("an unfinished upload was left on the disk") }
  call(port, "STUDIO {studio_token}", studio => {
    publish(edit studio, "rc2", sizes, movie, first_piece: "patched")
    io.remove("data/pieces/{id("patched")}")
    if list(edit studio, "RELEASE rc2") != [id("patched")] { panic("a lost piece wasn't listed") }
    upload(edit studio, "patched")
    expect_reply(edit studio, "RELEASE rc2", "OK")
    wasted = sizes.phones * "piece 0".size + "piece 0".size / 2
    confirmed = sizes.phones * preloaded + halfway.preloaded
    report = "OK confirmed {confirmed} useful {confirmed - wasted} wasted {wasted}"
    expect_reply(edit studio, "REPORT", report)
  })

  _ = tasks.map(tokens, token => call(port, "PHONE {token}", phone => {
    if follow_plan(edit phone) != "patched".size + secret.size { panic("the wrong remainder") }
    expect_reply(edit phone, "STATUS", "OK ready")
    if list(edit phone, "MANIFEST").size != build_entries { panic("the manifest is incomplete") }
  }))

  remainder = preloaded - halfway.preloaded - "piece 0".size.ceil_div(2)
  call(port, "PHONE {halfway.token}", phone => {
    expect_reply(edit phone, "ZONE 330", "OK")
    downloaded = follow_parts(edit phone, edit halfway.hashes)
    if downloaded != remainder + "patched".size + secret.size { panic("the wrong parts remained") }
    expect_reply(edit phone, "STATUS", "OK ready")
  })

  stop_server(server)
}

pub fn start_server(
  port: net.Port,
  memory_limit: Literal? = none,
  data: Literal = "data",
) -> exec.Child {
  program = Env.get("PROGRAM") else panic("PROGRAM isn't set")
  command = exec.any_program(program, ["--listen", "127.0.0.1:{port}", "--data", data])
  var variables: List<exec.EnvVar> = [
    exec.EnvVar { name: "STUDIO_TOKENS", value: "ci:{studio_token}" },
  ]
  if memory_limit is some(bytes) {
    variables.push(exec.EnvVar { name: "STET_MEMORY", value: "{bytes}" })
  }

  start = exec.Start { output: :pipe, error: :inherit, settings: variables }
  :started(server) = exec.start(command, start) else panic("the server didn't start")
  if Exec.stream(server, :output)?.next() is none { panic("the server didn't start") }
  server
}

pub fn stop_server(server: exec.Child) {
  if exec.stop(server, :term, 10s) is not :exited(0) { panic("the server didn't stop cleanly") }
}

fn has_draft() -> Bool { io.list_names("data/pieces").any(name => name.size != 64) }

// ## Connections

// The connection only works while its socket is open.
pub data Link { socket: net.Conn, connection: Connection }

fn connect(port: net.Port) -> Link {
  socket = net.connect("127.0.0.1", port)
  connection = listener.wrap_outgoing(socket.id(), 60s)
  Link { socket, connection }
}

pub fn sign_in(port: net.Port, greeting: Str) -> Link {
  var link = connect(port)
  expect_reply(edit link.connection, greeting, "OK")
  link
}

// Signs in on a new connection, which is closed afterward.
pub fn call<T: Owned, E>(
  port: net.Port,
  greeting: Str,
  talk: fn(edit Connection) -> T fails E,
) -> T {
  var link = sign_in(port, greeting)
  talk(edit link.connection)
}

// Enrolls a phone on a new connection, which is closed afterward. `talk` also gets its token.
pub fn with_new_phone<T: Owned, E>(
  port: net.Port,
  per_night: Int,
  talk: fn(edit Connection, Str) -> T fails E,
) -> T {
  var link = connect(port)
  reply = ask(edit link.connection, "ENROLL {per_night} 0")
  talk(edit link.connection, reply.strip_prefix("OK ") else panic("the phone wasn't enrolled"))
}

// ## Requests

pub fn next_line(edit connection: Connection) -> Text { connection.read_line(1_024).utf8_lossy() }

pub fn ask(edit connection: Connection, request: Str) -> Text {
  connection.send("{request}\n")
  next_line(edit connection)
}

pub fn expect_reply(edit connection: Connection, request: Str, expected: Str) {
  reply = ask(edit connection, request)
  if reply != expected {
    panic("{request.first_bytes(80)} gave {reply}, and not {expected}")
  }
}

fn list(edit connection: Connection, request: Str) -> List<Text> {
  count = ask(edit connection, request).words().last()?.to_int() else panic("{request} failed")
  var lines = List<Text>()
  for _ in 0..count { lines.push(next_line(edit connection)) }
  lines
}

// ## The studio

pub fn id(contents: Str) -> Text { codec.hex(sha256.sha256(contents)) }

pub fn upload(edit studio: Connection, contents: Str) {
  studio.send("PUT {id(contents)} {contents.size}\n{contents}")
  if next_line(edit studio) != "OK" { panic("an upload was refused") }
}

// Uploads a large piece, and returns its digest.
fn upload_movie(edit studio: Connection, size: Int) -> Text {
  chunk = Random.bytes(movie_chunk_size)
  var hash = Sha256.new()
  for _ in 0..size / movie_chunk_size { hash.add(chunk) }
  digest = codec.hex(hash.digest())
  studio.send("PUT {digest} {size}\n")
  for _ in 0..size / movie_chunk_size { studio.send(chunk) }
  if next_line(edit studio) != "OK" { panic("the large upload was refused") }
  digest
}

// Publishes a build with as many paths as there can be, each as long as it can be.
fn publish(edit studio: Connection, name: Str, sizes: Sizes, movie: Str, first_piece: Str) {
  var request = "BUILD {name} {build_entries}\n{movie} open movie\n{id(secret)} withheld ending"
  for at in 0..build_entries - 2 {
    n = at % sizes.pieces
    digest = if n == 0 { id(first_piece) } else { id("piece {n}") }
    request.add("\n{digest} open {"{at % 100}/{at}".pad_end(255, 'x')}")
  }

  expect_reply(edit studio, request, "OK")
}

// ## A phone

// Does what the plan says, and returns the number of bytes that it downloaded.
fn follow_plan(edit phone: Connection) -> Int {
  var downloaded = 0
  for line in list(edit phone, "PLAN") {
    match line.words().list() {
      ["DROP", _] => expect_reply(edit phone, line, "OK")
      ["FETCH", digest, size] => {
        downloaded += download(edit phone, digest, size.to_int() else panic("no size in {line}"))
      }
      else => panic("a plan had the line {line}")
    }
  }

  downloaded
}

pub fn download(edit phone: Connection, digest: Str, size: Int) -> Int {
  expect_reply(edit phone, "FETCH {digest}", "OK {size}")
  var hash = Sha256.new()
  read_into(edit phone, edit hash, size)
  if codec.hex(hash.digest()) != digest { panic("a piece arrived damaged") }
  expect_reply(edit phone, "HAVE {digest}", "OK")
  size
}

fn read_into(edit phone: Connection, edit hash: Sha256, length: Int) {
  end = hash.size() + length
  while hash.size() < end { hash.add(phone.read_some(end - hash.size())) }
}

// ## A phone that downloads in parts

// In place of each begun piece's bytes, it keeps their hash so far.
data Halfway { token: Text, preloaded: Int, hashes: Map<Text, Sha256> }

// A new phone confirms the first half of every piece in its plan.
fn preload_halves(port: net.Port, movie: Str, movie_size: Int) -> Halfway {
  with_new_phone(port, largest_allowance, (phone, token) => {
    // A part may be as long as the largest piece. This one is never confirmed.
    var whole = Sha256.new()
    download_part(edit phone, movie, movie_size, edit whole)
    if codec.hex(whole.digest()) != movie { panic("a part arrived damaged") }

    var hashes = Map<Text, Sha256>(), preloaded = 0
    for line in list(edit phone, "PLAN parts") {
      ["FETCH", digest, size] = line.words().list() else panic("a plan had the line {line}")
      half = (size.to_int() else panic("no size in {line}")) / 2
      download_part(edit phone, digest, half, edit hashes.get_or_insert(digest, Sha256.new()))
      expect_reply(edit phone, "HAVE {digest} {half}", "OK")
      preloaded += half
    }

    resumed = list(edit phone, "PLAN parts").count(line => line.starts_with("PART "))
    if resumed != hashes.size { panic("a begun piece wasn't resumed") }
    Halfway { token, preloaded, hashes }
  })
}

// Does what the plan says after release, and returns the number of bytes that it downloaded.
fn follow_parts(edit phone: Connection, edit hashes: Map<Text, Sha256>) -> Int {
  var downloaded = 0
  for line in list(edit phone, "PLAN parts") {
    match line.words().list() {
      ["DROP", _] => expect_reply(edit phone, line, "OK")
      ["FETCH", digest, size] => {
        downloaded += download(edit phone, digest, size.to_int() else panic("no size in {line}"))
      }
      ["PART", digest, offset, remaining] => {
        edit hash = hashes.get(digest) else panic("{line} is of a piece that wasn't begun")
        if offset.to_int() != hash.size() { panic("{line} doesn't start at the count") }
        length = remaining.to_int() else panic("no length in {line}")
        download_part(edit phone, digest, length, edit hash)
        if codec.hex(hash.digest()) != digest { panic("a piece's parts don't add up to it") }
        expect_reply(edit phone, "HAVE {digest}", "OK")
        downloaded += length
      }
      else => panic("a plan had the line {line}")
    }
  }

  downloaded
}

// Gets the bytes that follow those in the hash, and adds them to it.
fn download_part(edit phone: Connection, digest: Str, length: Int, edit hash: Sha256) {
  expect_reply(edit phone, "PART {digest} {hash.size()} {length}", "OK {length}")
  read_into(edit phone, edit hash, length)
}
