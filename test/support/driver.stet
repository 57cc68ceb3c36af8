// What the scripts need to run the built server, and to play its studio and its phones.
import codec
import exec
import net
import sha256 { Sha256 }
import server/listener { Connection }

pub const studio_token: Literal = "0123456789abcdef0123456789abcdef"
pub const largest_allowance = 1 << 40

// ## The server

pub fn start_server(
  port: net.Port,
  memory_limit: Literal? = none,
  data: Literal = "data",
) -> exec.Child {
  program = Env.get("PROGRAM") else panic("PROGRAM isn't set")
  command = exec.any_program(program, ["--listen", "127.0.0.1:{port}", "--data", data])
  var variables: List<exec.EnvVar> = [
    exec.EnvVar { name: "STUDIO_TOKENS", value: "ci:{studio_token}" },
  ]
  if memory_limit is some(bytes) {
    variables.push(exec.EnvVar { name: "STET_MEMORY", value: "{bytes}" })
  }

  start = exec.Start { output: :pipe, error: :inherit, settings: variables }
  :started(server) = exec.start(command, start) else panic("the server didn't start")
  if Exec.stream(server, :output)?.next() is none { panic("the server didn't start") }
  server
}

pub fn stop_server(server: exec.Child) {
  if exec.stop(server, :term, 10s) is not :exited(0) { panic("the server didn't stop cleanly") }
}

// ## Connections

// The connection only works while its socket is open.
pub data Link { socket: net.Conn, connection: Connection }

fn connect(port: net.Port) -> Link {
  socket = net.connect("127.0.0.1", port)
  connection = listener.wrap_outgoing(socket.id(), 60s)
  Link { socket, connection }
}

pub fn sign_in(port: net.Port, greeting: Str) -> Link {
  var link = connect(port)
  expect_reply(edit link.connection, greeting, "OK")
  link
}

// Signs in on a new connection, which is closed afterward.
pub fn call<T: Owned, E>(
  port: net.Port,
  greeting: Str,
  talk: fn(edit Connection) -> T fails E,
) -> T {
  var link = sign_in(port, greeting)
  talk(edit link.connection)
}

pub fn as_studio<T: Owned, E>(port: net.Port, talk: fn(edit Connection) -> T fails E) -> T {
  call(port, "STUDIO {studio_token}", studio => talk(edit studio))
}

pub fn as_phone<E>(port: net.Port, token: Str, talk: fn(edit Connection) fails E) {
  call(port, "PHONE {token}", phone => talk(edit phone))
}

// Enrolls a phone on a new connection, which is closed afterward. `talk` also gets its token.
pub fn with_new_phone<T: Owned, E>(
  port: net.Port,
  per_night: Int,
  talk: fn(edit Connection, Str) -> T fails E,
) -> T {
  var link = connect(port)
  reply = ask(edit link.connection, "ENROLL {per_night} 0")
  talk(edit link.connection, reply.strip_prefix("OK ") else panic("the phone wasn't enrolled"))
}

// ## Requests

pub fn next_line(edit connection: Connection) -> Text { connection.read_line(1_024).utf8_lossy() }

pub fn ask(edit connection: Connection, request: Str) -> Text {
  connection.send("{request}\n")
  next_line(edit connection)
}

pub fn expect_reply(edit connection: Connection, request: Str, expected: Str) {
  reply = ask(edit connection, request)
  if reply != expected {
    panic("{request.first_bytes(80)} gave {reply}, and not {expected}")
  }
}

pub fn list(edit connection: Connection, request: Str) -> List<Text> {
  count = ask(edit connection, request).words().last()?.to_int() else panic("{request} failed")
  var lines = List<Text>()
  for _ in 0..count { lines.push(next_line(edit connection)) }
  lines
}

pub fn number(word: Str) -> Int { word.to_int() else panic("{word} isn't a number") }

// ## The studio

pub fn id(contents: Str) -> Text { codec.hex(sha256.sha256(contents)) }

pub fn upload(edit studio: Connection, contents: Str) {
  studio.send("PUT {id(contents)} {contents.size}\n{contents}")
  if next_line(edit studio) != "OK" { panic("an upload was refused") }
}

// ## A phone

// In place of each begun piece's bytes, a phone keeps their hash so far, by the piece's digest.
pub type Begun = Map<Text, Sha256>

// Asks for either kind of plan, does what it says, and returns the number of bytes downloaded. Each
// part has to finish a begun piece.
pub fn follow_plan(edit phone: Connection, request: Str, begun: Begun = Map()) -> Int {
  var downloaded = 0
  for line in list(edit phone, request) {
    match line.words().list() {
      ["DROP", _] => expect_reply(edit phone, line, "OK")
      ["FETCH", digest, size] => downloaded += download(edit phone, digest, number(size))
      ["PART", digest, offset, length] => {
        var hash = begun.get(digest) else panic("{line} is of a piece that wasn't begun")
        if number(offset) != hash.size() { panic("{line} doesn't start at the count") }
        download_part(edit phone, digest, number(length), edit hash)
        check_and_confirm(edit phone, digest, hash)
        downloaded += number(length)
      }
      else => panic("a plan had the line {line}")
    }
  }

  downloaded
}

pub fn download(edit phone: Connection, digest: Str, size: Int) -> Int {
  expect_reply(edit phone, "FETCH {digest}", "OK {size}")
  var hash = Sha256.new()
  read_into(edit phone, edit hash, size)
  check_and_confirm(edit phone, digest, hash)
  size
}

// Gets the bytes that follow those in the hash, and adds them to it.
pub fn download_part(edit phone: Connection, digest: Str, length: Int, edit hash: Sha256) {
  expect_reply(edit phone, "PART {digest} {hash.size()} {length}", "OK {length}")
  read_into(edit phone, edit hash, length)
}

fn read_into(edit phone: Connection, edit hash: Sha256, length: Int) {
  end = hash.size() + length
  while hash.size() < end { hash.add(phone.read_some(end - hash.size())) }
}

fn check_and_confirm(edit phone: Connection, digest: Str, hash: Sha256) {
  check_digest(digest, hash)
  expect_reply(edit phone, "HAVE {digest}", "OK")
}

pub fn check_digest(digest: Str, hash: Sha256) {
  if codec.hex(hash.digest()) != digest { panic("a piece arrived damaged") }
}
