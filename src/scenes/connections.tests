// How connections share the server: its places, its timeouts and its waiting lines.
import net
import tasks
import server/listener
import server/scenarios { wait, write_bytes }
import server/slots
import ../main { with_limits, with_server }
import ../talk
import ./helpers {
  build_request, enroll, expect_last_reply, id, publish, put, release, send, sign_in_studio,
}

with scenarios

fn with_four_places(scenario: fn()) {
  with_limits(listener.Options { ..talk.options, max_connections: 4 }, () => scenario())
}

test "phones that have gone silent don't keep the studio out of a full server" {
  with_four_places(() => {
    for n in 0..4 { _ = enroll("phone {n}", 100) }
    wait(20s)
    sign_in_studio()
  })
}

test "a full server gives away a phone's place wherever it went silent, but not the studio's" {
  last_words =
    each("", "ENR", "ENROLL 9 0\n", "ENROLL 9 0\nFET", "ENROLL 9 0\nFETCH {id("trees")}\n")
  with_four_places(() => {
    sign_in_studio()
    publish("rc1", ["art=trees"])
    for n in 0..3 { _ = write_bytes("silent {n}", last_words, 1s) }
    wait(20s)
    for n in 0..3 { _ = enroll("new {n}", 100) }
    release("rc1")
  })
}

test "a server that's full of phones at work turns a newcomer away, and keeps them" {
  with_four_places(() => {
    phones = ["ann", "bo", "cy", "di"]
    for phone in phones { _ = enroll(phone, 100) }
    for attempt in 0..10 {
      wait(2s)
      for phone in phones { expect send(phone, "STATUS") == "OK preloading 100" }
      expect_last_reply("newcomer {attempt}", "ENROLL 100 0", "ERR busy")
    }
  })
}

test "a connection is closed after five silent minutes, and its phone can sign in again" {
  with_server(() => {
    (_, bo) = (enroll("ann", 10), enroll("bo", 10))
    wait(290s)
    expect send("ann", "STATUS") == "OK preloading 10"
    wait(20s)
    reply = write_bytes("bo", "", 1s)
    expect reply.bytes().is_empty() and reply.is_closed()
    expect send("ann", "STATUS") == "OK preloading 10"
    expect send("bo again", "PHONE {bo}\nSTATUS") == "OK\nOK preloading 10"
  })
}

test "connections that don't read their replies hold up neither their own phone nor another" {
  files = List.filled_by(2_000, n => "{n}=trees")
  with_server(() => {
    expect put("trees") == "OK"
    expect send("studio", build_request("rc1", files.map(it => it[..]))) == "OK"
    release("rc1")
    token = enroll("ann", 0)
    _ = enroll("bo", 0)

    var sockets = List<net.Conn>()
    for _ in 0..20 {
      socket = net.connect("127.0.0.1", 8090)
      expect Net.write(socket, "PHONE {token}\nMANIFEST\n") is :sent
      sockets.push(socket)
    }

    wait(1s)
    for phone in ["ann", "bo"] { expect send(phone, "STATUS") == "OK incomplete 1 5" }
    expect sockets.size == 20
  })
}

// Takes all of a line's places, and keeps them while the scenario runs.
fn with_line_blocked(line: Str, places: Int, scenario: concurrent fn()) {
  tasks.cancel_when(
    () => {
      wait(1s)
      scenario()
    },
    () => {
      _ = tasks.map_index(
        places,
        _ => slots.run_when_free(line, () => places, 1s, () => tasks.sleep(1h)),
      )
    },
  )
}

test "a request that gets no turn for a minute is refused, and can be sent again" {
  request = each("STATUS", "PLAN", "PLAN parts", "REPORT", "MANIFEST")
  (line, places) = each(("replies", 8), ("phone 1", 1))
  with_limits(talk.options, () => {
    sign_in_studio()
    publish("rc1", ["a=one"])
    release("rc1")
    token = enroll("ann", 100)
    with_line_blocked(line, places, () => {
      expect write_bytes("ann", "{request}\n", 59s).bytes().is_empty()
      reply = write_bytes("ann", "", 2s)
      expect reply.bytes() == "ERR busy\n" and reply.is_closed()
    })

    expect send("ann again", "PHONE {token}\nSTATUS") == "OK\nOK incomplete 1 3"
  })
}
