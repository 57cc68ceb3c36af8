// One phone asks about a large game on many connections at once. Each has to be answered within
// the server's memory, and another phone mustn't have to wait for them.
import net
import settings
import tasks
import server/listener { Connection }
import ./support/driver { call, expect_reply, id, studio_token }

const piece_count = 12_000
const crowd_size = 200

type Caller { link: driver.Link, last_reply: MonotonicTime }

fn main() {
  port = settings.port("PORT") else panic("PORT isn't set")
  server = driver.start_server(port, memory_limit: "268435456")  // 256 MiB
  (greedy, patient) = (enroll(port), enroll(port))
  preload_and_release(port, greedy)

  for request in ["REPORT", "STATUS", "PLAN", "MANIFEST"] {
    // Everyone signs in before anyone asks, and the other phone asks last.
    var callers = List<Caller>()
    for _ in 0..crowd_size { callers.push(new_caller(port, greedy)) }
    callers.push(new_caller(port, patient))
    for at in 0..=crowd_size {
      callers[at].link.connection.send(if at < crowd_size { "{request}\n" } else { "PLAN\n" })
      callers[at].link.connection.flush()
    }

    tasks.each(edit callers, (at, caller) => {
      reply = driver.next_line(edit caller.link.connection)
      if not reply.starts_with("OK ") { panic("{request} gave {reply}") }
      caller.last_reply = Clock.monotonic()
      if at == crowd_size or request == "MANIFEST" {
        for _ in 0..piece_count { _ = driver.next_line(edit caller.link.connection) }
      }
    })

    ahead = callers.count(caller => caller.last_reply < callers[crowd_size].last_reply)
    if ahead > crowd_size / 2 {
      panic("a plan waited for {ahead} of another phone's {request}s")
    }
  }

  driver.stop_server(server)
}

fn enroll(port: net.Port) -> Text {
  driver.with_new_phone(port, driver.largest_allowance, (_, token) => Text(token))
}

fn new_caller(port: net.Port, token: Str) -> Caller {
  Caller { link: driver.sign_in(port, "PHONE {token}"), last_reply: Clock.monotonic() }
}

fn preload_and_release(port: net.Port, token: Str) {
  pieces = List.filled_by(piece_count, n => "piece {n}")
  for_each(
    port,
    "STUDIO {studio_token}",
    pieces,
    (studio, piece) => driver.upload(edit studio, piece),
  )
  driver.as_studio(port, studio => {
    entries = pieces.map(piece => "\n{id(piece)} open {piece}")
    expect_reply(edit studio, "BUILD rc1 {piece_count}{entries.join("")}", "OK")
    for_each(port, "PHONE {token}", pieces, (phone, piece) => {
      _ = driver.download(edit phone, id(piece), piece.size)
    })

    expect_reply(edit studio, "RELEASE rc1", "OK")
  })
}

// Spreads the pieces over several connections, which then share the server's syncs.
fn for_each<E>(
  port: net.Port,
  greeting: Str,
  pieces: [Text],
  handle: concurrent fn(edit Connection, Str) fails E,
) {
  _ = tasks.map_index(50, first => call(port, greeting, connection => {
    for at in first..pieces.size by 50 { handle(edit connection, pieces[at]) }
  }))
}
