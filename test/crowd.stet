// One phone asks about a large game on many connections at once. Each has to be answered within
// the server's memory, and another phone mustn't have to wait for them.
import exec
import net
import settings
import tasks
import server/listener { Connection }
import ./support/driver { ask, call, expect_reply, id, studio_token }

const piece_count = 12_000
const crowd_size = 200

fn main() {
  port = settings.port("PORT") else panic("PORT isn't set")
  server = driver.start_server(port, memory_limit: "268435456")  // 256 MiB
  (greedy, patient) = (enroll(port), enroll(port))
  preload_and_release(port, greedy)

  for request in ["REPORT", "STATUS", "PLAN", "MANIFEST"] {
    answered = tasks.map_index(crowd_size + 1, n => {
      is_patient = n == crowd_size
      call(port, "PHONE {if is_patient { patient } else { greedy }}", phone => {
        // The crowd asks once it has all signed in, and the other phone just afterward.
        _ = tasks.sleep(if is_patient { 300ms } else { 200ms })
        reply = ask(edit phone, if is_patient { "PLAN" } else { request })
        if not reply.starts_with("OK ") { panic("{request} gave {reply}") }
        Clock.monotonic()
      })
    })

    ahead = answered.count(time => time < answered[crowd_size])
    if ahead > crowd_size / 2 {
      panic("a plan waited for {ahead} of another phone's {request}s")
    }
  }

  if exec.stop(server, :term, 10s) is not :exited(0) { panic("the server didn't stop cleanly") }
}

fn enroll(port: net.Port) -> Text {
  socket = net.connect("127.0.0.1", port)
  var phone = listener.wrap_outgoing(socket.id(), 60s)
  ask(edit phone, "ENROLL {1 << 40} 0").trim_prefix("OK ")
}

fn preload_and_release(port: net.Port, token: Str) {
  pieces = List.filled_by(piece_count, n => "piece {n}")
  for_each(
    port,
    "STUDIO {studio_token}",
    pieces,
    (studio, piece) => driver.upload(edit studio, piece),
  )
  call(port, "STUDIO {studio_token}", studio => {
    entries = pieces.map(piece => "\n{id(piece)} open {piece}")
    expect_reply(edit studio, "BUILD rc1 {piece_count}{entries.join("")}", "OK")
    for_each(port, "PHONE {token}", pieces, (phone, piece) => {
      _ = driver.download(edit phone, id(piece), piece.size)
    })

    expect_reply(edit studio, "RELEASE rc1", "OK")
  })
}

// Spreads the pieces over several connections, which then share the server's syncs.
fn for_each<E>(
  port: net.Port,
  greeting: Str,
  pieces: [Text],
  handle: concurrent fn(edit Connection, Str) fails E,
) {
  _ = tasks.map_index(50, first => call(port, greeting, connection => {
    for at in first..pieces.size by 50 { handle(edit connection, pieces[at]) }
  }))
}
