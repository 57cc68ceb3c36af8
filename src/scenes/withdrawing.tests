// What happens when a piece that phones were sent is cut or marked.
import server/scenarios { write_bytes_until }
import ../main { with_server }
import ./helpers {
  build_request, bytes_received, download, drop_line, enroll, expect_both_reports, expect_report,
  fetch, fetch_line, have, id, movie, plan, publish, release, send,
}

with scenarios

test "an obsolete piece is withdrawn until the phone has dropped it, and a moved one is kept" {
  with_server(() => {
    publish("rc1", ["art=trees", "code=v1"])
    _ = enroll("ann", 100)
    for contents in ["trees", "v1"] { download("ann", contents) }
    publish("rc2", ["moved art=trees", "code=v2"])
    for _ in 0..2 { expect plan("ann") == [drop_line("v1"), fetch_line("v2")] }
    for _ in 0..2 { expect send("ann", drop_line("v1")) == "OK" }
    expect plan("ann") == [fetch_line("v2")]
  })
}

test "a piece that's marked after it was sent is withdrawn" {
  with_server(() => {
    publish("rc1", ["ending=twist"])
    _ = enroll("ann", 100)
    expect fetch("ann", "twist") == "OK 5\ntwist"
    if each(true, false) { expect have("ann", "twist") == "OK" }
    publish("rc2", ["!ending=twist"])
    expect plan("ann") == [drop_line("twist")]
  })
}

test "a marked piece is kept, and is useful, if release comes before its withdrawal" {
  with_server(() => {
    publish("rc1", ["story/end=twist"])
    _ = enroll("ann", 10)
    download("ann", "twist")
    publish("rc2", ["!story/end=twist"])
    expect_report("ann", 5, useful: 0, wasted: 5)

    release("rc2")
    expect send("ann", "PLAN") == "OK released 0"
    expect send("ann", "STATUS") == "OK ready"
    expect_report("ann", 5, useful: 5, wasted: 0)
  })
}

test "a piece that comes back is sent again only to a phone that was told to drop it" {
  with_server(() => {
    publish("rc1", ["code=v1"])
    for phone in ["told", "asleep"] {
      _ = enroll(phone, 100)
      download(phone, "v1")
    }

    publish("rc2", ["code=v2"])
    expect plan("told") == [drop_line("v1"), fetch_line("v2")]
    publish("rc3", ["code=v1"])
    expect have("told", "v1") == "ERR unsent"
    expect plan("told") == [drop_line("v1"), fetch_line("v1")]
    expect plan("asleep").is_empty()
  })
}

// Like `bytes_received`, for a new phone that fetches the movie.
fn movie_bytes_received(meanwhile: fn()) -> Int {
  bytes_received(enroll("new", movie.size), "FETCH {id(movie)}", movie, () => meanwhile())
}

test "a download stops when its piece is marked" {
  with_server(() => {
    publish("rc1", ["ending={movie}"])
    received = movie_bytes_received(() => {
      expect send("studio", build_request("rc2", ["!ending={movie}"])) == "OK"
    })

    expect received < movie.size / 2
  })
}

// A cut piece has to stop too, or a phone could tell which of the two had happened.
test "a download goes on for just as long as a new one would be granted" {
  (files, then_release) = (
    each<List<Str>>(
      ["ending={movie}"],
      ["moved={movie}", "!teaser=intro"],
      ["!ending={movie}"],
      ["ending={movie}", "!copy={movie}"],
      ["ending=intro"],
    ),
    each<Str?>(none, "rc0", "rc1", "rc2"),
  )
  with_server(() => {
    publish("rc0", ["ending=intro"])
    publish("rc1", ["ending={movie}"])
    received = movie_bytes_received(() => {
      expect send("studio", build_request("rc2", files)) == "OK"
      if then_release is some(name) { release(name) }
    })

    _ = enroll("ann", movie.size)
    is_granted = fetch("ann", movie).starts_with("OK ")
    expect if is_granted { received == movie.size } else { received < movie.size / 2 }
  })
}

fn count_oks(reply: scenarios.Reply) -> Int { reply.bytes().utf8_lossy().count("OK") }

// Sends many requests at once, and waits until each has had its "OK".
fn send_all(connection: Str, requests: [Text]) {
  reply = write_bytes_until(connection, requests.join(""), 1m, it => count_oks(it) == requests.size)
  expect count_oks(reply) == requests.size
}

test "a withdrawal that takes several changes loses no piece and no byte" {
  set_time_limit(120s)
  pieces = List.filled_by(2_001, n => n.zero_pad(4))
  with_server(() => {
    _ = enroll("ann", 10_000)
    for batch in pieces.chunks(250) { send_all("studio", batch.map(it => "PUT {id(it)} 4\n{it}")) }
    files = pieces.map(it => "{it}={it}")
    expect send("studio", build_request("rc1", files.map(it => it[..]))) == "OK"
    for verb in ["FETCH", "HAVE"] {
      for batch in pieces.chunks(250) { send_all("ann", batch.map(it => "{verb} {id(it)}\n")) }
    }

    expect_report("ann", 8_004, useful: 8_004, wasted: 0)
    publish("rc2", ["code=v2"])
    expect plan("ann").sorted() == pieces.map(it => drop_line(it)).sorted() + [fetch_line("v2")]
    release("rc1")
    expect send("ann", "STATUS") == "OK incomplete 2001 8004"
    expect_both_reports(8_004, useful: 0, wasted: 8_004)
  })
}
