// Signing in and enrolling, and the limits on both.
import fake_net
import tasks
import server/scenarios { wait }
import ../main { with_server }
import ./helpers {
  build_request, enroll, expect_last_reply, id, send, send_raw, studio_token, with_connection,
}

with scenarios

test "a stranger can't upload, and nothing after a bad first line is run" {
  with_server(() => {
    for (first_line, refusal) in [("STUDIO guess", "ERR denied"), ("", "ERR bad")] {
      expect_last_reply(refusal, "{first_line}\nPUT {id("a")} 1\na", refusal)
    }

    expect send_raw("stranger", "PUT {id("a")} 1\na") == "ERR bad"
  })
}

test "a phone's token leads back to its own allowance" {
  with_server(() => {
    (ann, bo) = (enroll("ann", 100), enroll("bo", 200))
    expect send("ann", "ALLOWANCE 150") == "OK"
    expect send("ann again", "PHONE {ann}\nSTATUS") == "OK\nOK preloading 150"
    expect send("bo again", "PHONE {bo}\nSTATUS") == "OK\nOK preloading 200"
    expect send("thief", "PHONE {studio_token}\nSTATUS") == "ERR denied"
  })
}

test "a phone can't act as the studio" {
  request = each("FORECAST", "PUT {id("")} 0", build_request("rc1", ["a=one"]))
  with_server(() => {
    token = enroll("ann", 100)
    expect send("ann", request) == "ERR bad"
    expect send("ann again", "STUDIO {token}") == "ERR denied"
  })
}

test "an allowance or a time zone that's out of range is refused" {
  request = each("ENROLL -1 0", "ENROLL 1099511627777 0", "ENROLL 1 -721", "ENROLL 1 841")
  with_server(() => { expect send("ann", request) == "ERR bad" })
}

// Makes one request on a new connection from this address, and returns the reply's line.
fn send_from(address: Str, request: Str) -> Text {
  fake_net.at(address)
  with_connection(connection => {
    connection.send("{request}\n")
    Text(connection.read_line(100).utf8_lossy())
  })
}

// Enrolls this many phones from one address, eight at a time, and returns how many were refused.
fn refusals_from(address: Str, count: Int) -> Int {
  var replies = List<Text>()
  for _ in 0..count / 8 {
    replies.append(tasks.map_index(8, _ => send_from(address, "ENROLL 1 0")))
  }

  expect replies.all(reply => reply.starts_with("OK ") or reply == "ERR busy")
  replies.count(reply => reply == "ERR busy")
}

test "a public address may enroll 600 phones a minute, and holds up nobody else" {
  set_time_limit(120s)

  // One IPv6 client often has many addresses, so they share a limit.
  (address, same_client, other_client) = each(
    ("8.8.8.8", "8.8.8.8", "8.8.8.9"),
    ("2a00:1450:1::1", "2a00:1450:1:2::2", "2a00:1450:2::1"),
  )
  with_server(() => {
    token = enroll("ann", 100)
    expect refusals_from(address, 608) == 8
    expect send_from(other_client, "ENROLL 1 0").starts_with("OK ")
    expect send_from(address, "PHONE {token}") == "OK"
    wait(50s)
    expect send_from(same_client, "ENROLL 1 0") == "ERR busy"
    wait(20s)
    expect refusals_from(address, 8) == 0
  })
}

test "a proxy at a private address may enroll any number of phones" {
  set_time_limit(120s)
  with_server(() => { expect refusals_from("10.1.2.3", 608) == 0 })
}

test "a public address gets 30 guesses at a short token, and that doesn't lock the studio out" {
  with_server(() => {
    for _ in 0..30 { expect send_from("8.8.8.8", "STUDIO guess") == "ERR denied" }
    expect send_from("8.8.8.8", "STUDIO guess") == "ERR busy"
    expect send_from("8.8.8.9", "STUDIO guess") == "ERR denied"
    expect send_from("8.8.8.8", "STUDIO {studio_token}") == "OK"
  })
}
