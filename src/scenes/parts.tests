// Downloading a piece in parts.
import tasks
import server/scenarios { day, kill, move_clock }
import ../main { with_server }
import ./helpers {
  build_request, bytes_received, download, download_part, drop_line, enroll, expect_bad,
  expect_both_reports, expect_parts, expect_report, fetch, fetch_line, have, have_first, id, movie,
  part, part_line, plan, publish, put, reconnect, release, restart_after, send, video,
  with_connection, with_video,
}

with scenarios

test "bytes enter the reports as they're confirmed, once, and the last one makes the piece held" {
  with_video(100, _ => {
    expect have_first("ann", video, 1) == "ERR unsent"
    expect fetch("ann", video) == "OK 10\n{video}"
    for count in [6, 6, 2] { expect have_first("ann", video, count) == "OK" }
    expect have_first("ann", video, 11) == "ERR unsent"
    expect_both_reports(6, useful: 6, wasted: 0)
    expect plan("ann") == [fetch_line(video), fetch_line("map")]

    for count in [10, 2] { expect have_first("ann", video, count) == "OK" }
    expect have_first("ann", video, 1 << 30) == "ERR unsent"
    expect_both_reports(10, useful: 10, wasted: 0)
    expect fetch("ann", video) == "ERR held"
  })
}

test "a begun piece is wasted once it's dropped, withdrawn or started over" {
  ending = each("dropped", "withdrawn", "started over")
  with_video(100, _ => {
    _ = fetch("ann", video)
    expect have_first("ann", video, 4) == "OK"
    match ending {
      "dropped" => expect send("ann", drop_line(video)) == "OK"
      "withdrawn" => {
        publish("rc2", ["world/map=map"])
        expect plan("ann") == [drop_line(video), fetch_line("map")]
        release("rc1")
      }
      else => expect fetch("ann", video) == "OK 10\n{video}"
    }

    expect_both_reports(4, useful: 0, wasted: 4)
    expect have_first("ann", video, 4) == if ending == "started over" { "OK" } else { "ERR unsent" }
  })
}

test "bytes that were sent can still be confirmed after a cut, or after release" {
  with_video(100, _ => {
    _ = fetch("ann", video)
    publish("rc2", ["world/map=map"])
    expect have_first("ann", video, 4) == "OK"
    expect_report("ann", 4, useful: 0, wasted: 4)
    release("rc1")
    expect have_first("ann", video, 7) == "OK"
    expect_report("ann", 7, useful: 7, wasted: 0)
  })
}

test "starting over wastes the bytes that were confirmed" {
  with_video(100, _ => {
    download_part("ann", video, 0, 4)
    expect plan("ann") == [fetch_line(video), fetch_line("map")]
    expect fetch("ann", video) == "OK 10\n{video}"
    expect_report("ann", 4, useful: 0, wasted: 4)
    expect part("ann", video, 4, 6) == "ERR range"
    expect have("ann", video) == "OK"
    expect_both_reports(14, useful: 10, wasted: 4)
    expect send("ann", "STATUS") == "OK preloading 86"
  })
}

test "only the last download can be confirmed, and it decides whether bytes are preloads" {
  with_video(100, _ => {
    expect part("ann", video, 0, 6) == "OK 6\nabcdef"
    release("rc1")
    expect part("ann", video, 0, 3) == "OK 3\nabc"
    expect have_first("ann", video, 6) == "ERR unsent"
    expect have_first("ann", video, 3) == "OK"
    expect_report("ann", 0, useful: 0, wasted: 0)
    expect send("ann", "STATUS") == "OK incomplete 2 10"
  })
}

test "a status counts only the remaining bytes of a begun piece, until it's dropped" {
  with_video(100, _ => {
    download_part("ann", video, 0, 4)
    release("rc1")
    expect send("ann", "STATUS") == "OK incomplete 2 9"
    expect plan("ann") == [fetch_line(video), fetch_line("map")]
    expect send("ann", drop_line(video)) == "OK"
    expect send("ann", "STATUS") == "OK incomplete 2 13"
  })
}

test "a part is refused as unavailable, then as held, then by its range, then by the allowance" {
  with_video(3, _ => {
    download("ann", "map")
    expect part("ann", "unknown", 1 << 30, 1 << 30) == "ERR unavailable"
    expect part("ann", "map", 1 << 30, 1 << 30) == "ERR held"
    expect part("ann", video, 1 << 30, 1 << 30) == "ERR range"
    expect part("ann", video, 0, 11) == "ERR range"
    expect part("ann", video, 0, 10) == "ERR allowance"
    expect have_first("ann", video, 1) == "ERR unsent"
    publish("rc2", ["stub="])
    expect part("ann", "map", 0, 1) == "ERR unavailable"
    expect part("ann", "", 0, 1) == "ERR range"
  })
}

test "of a phone's parts that are asked for at once, each that's granted is charged" {
  with_video(12, token => {
    download_part("ann", video, 0, 2)
    connections = ["first", "second", "third"]
    for it in connections { expect send(it, "PHONE {token}") == "OK" }
    replies = simulate(only: [], () => tasks.map(connections, it => {
      send(it, "{part_line(video, 2, 4)}\nHAVE {id(video)} 6")
    }))

    granted = replies.count(it => it == "OK 4\ncdefOK")
    expect 1 <= granted <= 2
    expect replies.count(it => it == "ERR range\nOK" or it == "ERR allowance\nOK") == 3 - granted
    expect send("ann", "STATUS") == "OK preloading {10 - 4 * granted}"
    expect_both_reports(6, useful: 6, wasted: 0)
  })
}

test "a long part has just its own bytes, and stops if its piece is cut or marked" {
  files = each<List<Str>>(["moved={movie}"], ["!ending={movie}"], ["ending=intro"])
  wanted = movie[3..movie.size - 2]
  with_server(() => {
    expect put("intro") == "OK"
    publish("rc1", ["ending={movie}"])
    token = enroll("ann", movie.size)
    download_part("ann", movie, 0, 3)
    received = bytes_received(token, part_line(movie, 3, wanted.size), wanted, () => {
      expect send("studio", build_request("rc2", files)) == "OK"
    })

    expect if files[0].starts_with("moved") {
      received == wanted.size
    } else {
      received < movie.size / 2
    }
  })
}

test "a piece that's larger than the allowance is preloaded over three nights, despite a crash" {
  with_video(4, token => {
    expect plan("ann") == [fetch_line("map")]
    expect_parts("ann", "preloading", [part_line(video, 0, 4)])
    expect part("ann", video, 0, 4) == "OK 4\nabcd"
    expect have("ann", video) == "ERR unsent"
    expect have_first("ann", video, 5) == "ERR unsent"
    for count in [4, 4, 2] { expect have_first("ann", video, count) == "OK" }

    restart_after(kill)
    reconnect(token)
    expect send("ann", "STATUS") == "OK preloading 0"
    expect_report("ann", 4, useful: 4, wasted: 0)

    move_clock(day)
    expect_parts("ann", "preloading", [part_line(video, 4, 4)])
    download_part("ann", video, 4, 4)
    move_clock(day)
    expect_parts("ann", "preloading", [part_line(video, 8, 2), part_line("map", 0, 2)])
  })
}

test "a piece that's begun before release is finished after it" {
  with_video(4, _ => {
    expect part("ann", video, 0, 4) == "OK 4\nabcd"
    expect have_first("ann", video, 3) == "OK"
    release("rc1")
    expect send("ann", "STATUS") == "OK incomplete 2 10"
    expect have_first("ann", video, 4) == "OK"
    expect send("ann", "STATUS") == "OK incomplete 2 9"

    expect_parts("ann", "released", [part_line(video, 4, 6), fetch_line("map")])
    expect part("ann", video, 4, 6) == "OK 6\nefghij"
    download("ann", "map")
    expect have_first("ann", video, 9) == "OK"
    expect send("ann", "STATUS") == "OK incomplete 1 1"
    expect have("ann", video) == "OK"
    expect send("ann", "STATUS") == "OK ready"
    expect_report("ann", 4, useful: 4, wasted: 0)
  })
}

// Asks for the video on a new connection, and hangs up after six of its bytes.
fn break_off_fetch(token: Str) {
  with_connection(phone => {
    phone.send("PHONE {token}\nFETCH {id(video)}\n")
    expect phone.read_line(100) == "OK" and phone.read_line(100) == "OK 10"
    expect phone.read_exact(6) == "abcdef"
  })
}

test "a download that broke off is resumed" {
  with_video(100, token => {
    break_off_fetch(token)
    reconnect(token)
    expect have_first("ann", video, 6) == "OK"
    expect_parts("ann", "preloading", [part_line(video, 6, 4), fetch_line("map")])
    download_part("ann", video, 6, 4)
    expect send("ann", "STATUS") == "OK preloading 86"
    expect_report("ann", 10, useful: 10, wasted: 0)
    expect part("ann", video, 0, 1) == "ERR held"
  })
}

test "a refused download changes nothing, and leaves the connection open" {
  with_video(6, _ => {
    download_part("ann", video, 0, 4)
    for (offset, length) in [(0, 2), (5, 1), (4, 7)] {
      expect part("ann", video, offset, length) == "ERR range"
    }

    expect part("ann", video, 4, 3) == "ERR allowance"
    expect fetch("ann", video) == "ERR allowance"
    expect have_first("ann", video, 5) == "ERR unsent"
    expect send("ann", "STATUS") == "OK preloading 2"
    expect_parts("ann", "preloading", [part_line(video, 4, 2)])
  })
}

test "a piece that's marked halfway is withdrawn, and starts from 0 after release" {
  with_video(100, _ => {
    download_part("ann", video, 0, 4)
    publish("rc2", ["!video/intro={video}", "world/map=map"])
    for contents in [video, "never uploaded"] {
      expect part("ann", contents, 4, 6) == "ERR unavailable"
      expect part("ann", contents, 99, 1) == "ERR unavailable"
    }

    expect_report("ann", 4, useful: 0, wasted: 4)
    expect_parts("ann", "preloading", [drop_line(video), fetch_line("map")])
    expect have_first("ann", video, 4) == "ERR unsent"

    release("rc2")
    expect part("ann", video, 4, 6) == "ERR range"
    expect_parts("ann", "released", [drop_line(video), fetch_line(video), fetch_line("map")])
  })
}

test "a begun piece doesn't jump ahead of a steadier one, and an empty one needs no room" {
  with_server(() => {
    publish("rc1", ["world/map=map", "video/intro=old", "zero/stub="])
    publish("rc2", ["world/map=map", "video/intro={video}", "zero/stub="])
    _ = enroll("ann", 100)
    download_part("ann", video, 0, 4)
    expect send("ann", "ALLOWANCE 9") == "OK"
    expect_parts("ann", "preloading", [fetch_line("map"), fetch_line(""), part_line(video, 4, 2)])
    expect send("ann", "ALLOWANCE 6") == "OK"
    expect_parts("ann", "preloading", [part_line("map", 0, 2), fetch_line("")])
  })
}

test "a malformed request about parts closes the connection" {
  request = each(
    "HAVE {id(video)} 0",
    "HAVE {id(video)} -1",
    "HAVE {id(video)} 1073741825",
    "HAVE {id(video)} all",
    "HAVE {id(video)} 1 1",
    "PART {id(video)} 4 0",
    "PART {id(video)} -1 2",
    "PART {id(video)} 0 1073741825",
    "PART {id(video)} 1073741825 1",
    "PART {id(video)} 0",
    "PLAN part",
    "PLAN parts 1",
  )
  with_video(100, _ => expect_bad("ann", request))
}
