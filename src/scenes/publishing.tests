// Uploading pieces, and publishing builds.
import server/scenarios { close }
import ../main { with_server }
import ./helpers {
  build_request, download, enroll, expect_bad, id, publish, put, reconnect_studio, release, send,
  send_raw,
}

with scenarios

test "an upload is accepted only if its bytes match its digest" {
  with_server(() => {
    expect put("forest") == "OK"
    expect put("") == "OK"
    expect send_raw("studio", "PUT {id("desert")} 6\ndesart") == "ERR mismatch"
    expect put("desert") == "OK"
  })
}

test "an upload that breaks off or is wrong doesn't damage the piece" {
  with_server(() => {
    publish("rc1", ["art=trees"])
    expect send_raw("studio", "PUT {id("trees")} 5\nweeds") == "ERR mismatch"
    expect send_raw("studio", "PUT {id("trees")} 5\ntre") == ""
    close("studio")
    _ = enroll("ann", 100)
    download("ann", "trees")
  })
}

test "a malformed request from the studio closes the connection" {
  request = each(
    "PLAN",
    "PUT abc 1",
    "PUT abcd 1",
    "PUT {id("a")} -1",
    "PUT {id("a")} 1073741825",
    "x".repeat(2_000),
  )
  with_server(() => expect_bad("studio", request))
}

test "a build is published only once all of its pieces have been uploaded" {
  with_server(() => {
    request = build_request("rc1", ["a=one", "b=two", "copy of b=two"])
    expect send("studio", request) == "MISSING 2\n{id("one")}\n{id("two")}"
    expect put("one") == "OK"
    expect send_raw("studio", "PUT {id("two")} 3\ntoo") == "ERR mismatch"
    expect send("studio", request) == "MISSING 1\n{id("two")}"
    expect put("two") == "OK"
    expect send("studio", request) == "OK"
  })
}

test "a build can be sent again in any order, but its name can't be reused" {
  with_server(() => {
    publish("rc1", ["a=one", "b=two"])
    expect send("studio", build_request("rc1", ["b=two", "a=one"])) == "OK"
    expect send("studio", build_request("rc1", ["a=two", "b=one"])) == "ERR exists"
  })
}

test "a build can't be empty or too large, repeat a path, leave its folder or misspell a mark" {
  request = each(
    "BUILD rc1 0",
    "BUILD rc1 50001",
    build_request("rc1", ["a=one", "b=one", "a=two"]),
    build_request("rc1", ["../a=one"]),
    "BUILD rc1 1\n{id("one")} witheld a",
  )
  with_server(() => { expect send("studio", request) == "ERR bad" })
}

test "a build's name has at most 64 characters, all of them visible ASCII" {
  (longest, refused) = ("n".repeat(64), each("n".repeat(65), "été"))
  with_server(() => {
    publish(longest, ["a=trees"])
    for request in [build_request(refused, ["a=trees"]), "RELEASE {refused}"] {
      expect_bad("studio", request)
      reconnect_studio()
    }

    release(longest)
  })
}

test "a build that has a file and a folder of one name is refused, and changes nothing" {
  with_server(() => {
    for contents in ["one", "two"] { expect put(contents) == "OK" }
    request = build_request("rc1", ["maps/forest/1=one", "maps.txt=two", "maps=one"])
    expect_bad("studio", request)

    reconnect_studio()
    expect send("studio", "RELEASE rc1") == "ERR unknown"
    expect send("studio", "FORECAST") == "OK 0"
  })
}

test "a file and a folder of one name are refused before any piece is asked for" {
  with_server(() => {
    expect put("one") == "OK"
    expect send("studio", build_request("rc1", ["a=one", "!a/b=never uploaded"])) == "ERR bad"
  })
}

test "a file's name may be close to a folder's, and it may become a folder in a later build" {
  with_server(() => {
    publish("rc1", ["map=one", "Maps=one", "maps.txt=one", "maps/1=one"])
    publish("rc2", ["map/1=one"])
  })
}
