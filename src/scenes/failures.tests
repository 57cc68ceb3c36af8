// Crashes, power failures and a bad disk.
import server/scenarios { power_loss, set_disk_fault }
import ../main { with_server }
import ./helpers {
  build_request, download, drop_line, enroll, expect_both_reports, expect_left, expect_report,
  fetch, fetch_line, fetch_video, have, have_first, part, plan, publish, put, reconnect, release,
  restart_after, send, video, with_video, with_zone,
}

with scenarios

test "builds, marks, holdings and allowances survive a power failure" {
  with_server(() => {
    publish("rc1", ["art=trees", "code=v1", "!ending=twist"])
    token = enroll("ann", 100)
    for contents in ["trees", "v1"] { download("ann", contents) }
    publish("rc2", ["art=trees", "code=v2", "ending=twist"])
    forecast = send("studio", "FORECAST")

    restart_after(power_loss)
    reconnect(token)
    expect send("studio", "FORECAST") == forecast
    expect send("ann", "STATUS") == "OK preloading 93"
    expect plan("ann") == [drop_line("v1"), fetch_line("v2")]
    expect fetch("ann", "twist") == "ERR unavailable"
    release("rc2")

    restart_after(power_loss)
    reconnect(token)
    for contents in ["v2", "twist"] { download("ann", contents) }
    expect send("ann", "STATUS") == "OK ready"
    expect_report("studio", 7, useful: 5, wasted: 2)
  })
}

test "a piece isn't sent if its charge can't be saved" {
  with_server(() => {
    publish("rc1", ["art=trees"])
    token = enroll("ann", 5)
    set_disk_fault(:full)
    expect fetch("ann", "trees") == "ERR down"
    set_disk_fault(:ok)
    reconnect(token)
    download("ann", "trees")
  })
}

// The rest run many times, each with a different crash or disk fault inside `simulate`.
test "whatever fails, a published build is whole, and an acknowledged one is kept" {
  set_time_limit(120s)
  with_server(() => {
    token = enroll("ann", 100)
    expect put("twist") == "OK"
    reply = simulate(() => {
      _ = put("trees")
      send("studio", build_request("rc1", ["art=trees", "!ending=twist"]))
    })

    reconnect(token)
    expect fetch("ann", "twist") == "ERR unavailable"
    if reply == "OK" or send("studio", "FORECAST") != "OK 0" { download("ann", "trees") }
  })
}

test "whatever fails, an acknowledged confirmation is kept, and a retry counts once" {
  set_time_limit(120s)
  with_server(() => {
    publish("rc1", ["art=trees"])
    token = enroll("ann", 100)
    expect fetch("ann", "trees") == "OK 5\ntrees"
    reply = simulate(() => have("ann", "trees"))

    reconnect(token)
    if reply == "OK" { expect_report("ann", 5, useful: 5, wasted: 0) }
    expect have("ann", "trees") == "OK"
    expect_both_reports(5, useful: 5, wasted: 0)
  })
}

test "whatever fails, a piece that was sent has been charged" {
  set_time_limit(120s)
  with_server(() => {
    publish("rc1", ["art=trees"])
    token = enroll("ann", 7)
    reply = simulate(() => fetch("ann", "trees"))

    reconnect(token)
    if reply.starts_with("OK") { expect send("ann", "STATUS") == "OK preloading 2" }
  })
}

test "whatever fails, an acknowledged count is kept, and a part that was sent has been charged" {
  set_time_limit(120s)
  with_video(100, token => {
    expect part("ann", video, 0, 4) == "OK 4\nabcd"
    (confirmed, sent) = simulate(() => (have_first("ann", video, 4), part("ann", video, 4, 3)))

    reconnect(token)
    if confirmed == "OK" { expect part("ann", video, 0, 1) == "ERR range" }
    if sent.starts_with("OK 3") { expect send("ann", "STATUS") == "OK preloading 93" }
    expect have_first("ann", video, 4) == "OK"
    expect_both_reports(4, useful: 4, wasted: 0)
  })
}

test "whatever fails, an acknowledged zone is kept, and so is what was spent" {
  set_time_limit(120s)
  with_zone(0, token => {
    fetch_video("ann")
    reply = simulate(() => send("ann", "ZONE 780"))

    reconnect(token)
    expect_left("ann", "Tue 11:59", 0)
    if reply == "OK" { expect_left("ann", "Tue 22:59", 0) }
    expect_left("ann", "Tue 23:00", 10)
  })
}

test "whatever fails, a phone that was told to drop a piece isn't ready without it" {
  set_time_limit(120s)
  with_server(() => {
    publish("rc1", ["code=v1"])
    token = enroll("ann", 100)
    download("ann", "v1")
    publish("rc2", ["code=v2"])
    reply = simulate(() => send("ann", "PLAN"))

    reconnect(token)
    release("rc1")
    if reply.contains("DROP") { expect send("ann", "STATUS") == "OK incomplete 1 2" }
  })
}

test "whatever fails, a release is whole or hasn't happened, and an acknowledged one is kept" {
  set_time_limit(120s)
  with_server(() => {
    publish("rc1", ["!ending=twist"])
    publish("rc2", ["code=v2"])
    token = enroll("ann", 100)
    reply = simulate(() => send("studio", "RELEASE rc1"))

    reconnect(token)
    if reply == "OK" or send("ann", "MANIFEST") != "ERR early" {
      expect send("studio", "RELEASE rc2") == "ERR released"
      expect plan("ann") == [fetch_line("twist")]
    } else {
      expect plan("ann") == [fetch_line("v2")]
    }
  })
}
