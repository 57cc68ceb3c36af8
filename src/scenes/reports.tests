// Counting useful and wasted bytes.
import tasks
import server/scenarios
import ../main { with_server }
import ./helpers {
  download, drop_line, enroll, expect_both_reports, expect_report, fetch, have, plan, publish,
  release, send,
}

with scenarios

test "a report counts an obsolete piece as wasted, whether or not it has been withdrawn" {
  with_server(() => {
    expect_report("studio", 0, useful: 0, wasted: 0)
    publish("rc1", ["art=trees", "code=v1", "logo=trees"])
    for phone in ["ann", "bo"] { _ = enroll(phone, 100) }
    for contents in ["trees", "v1"] { download("ann", contents) }
    download("bo", "v1")
    expect have("bo", "v1") == "OK"
    publish("rc2", ["art=trees", "code=v2", "logo=trees"])
    _ = plan("ann")
    release("rc2")
    for phone in ["ann", "bo"] { download(phone, "v2") }

    expect_report("ann", 7, useful: 5, wasted: 2)
    expect_report("bo", 2, useful: 0, wasted: 2)
    expect_report("studio", 9, useful: 5, wasted: 4)
  })
}

test "a piece that was preloaded twice is useful once" {
  with_server(() => {
    publish("rc1", ["art=trees"])
    _ = enroll("ann", 100)
    download("ann", "trees")
    expect send("ann", drop_line("trees")) == "OK"
    download("ann", "trees")
    release("rc1")
    expect_both_reports(10, useful: 5, wasted: 5)
  })
}

test "a piece is a preload if it was last sent before release, whenever it's confirmed" {
  with_server(() => {
    publish("rc1", ["art=trees", "code=v1", "music=la"])
    _ = enroll("ann", 100)
    for contents in ["trees", "v1", "la"] { _ = fetch("ann", contents) }
    release("rc1")
    expect have("ann", "trees") == "OK"
    download("ann", "v1")
    expect_report("ann", 5, useful: 5, wasted: 0)
  })
}

test "confirmations that arrive at once are each counted once" {
  with_server(() => {
    publish("rc1", ["art=trees"])
    token = enroll("ann", 100)
    expect send("ann again", "PHONE {token}") == "OK"
    _ = enroll("bo", 100)
    for phone in ["ann", "bo"] { _ = fetch(phone, "trees") }
    phones = ["ann", "ann again", "bo"]
    replies = simulate(only: [], () => tasks.map(phones, phone => have(phone, "trees")))
    expect replies == ["OK", "OK", "OK"]
    expect_report("ann", 5, useful: 5, wasted: 0)
    expect_report("studio", 10, useful: 10, wasted: 0)
  })
}
