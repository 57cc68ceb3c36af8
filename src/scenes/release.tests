// Naming the final build, and getting ready.
import tasks
import server/scenarios
import ../main { with_server }
import ./helpers {
  build_request, download, drop_line, enroll, fetch, fetch_line, have, id, plan, publish, release,
  send, studio_token,
}

with scenarios

test "release sends what remains, whatever the allowance, and then the phone is ready" {
  with_server(() => {
    publish("rc1", ["art=trees", "code=v1", "!ending=twist"])
    _ = enroll("ann", 7)
    for contents in ["trees", "v1"] { download("ann", contents) }
    expect send("ann", "MANIFEST") == "ERR early"
    publish("rc2", ["art=trees", "code=v2", "!ending=twist", "logo=trees"])
    release("rc2")

    expect send("ann", "STATUS") == "OK incomplete 2 7"
    expect send("ann", "PLAN").lines()
      == ["OK released 3", drop_line("v1"), fetch_line("v2"), fetch_line("twist")]
    download("ann", "v2")
    expect fetch("ann", "twist") == "OK 5\ntwist"
    expect send("ann", "STATUS") == "OK incomplete 1 5"
    expect have("ann", "twist") == "OK"
    expect send("ann", "STATUS") == "OK ready"
    expect send("ann", "MANIFEST")
      == "OK 4\n{id("trees")} art\n{id("v2")} code\n{id("twist")} ending\n{id("trees")} logo"
  })
}

test "a phone isn't ready before release, or once it has lost even an empty piece" {
  with_server(() => {
    publish("rc1", ["empty="])
    _ = enroll("ann", 0)
    expect fetch("ann", "") == "OK 0" and have("ann", "") == "OK"
    expect send("ann", "STATUS") == "OK preloading 0"
    release("rc1")
    expect send("ann", "STATUS") == "OK ready"
    expect send("ann", drop_line("")) == "OK"
    expect send("ann", "STATUS") == "OK incomplete 1 0"
  })
}

test "an earlier candidate can be released, and what was cut from it stays private" {
  with_server(() => {
    publish("rc1", ["code=v1"])
    _ = enroll("ann", 100)
    download("ann", "v1")
    publish("rc2", ["code=v2", "!sequel=teaser"])
    expect plan("ann") == [drop_line("v1"), fetch_line("v2")]
    release("rc1")
    expect send("ann", "STATUS") == "OK incomplete 1 2"
    for contents in ["v2", "teaser"] { expect fetch("ann", contents) == "ERR unavailable" }
    download("ann", "v1")
    expect send("ann", "STATUS") == "OK ready"
  })
}

test "of two releases at once only one happens, and no build can follow it" {
  with_server(() => {
    names = ["rc1", "rc2"]
    expect send("studio", "RELEASE rc1") == "ERR unknown"
    for name in names {
      publish(name, ["code={name}"])
      expect send(name, "STUDIO {studio_token}") == "OK"
    }

    replies = simulate(only: [], () => tasks.map(names, name => send(name, "RELEASE {name}")))
    expect replies.sorted() == ["ERR released", "OK"]
    expect names.map(name => send(name, "RELEASE {name}")) == replies
    expect send("studio", build_request("rc3", ["code=rc1"])) == "ERR released"
  })
}
