// How marks are made, and passed on.
import server/scenarios { kill }
import ../main { with_server }
import ./helpers {
  enroll, fetch, fetch_line, id, plan, publish, restart_after, send, withheld_paths,
}

with scenarios

test "a mark follows a piece that's copied, moved, edited or left unmarked" {
  with_server(() => {
    publish("rc1", ["!ending=twist", "backup=twist", "intro=hello"])
    expect withheld_paths() == ["backup", "ending"]
    publish("rc2", ["intro=hello", "moved=twist"])
    expect withheld_paths() == ["moved"]
    publish("rc3", ["backup=edited", "early copy=new twist", "ending=new twist", "intro=hi"])
    expect withheld_paths() == ["backup", "early copy", "ending"]
  })
}

test "a withheld file that's moved and then edited stays withheld" {
  // It's moved in one step, or it's copied first and the original goes later.
  between = each<List<Str>>(["story/finale=twist"], ["story/end=draft", "story/finale=draft"])
  with_server(() => {
    publish("rc1", ["!story/end=twist"])
    publish("rc2", between)
    publish("rc3", ["story/finale=new twist", "story/intro=hello"])
    expect withheld_paths() == ["story/finale"]
    _ = enroll("ann", 100)
    expect plan("ann") == [fetch_line("hello")]
    expect fetch("ann", "new twist") == "ERR unavailable"
  })
}

test "an empty stub is withheld only while it's empty, and a marked one for good" {
  with_server(() => {
    _ = enroll("ann", 100)
    publish("rc1", ["art/map=", "!story/end="])
    expect send("studio", "FORECAST") == "OK 2\n50.00 withheld art/map\n50.00 withheld story/end"
    expect send("ann", "PLAN") == "OK preloading 0"
    expect fetch("ann", "") == "ERR unavailable"

    publish("rc2", ["art/map=trees", "story/end=twist"])
    expect send("studio", "FORECAST") == "OK 2\n50.00 open art/map\n22.22 withheld story/end"
    expect send("ann", "PLAN") == "OK preloading 1\nFETCH {id("trees")} 5"
    expect fetch("ann", "twist") == "ERR unavailable"
  })
}

test "a stub isn't marked by a withheld file that used to be empty, even after a restart" {
  with_server(() => {
    publish("rc1", ["!story/end="])
    for name in ["rc2", "rc3"] { publish(name, ["story/end=twist", "art/map="]) }
    expect withheld_paths() == ["art/map", "story/end"]

    restart_after(kill)
    publish("rc4", ["story/end=twist", "art/map=trees"])
    expect send("studio", "FORECAST").lines()[1] == "50.00 open art/map"
    expect withheld_paths() == ["story/end"]
    _ = enroll("ann", 100)
    expect plan("ann") == [fetch_line("trees")]
  })
}

test "a stub that goes on to hold withheld bytes is marked" {
  with_server(() => {
    publish("rc1", ["art/map=", "!story/end="])
    publish("rc2", ["art/map=twist", "story/end=twist"])
    publish("rc3", ["art/map=trees", "story/end=twist"])
    expect withheld_paths() == ["art/map", "story/end"]
    _ = enroll("ann", 100)
    expect send("ann", "PLAN") == "OK preloading 0"
  })
}

test "a placeholder that isn't empty passes a mark on" {
  with_server(() => {
    publish("rc1", ["art/map=x", "!story/end=x"])
    publish("rc2", ["art/map=trees", "story/end=twist"])
    expect send("studio", "FORECAST") == "OK 2\n22.22 withheld art/map\n22.22 withheld story/end"
  })
}
