// The chances that the studio is told, and that plans follow.
import server/scenarios
import ../main { with_server }
import ./helpers { enroll, fetch_line, plan, publish, send }

with scenarios

test "the forecast learns from each build once, however often it's sent" {
  with_server(() => {
    expect send("studio", "FORECAST") == "OK 0"
    publish("rc1", ["code=v1", "art=trees"])
    for _ in 0..2 { publish("rc2", ["code=v2", "art=trees"]) }
    publish("rc1", ["code=v1", "art=trees"])
    expect send("studio", "FORECAST") == "OK 2\n66.66 open art\n33.33 open code"
  })
}

test "a file or a folder that comes back has lost its history" {
  files = ["f/a=A", "f/b=B", "g/c=C"]
  with_server(() => {
    for name in ["rc1", "rc2"] { publish(name, files) }
    publish("rc3", ["f/a=A"])
    publish("rc4", files)
    expect send("studio", "FORECAST") == "OK 3\n86.92 open f/a\n69.21 open f/b\n50.00 open g/c"
  })
}

test "a file that becomes withheld counts as cut from its folder, and starts a new history" {
  with_server(() => {
    for name in ["rc1", "rc2"] { publish(name, ["f/a=A", "f/b=B"]) }
    publish("rc3", ["f/a=A", "!f/b=B"])
    expect send("studio", "FORECAST") == "OK 2\n80.27 open f/a\n50.00 withheld f/b"
  })
}

test "a file that was a placeholder for one build isn't preloaded ahead of a steadier one" {
  blank = each("", "x")
  versions = [("m1", "c1"), ("m1", "c2"), ("m2", "c3"), ("m2", "c4"), ("m3", blank), ("m3", "c6")]
  with_server(() => {
    for at, (map, code) in versions {
      publish("rc{at}", ["art/map={map}", "code/main={code}", "misc/.keep={blank}"])
    }

    expect send("studio", "FORECAST")
      == "OK 3\n59.11 open art/map\n5.38 open code/main\n94.61 open misc/.keep"
    _ = enroll("ann", blank.size + 2)
    expect plan("ann") == [fetch_line(blank), fetch_line("m3")]
  })
}

test "the forecast has the withheld files too, in the order of paths" {
  with_server(() => {
    publish("rc1", ["!a=twist", "b=hello", "!c=teaser"])
    publish("rc2", ["a=new twist", "b=hello", "c=teaser"])
    expect send("studio", "FORECAST") == "OK 3\n33.33 withheld a\n77.77 open b\n66.66 withheld c"
  })
}
