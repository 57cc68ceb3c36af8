// Planning and downloading whole pieces before release.
import tasks
import server/scenarios { day, move_clock }
import ../main { with_server }
import ./helpers { download, enroll, fetch, fetch_line, have, plan, publish, send }

with scenarios

test "a plan fills the allowance with the steadiest pieces that aren't withheld" {
  with_server(() => {
    _ = enroll("ann", 8)
    expect send("ann", "PLAN") == "OK preloading 0"
    publish("rc1", ["code/main=v1", "maps/forest=trees", "!story/end=!"])
    publish("rc2", ["code/main=v2", "maps/forest=trees", "maps/sea=waves", "story/end=!"])
    expect plan("ann") == [fetch_line("trees"), fetch_line("v2")]
    expect send("ann", "ALLOWANCE 1000") == "OK"
    expect plan("ann") == [fetch_line("trees"), fetch_line("waves"), fetch_line("v2")]
  })
}

test "a phone preloads a game over two nights" {
  with_server(() => {
    publish("rc1", ["a=trees", "b=waves"])
    _ = enroll("ann", 7)
    expect plan("ann") == [fetch_line("trees")]
    download("ann", "trees")
    expect plan("ann").is_empty()
    expect fetch("ann", "waves") == "ERR allowance"
    expect send("ann", "STATUS") == "OK preloading 2"

    move_clock(day)
    expect plan("ann") == [fetch_line("waves")]
    expect fetch("ann", "trees") == "ERR held"
    download("ann", "waves")
  })
}

test "a piece that wasn't confirmed is planned again, and each try is charged" {
  with_server(() => {
    publish("rc1", ["a=trees"])
    _ = enroll("ann", 12)
    for _ in 0..2 {
      expect plan("ann") == [fetch_line("trees")]
      expect fetch("ann", "trees") == "OK 5\ntrees"
    }

    expect fetch("ann", "trees") == "ERR allowance"
  })
}

test "one phone can't confirm what was sent to another" {
  with_server(() => {
    publish("rc1", ["a=trees"])
    for phone in ["ann", "bo"] { _ = enroll(phone, 100) }
    download("ann", "trees")
    expect have("bo", "trees") == "ERR unsent"
    expect plan("bo") == [fetch_line("trees")]
  })
}

test "a phone's connections share one allowance, even when they fetch at once" {
  with_server(() => {
    pieces = ["trees", "waves", "rocks"]
    publish("rc1", ["a=trees", "b=waves", "c=rocks"])
    token = enroll("ann", 12)
    for piece in pieces { expect send(piece, "PHONE {token}") == "OK" }
    replies = simulate(only: [], () => tasks.map(pieces, piece => fetch(piece, piece)))
    expect replies.map(it => Text(it.lines()[0])).sorted() == ["ERR allowance", "OK 5", "OK 5"]
  })
}
