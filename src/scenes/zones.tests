// Changing a phone's time zone.
import tasks
import server/scenarios { kill, move_clock }
import ./helpers {
  download, download_part, enroll, expect_bad, expect_both_reports, expect_left, expect_parts,
  fetch, fetch_video, part, part_line, reconnect, release, restart_after, send, set_clock, video,
  with_zone,
}

with scenarios

fn set_zone(phone: Str, utc_offset: Int) { expect send(phone, "ZONE {utc_offset}") == "OK" }

test "a phone that moves east has its nights there" {
  with_zone(0, _ => {
    set_zone("ann", 780)
    set_clock("Thu 10:00")
    fetch_video("ann")
    for when in ["Thu 12:00", "Thu 22:59"] { expect_left("ann", when, 0) }
    expect_left("ann", "Thu 23:00", 10)
  })
}

test "a phone that moves west has its nights there, and the last zone that it sent counts" {
  with_zone(0, _ => {
    for offset in [120, -480] { set_zone("ann", offset) }
    set_clock("Thu 08:00")
    fetch_video("ann")
    for when in ["Thu 12:00", "Thu 19:59"] {
      set_clock(when)
      expect fetch("ann", "map") == "ERR allowance"
    }

    set_clock("Thu 20:00")
    expect fetch("ann", "map") == "OK 3\nmap"
    expect send("ann", "STATUS") == "OK preloading 7"
  })
}

test "sending the same zone changes nothing" {
  with_zone(60, _ => {
    expect part("ann", video, 0, 4) == "OK 4\nabcd"
    for _ in 0..2 { set_zone("ann", 60) }
    expect send("ann", "STATUS") == "OK preloading 6"
    expect_left("ann", "Tue 10:59", 6)
    expect_left("ann", "Tue 11:00", 10)
  })
}

test "a phone that changes its zone keeps its token, its pieces and its counts" {
  with_zone(0, token => {
    download("ann", "map")
    download_part("ann", video, 0, 4)
    set_clock("Thu 15:00")
    reconnect(token)
    set_zone("ann", 330)
    expect_both_reports(7, useful: 7, wasted: 0)
    expect_parts("ann", "preloading", [part_line(video, 4, 6)])
    expect fetch("ann", "map") == "ERR held"
  })
}

test "a new zone survives a crash, and is only that phone's" {
  with_zone(0, ann => {
    bo = enroll("bo", 10)
    set_zone("ann", 345)
    restart_after(kill)
    reconnect(ann)
    expect send("bo again", "PHONE {bo}") == "OK"

    set_clock("Thu 05:00")
    for phone in ["ann", "bo again"] { fetch_video(phone) }
    for phone in ["ann", "bo again"] { expect_left(phone, "Thu 06:14", 0) }
    expect_left("ann", "Thu 06:15", 10)
    expect_left("bo again", "Thu 06:15", 0)
    expect_left("bo again", "Thu 12:00", 10)
  })
}

test "a zone that's malformed, or isn't a phone's, closes the connection and changes nothing" {
  with_zone(0, token => {
    for offset in [-720, 840, 0] { set_zone("ann", offset) }
    for request in ["ZONE 841", "ZONE -721", "ZONE 1.5", "ZONE", "ZONE 60 60"] {
      expect_bad("ann", request)
      reconnect(token)
    }

    for connection in ["studio", "stranger"] { expect_bad(connection, "ZONE 60") }
    set_clock("Thu 05:00")
    fetch_video("ann")
    expect_left("ann", "Thu 11:59", 0)
    expect_left("ann", "Thu 12:00", 10)
  })
}

test "after release, a zone makes no difference" {
  with_zone(0, _ => {
    release("rc1")
    download("ann", "map")
    set_zone("ann", 540)
    expect send("ann", "STATUS") == "OK incomplete 1 10"
    download("ann", video)
    set_zone("ann", -300)
    expect send("ann", "STATUS") == "OK ready"
  })
}

test "a phone can't have tonight's allowance again by naming a zone where noon has passed" {
  with_zone(-720, _ => {
    fetch_video("ann")
    set_clock("Mon 23:30")
    for offset in [840, -720, 0, 780, -690, 840] {
      set_zone("ann", offset)
      expect fetch("ann", "map") == "ERR allowance"
    }
  })
}

test "a phone that keeps naming a zone where it's nearly noon gets one allowance a day" {
  with_zone(0, _ => {
    fetch_video("ann")
    var hours_with_downloads = List<Int>()
    for hour in 15..87 {  // Since Monday began.
      set_zone("ann", 11 * 60 - hour % 24 * 60)
      move_clock(1h)
      if fetch("ann", video) != "ERR allowance" { hours_with_downloads.push(hour + 1) }
    }

    expect hours_with_downloads == [36, 60, 84]
  })
}

test "a phone that always leaves a zone before noon comes there gets one allowance a day" {
  with_zone(0, _ => {
    for weekday in ["Tue", "Wed", "Thu"] {
      fetch_video("ann")
      set_zone("ann", -360)
      set_clock("{weekday} 09:00")
      set_zone("ann", 360)
      expect fetch("ann", video) == "ERR allowance"
      set_clock("{weekday} 15:00")
      set_zone("ann", 0)
    }
  })
}

test "connections that change a phone's zone and fetch at once share one allowance" {
  with_zone(0, token => {
    zones = [780, -720, 840]
    for zone in zones { expect send("{zone}", "PHONE {token}") == "OK" }
    set_clock("Mon 23:30")
    replies = simulate(only: [], () => tasks.map(zones, zone => {
      set_zone("{zone}", zone)
      part("{zone}", video, 0, 4)
    }))

    expect replies.sorted() == ["ERR allowance", "OK 4\nabcd", "OK 4\nabcd"]
    expect send("ann", "STATUS") == "OK preloading 2"
  })
}
