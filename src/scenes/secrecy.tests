// Before release, a phone can learn nothing about the withheld files.
import server/scenarios { day, move_clock }
import ../main { with_server }
import ./helpers {
  download, drop_line, enroll, expect_both_reports, fetch, fetch_line, have, id, part_line, plan,
  publish, put, send, withheld_paths,
}

with scenarios

test "how a withheld file changes doesn't show in the order of a plan" {
  ending = each("!story/end=twist", "!story/end=new twist")
  with_server(() => {
    publish("rc1", ["story/intro=hello", "ui/font=serif", "!story/end=twist"])
    publish("rc2", ["story/intro=hello", "ui/font=serif", ending])
    _ = enroll("ann", 100)
    expect plan("ann") == [fetch_line("hello"), fetch_line("serif")]
  })
}

test "a report doesn't show whether a piece was withheld or cut" {
  files = each<List<Str>>(["intro=hello", "!ending=twist"], ["intro=hello"])
  with_server(() => {
    publish("rc1", ["ending=twist"])
    _ = enroll("ann", 100)
    download("ann", "twist")
    publish("rc2", files)
    expect_both_reports(5, useful: 0, wasted: 5)
  })
}

test "a phone that guesses a digest can't fetch it, or tell whether it exists" {
  with_server(() => {
    publish("rc1", ["a=obsolete"])
    publish("rc2", ["!ending=twist", "backup=twist"])
    expect put("unpublished") == "OK"
    _ = enroll("ann", each(0, 100))
    for contents in ["twist", "obsolete", "unpublished", "unknown"] {
      expect fetch("ann", contents) == "ERR unavailable"
      expect have("ann", contents) == "ERR unsent"
    }
  })
}

// With so few, files often share a folder, a path or their bytes.
const few_paths = ["a/1", "a/2", "a/3", "b/1", "b/2"]
const few_pieces = ["p", "qq", "rrr", "ssss", "ttttt", "uuuuuu", "vvvvvvv", "wwwwwwww"]

type PieceNumber = Int where 0 <= it < 8
type PathNumber = Int where 0 <= it < 5

// A candidate, and what the phone then downloads and drops.
data Round {
  files: [PieceNumber?; 5],
  marked: PathNumber?,
  downloaded: [PieceNumber; 2],
  begun: PieceNumber,
  dropped: PieceNumber,
}

// A build can't be empty, so each has one file that's never withheld.
fn Round.all_files(self) -> List<Text> {
  var files: List<Text> = ["readme=readme"]
  for at, slot in @files {
    piece = slot else continue
    files.push("{if @marked == at { "!" } else { "" }}{few_paths[at]}={few_pieces[piece]}")
  }

  files
}

// Makes every kind of request, about every piece, and returns all the replies.
fn Round.probe(self, phone: Str) -> Text {
  var requests: List<Text> = ["REPORT", "ALLOWANCE 100", "PLAN", "ALLOWANCE 12", "PLAN", "MANIFEST"]
  for at, piece in few_pieces {
    if @downloaded.has(at) { requests.append(["FETCH {id(piece)}", "HAVE {id(piece)}"]) }
  }

  begun = few_pieces[@begun]
  requests.append([part_line(begun, 0, 1), "HAVE {id(begun)} 1", "PLAN parts"])
  requests.append([drop_line(few_pieces[@dropped]), "STATUS", "REPORT", "ALLOWANCE 0"])
  for piece in few_pieces {
    requests.append(["FETCH {id(piece)}", "HAVE {id(piece)}"])
    requests.append([part_line(piece, 1, 1), "HAVE {id(piece)} 1"])
  }

  send(phone, requests.join("\n"))
}

test "before release, a phone gets the replies that it would if no withheld file existed" (
  rounds: [Round; 4],
) {
  set_time_limit(120s)
  var open_files = List<List<Text>>(), replies = List<Text>()
  with_server(() => {
    _ = enroll("ann", 0)
    for at, round in rounds {
      files = round.all_files()
      publish("rc{at}", files.map(file => file[..]))
      hidden = withheld_paths()
      open_files.push(files.filter(file => not hidden.has(file.trim_prefix("!").cut('=').0)))
      replies.push(round.probe("ann"))
      move_clock(day)
    }
  })

  with_server(() => {
    _ = enroll("ann", 0)
    for at, round in rounds {
      publish("rc{at}", open_files[at].map(file => file[..]))
      expect round.probe("ann") == replies[at]
      move_clock(day)
    }
  })
}
