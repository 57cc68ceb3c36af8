// Parses requests. Each number's range is checked here, where it comes in.
import ./builds { BuildName, Entry, EntryCount, PiecePath }
import ./pieces { Digest, PieceSize, parse_digest }

pub const max_line_size = 1_024

// A connection's first request says who is calling.
pub type Greeting = studio(token: Text)

pub type StudioRequest =
  | put(digest: Digest, size: PieceSize)
  | build(name: BuildName, count: EntryCount)
  | forecast

pub fn parse_greeting(line: [u8]) -> Greeting? {
  match (try line.utf8()).words().list() {
    ["STUDIO", token] => :studio(token)
    else => none
  }
}

pub fn parse_studio_request(line: [u8]) -> StudioRequest? {
  match (try line.utf8()).words().list() {
    ["PUT", digest, size] => :put(try parse_digest(digest), try PieceSize.of(try size.to_int()))
    ["BUILD", name, count] => :build(try BuildName.of(name), try EntryCount.of(try count.to_int()))
    ["FORECAST"] => :forecast
    else => none
  }
}

// One of the lines after BUILD. The path comes last, since it may have spaces.
pub fn parse_entry(line: [u8]) -> Entry? {
  (digest, rest) = (try line.utf8()).cut(' ')
  (mark, path) = (try rest).cut(' ')
  is_withheld = match mark {
    "open" => false
    "withheld" => true
    else => return none
  }

  Entry { path: try PiecePath.of(try path), digest: try parse_digest(digest), is_withheld }
}

// A reply of several lines. The first ends with the number of those that follow.
pub fn listing(heading: Str, lines: [Text]) -> Text {
  var reply = "{heading} {lines.size}\n"
  for line in lines { reply.add("{line}\n") }
  reply
}
