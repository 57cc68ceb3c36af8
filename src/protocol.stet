// Parses requests. Each number's range is checked here, where it comes in.
import ./allowance { NightlyBytes, UtcOffset }
import ./builds { BuildName, Entry, EntryCount, PiecePath }
import ./ledger { Report }
import ./pieces { Digest, PartSize, PieceSize, Span, parse_digest }
import ./plans { PlanKind }

pub const max_line_size = 1_024

// About what it takes to make a listing for the largest build.
pub const listing_memory = 48 << 20

// A connection's first request says who is calling.
pub type Greeting =
  | studio(token: Text)
  | phone(token: Text)
  | enroll(per_night: NightlyBytes, utc_offset: UtcOffset)

pub type StudioRequest =
  | put(digest: Digest, size: PieceSize)
  | build(name: BuildName, count: EntryCount)
  | forecast
  | release(BuildName)
  | report

pub type PhoneRequest =
  | set_allowance(per_night: NightlyBytes)
  | set_zone(UtcOffset)
  | status
  | plan(PlanKind)
  | fetch(digest: Digest, span: Span?)      // No span means the whole piece.
  | have(digest: Digest, count: PartSize?)  // No count means the whole piece.
  | drop(Digest)
  | manifest
  | report

pub fn parse_greeting(line: [u8]) -> Greeting? {
  match (try line.utf8()).words().list() {
    ["STUDIO", token] => :studio(token)
    ["PHONE", token] => :phone(token)
    ["ENROLL", bytes, minutes] => {
      :enroll(try NightlyBytes.of(try bytes.to_int()), try UtcOffset.of(try minutes.to_int()))
    }
    else => none
  }
}

pub fn parse_studio_request(line: [u8]) -> StudioRequest? {
  match (try line.utf8()).words().list() {
    ["PUT", digest, size] => :put(try parse_digest(digest), try PieceSize.of(try size.to_int()))
    ["BUILD", name, count] => :build(try BuildName.of(name), try EntryCount.of(try count.to_int()))
    ["FORECAST"] => :forecast
    ["REPORT"] => :report
    ["RELEASE", name] => :release(try BuildName.of(name))
    else => none
  }
}

pub fn parse_phone_request(line: [u8]) -> PhoneRequest? {
  match (try line.utf8()).words().list() {
    ["ALLOWANCE", bytes] => :set_allowance(try NightlyBytes.of(try bytes.to_int()))
    ["ZONE", minutes] => :set_zone(try UtcOffset.of(try minutes.to_int()))
    ["STATUS"] => :status
    ["PLAN"] => :plan(:whole_pieces)
    ["PLAN", "parts"] => :plan(:parts)
    ["MANIFEST"] => :manifest
    ["REPORT"] => :report
    ["FETCH", digest] => :fetch(try parse_digest(digest), none)
    ["PART", digest, offset, length] => {
      :fetch(try parse_digest(digest), some(try parse_span(offset, length)))
    }
    ["HAVE", digest] => :have(try parse_digest(digest), none)
    ["HAVE", digest, count] => {
      :have(try parse_digest(digest), some(try PartSize.of(try count.to_int())))
    }
    ["DROP", digest] => :drop(try parse_digest(digest))
    else => none
  }
}

fn parse_span(offset: Str, length: Str) -> Span? {
  Span {
    offset: try PieceSize.of(try offset.to_int()),
    length: try PartSize.of(try length.to_int()),
  }
}

// One of the lines after BUILD. The path comes last, since it may have spaces.
pub fn parse_entry(line: [u8]) -> Entry? {
  (digest, rest) = (try line.utf8()).cut(' ')
  (mark, path) = (try rest).cut(' ')
  is_withheld = match mark {
    "open" => false
    "withheld" => true
    else => return none
  }

  Entry { path: try PiecePath.of(try path), digest: try parse_digest(digest), is_withheld }
}

// A reply of several lines. The first ends with the number of those that follow.
pub fn listing(heading: Str, lines: [Text]) -> Text {
  var reply = "{heading} {lines.size}\n"
  for line in lines { reply.add("{line}\n") }
  reply
}

pub fn report_line(report: Report) -> Text {
  "OK confirmed {report.confirmed} useful {report.useful} wasted {report.wasted}\n"
}
