// Parses requests. Each number's range is checked here, where it comes in.
import ./pieces { Digest, PieceSize, parse_digest }

pub const max_line_size = 1_024

// A connection's first request says who is calling.
pub type Greeting = studio(token: Text)

pub type StudioRequest = put(digest: Digest, size: PieceSize)

pub fn parse_greeting(line: [u8]) -> Greeting? {
  match (try line.utf8()).words().list() {
    ["STUDIO", token] => :studio(token)
    else => none
  }
}

pub fn parse_studio_request(line: [u8]) -> StudioRequest? {
  match (try line.utf8()).words().list() {
    ["PUT", digest, size] => :put(try parse_digest(digest), try PieceSize.of(try size.to_int()))
    else => none
  }
}
