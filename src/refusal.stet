// Why a request was refused. The client gets "ERR" and the case's name, which README.md explains.
pub type Refusal =
  | bad          // The request is malformed, or a number is out of range.
  | denied       // The token is wrong.
  | busy         // This address has tried too often, or the server has too much to do.
  | mismatch     // The uploaded bytes don't have the digest that was given.
  | exists       // A different build already has that name.
  | unknown      // No build has that name.
  | released     // The final build has already been named.
  | early        // The final build hasn't been named yet.
  | unavailable  // The piece is unknown, obsolete or withheld, and a phone can't tell which.
  | held         // The phone has already confirmed all of the piece.
  | range        // The part doesn't start at the phone's count, or would pass the piece's end.
  | unsent       // The phone can't confirm bytes that it wasn't sent, or that were withdrawn.
  | allowance    // The piece or the part is larger than what's left of tonight's allowance.

// A request may be followed by a body that wasn't read, which mustn't be taken for commands.
pub fn Refusal.closes_connection(self) -> Bool { self is :bad | :denied | :busy }
