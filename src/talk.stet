// Handles one connection: it finds out who is calling, and then answers each request in turn.
import error
import io
import net
import server/auth_throttle
import server/config
import server/listener
import ./holdings { PhoneId }
import ./phone
import ./piece_files { PieceFiles }
import ./protocol
import ./refusal { Refusal }
import ./studio

pub const options: listener.Options = listener.Options {
  idle_timeout: 5m,
  read_timeout: 60s,
  shutdown_timeout: 4s,
  memory_per_connection: 256 << 10,
  evict_when_full: :any_idle,  // A phone that loses its connection can sign in again.
}

type Caller = stranger | studio | phone(PhoneId)

pub fn handle_connection(
  edit connection: listener.Connection,
  tokens: config.Tokens,
  files: PieceFiles,
) {
  var caller = Caller.stranger
  loop {
    connection.mark_idle()  // A shutdown doesn't wait for a connection that is between requests.
    line = connection.read_line(protocol.max_line_size)
    answer(edit connection, edit caller, tokens, files, line) catch e {
      match e {
        Refusal(reason) => {
          connection.send("ERR {reason.name}\n")
          if reason.closes_connection() { return }
        }
        listener.EndReason(reason) => fail reason
        error.Error(_) | io.Error(_) => {
          Log.line("can't reach the data: {e}")
          return connection.send("ERR down\n")
        }
      }
    }
  }
}

fn answer(
  edit connection: listener.Connection,
  edit caller: Caller,
  tokens: config.Tokens,
  files: PieceFiles,
  line: [u8],
) {
  match caller {
    :stranger => {
      greeting = protocol.parse_greeting(line) else fail Refusal.bad
      caller = greet(edit connection, tokens, greeting)
    }
    :studio => {
      request = protocol.parse_studio_request(line) else fail Refusal.bad
      studio.answer(edit connection, files, request)
    }
    :phone(id) => {
      request = protocol.parse_phone_request(line) else fail Refusal.bad
      phone.answer(edit connection, files, id, request)
    }
  }
}

fn greet(
  edit connection: listener.Connection,
  tokens: config.Tokens,
  greeting: protocol.Greeting,
) -> Caller {
  match greeting {
    :studio(token) => {
      match auth_throttle.verify_token_text(connection.socket, token, tokens) {
        :valid(_) => connection.send("OK\n")
        :invalid => fail Refusal.denied
        :try_later => fail Refusal.busy
      }

      connection.evict_when_full = :never
      :studio
    }
    :phone(token) => :phone(phone.sign_in(edit connection, token))
    :enroll(per_night, utc_offset) => :phone(phone.enroll(edit connection, per_night, utc_offset))
  }
}

pub fn send_goodbye(socket: net.Conn, reason: listener.EndReason) {
  match reason {
    :full => _ = Net.write(socket, "ERR busy\n")
    :too_long => _ = Net.write(socket, "ERR bad\n")
    :draining | :idle | :stopped(_) | :closed | :aborted => {}
  }
}
