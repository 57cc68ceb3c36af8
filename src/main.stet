// preload --listen HOST:PORT [--data DIR]
//
// Preloads the steadiest parts of a game before launch. README.md describes the protocol.
// STUDIO_TOKENS holds the studio's tokens, as comma-separated name:token pairs.
import cli
import net
import system
import tasks
import server/config
import server/listener
import server/saved_state
import server/saved_state_disk
import server/slots
import server/store
import ./catalog
import ./phone
import ./piece_files { PieceFiles }
import ./privacy
import ./state { database }
import ./studio
import ./talk

// A phone's read may go through the whole game, so apart from signing in, it has to wait its turn.
claim before store.read_state(_, _) inside slots.run_when_free, phone.sign_in, studio.answer {
  true
}

// A build is only published or released on the word of the disk, as it was during that request.
claim before catalog.Catalog.publish(_, _, build, file_sizes) inside studio.answer {
  any PieceFiles.measure(_, measured) returned sizes { measured == build and sizes == file_sizes }
}

claim before catalog.Catalog.release(_, _, file_sizes) inside studio.answer {
  any PieceFiles.measure(_, _) returned sizes { sizes == file_sizes }
}

data Options is cli.Cli {
  listen: net.Address,  // where the studio and phones connect
  data: cli.File?,      // the folder for builds and phones' records (data by default)
}

fn main() { run(talk.options) }

fn run(limits: listener.Options) {
  system.private_file_modes()  // so that this machine's other users can't read an unreleased game
  options = cli.read<Options>("preload")
  tokens = config.tokens_from_env("STUDIO_TOKENS")
  data: Path = options.data?.path() else "data"
  with saved_state.Store = saved_state_disk.open_in(database, data) {
    files = PieceFiles.open("{data}/pieces")
    database.upkeep().run(() => serve(options.listen, limits, tokens, files))
  }
}

fn serve(address: net.Address, limits: listener.Options, tokens: config.Tokens, files: PieceFiles) {
  has_listened = listener.serve(
    address.host,
    address.port,
    limits,
    port => Console.line("listening on {address.line_with_port(port)}"),
    connection => talk.handle_connection(edit connection, tokens, files),
    talk.send_goodbye,
  )
  if not has_listened { tasks.quit(1) }
}
