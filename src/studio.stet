// Answers the studio's requests.
import server/listener
import server/rules
import ./piece_files { PieceFiles }
import ./protocol { StudioRequest }
import ./state { database }

pub fn answer(edit connection: listener.Connection, files: PieceFiles, request: StudioRequest) {
  match request {
    :put(digest, size) => {
      // The file comes first, so that no crash leaves a record of a piece that can't be sent.
      files.receive(edit connection, digest, size)
      database.change(rules.no_caller(), (state, _) => state.catalog.record_upload(digest, size))
      connection.send("OK\n")
    }
  }
}
