// Answers the studio's requests.
import codec
import server/listener
import server/rules
import server/store
import ./builds { Build, BuildName, Entry, EntryCount }
import ./catalog { Catalog, MissingPieces }
import ./forecast
import ./piece_files { PieceFiles }
import ./protocol { StudioRequest }
import ./refusal { Refusal }
import ./state { database }

pub fn answer(edit connection: listener.Connection, files: PieceFiles, request: StudioRequest) {
  match request {
    :put(digest, size) => {
      // The file comes first, so that no crash leaves a record of a piece that can't be sent.
      files.receive(edit connection, digest, size)
      database.change(rules.no_caller(), (state, _) => state.catalog.record_upload(digest, size))
      connection.send("OK\n")
    }
    :build(name, count) => {
      build = read_build(edit connection, count)
      connection.send(verdict(() => publish(files, name, build)))
    }
    :forecast => connection.send(list_chances(database.state().catalog))
    :report => {
      report = store.read_state(database.state(), it => it.fleet.report_on_all(it.catalog))
      connection.send(protocol.report_line(report))
    }
    :release(name) => connection.send(verdict(() => release(files, name)))
  }
}

fn read_build(edit connection: listener.Connection, count: EntryCount) -> Build {
  var entries = List<Entry>()
  for _ in 0..count {
    line = connection.read_line(protocol.max_line_size)
    entries.push(protocol.parse_entry(line) else fail Refusal.bad)
  }

  Build.of(entries) else fail Refusal.bad
}

fn publish(files: PieceFiles, name: BuildName, build: Build) {
  proved require build.has_distinct_paths() and build.leaves_room_for_folders()

  file_sizes = files.measure(build)
  database.change(rules.no_caller(), (state, _) => state.catalog.publish(name, build, file_sizes))
}

fn release(files: PieceFiles, name: BuildName) {
  build = store.read_state(database.state(), it => it.catalog.build_to_release(name)) else return
  file_sizes = files.measure(build)
  database.change(rules.no_caller(), (state, _) => state.catalog.release(name, file_sizes))
}

// Replies to a request that needs all of a build's pieces.
fn verdict<E>(request: fn() fails MissingPieces | E) -> Text {
  request() catch MissingPieces { digests } {
    return protocol.listing("MISSING", digests.map(digest => codec.hex(digest)))
  }

  "OK\n"
}

fn list_chances(catalog: Catalog) -> Text {
  lines = catalog.estimates().map(estimate => {
    mark = if catalog.withheld.has(estimate.digest) { "withheld" } else { "open" }
    "{forecast.percent(estimate.chance)} {mark} {estimate.path}"
  })

  protocol.listing("OK", lines)
}
