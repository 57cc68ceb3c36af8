// Backs up and restores a launch as README.md says to, and mends a backup that lacks pieces.
import io
import net
import settings
import server/listener { Connection }
import ./support/driver { expect_reply, id, next_line }

const pieces = ["trees", "v1", "twist"]

fn latest_build() -> Text {
  """
    BUILD rc1 4
    {id("trees")} open art/map
    {id("trees")} open art/map2
    {id("v1")} open code/main
    {id("twist")} withheld story/end
    """
}

fn main() {
  port = settings.port("PORT") else panic("PORT isn't set")
  with_server(port, "data", studio => {
    for contents in pieces { driver.upload(edit studio, contents) }
    expect_reply(edit studio, latest_build(), "OK")
    expect_reply(edit studio, "RELEASE rc1", "OK")
  })

  copy_folder("data", "whole")
  with_server(port, "whole", studio => {
    expect_reply(edit studio, latest_build(), "OK")
    install(port)
  })

  copy_folder("data", "damaged")
  io.remove("damaged/pieces/{id("trees")}")
  with_server(port, "damaged", studio => {
    mend(edit studio, ["trees"])
    install(port)

    io.remove_tree("damaged/pieces")
    mend(edit studio, pieces)
    install(port)
  })
}

// Starts the server on this folder, signs in as the studio, and stops the server afterward.
fn with_server<E>(port: net.Port, data: Literal, talk: fn(edit Connection) fails E) {
  server = driver.start_server(port, data: data)
  driver.as_studio(port, studio => talk(edit studio))
  driver.stop_server(server)
}

fn copy_folder(from: Path, to: Path) {
  io.make_folders(to)
  for entry in io.walk(from, enter: _ => true) {
    target = to.inside(entry.name) else panic("{entry.name} leads out of the folder")
    if entry.stat.kind is :folder {
      io.make_folders(target)
    } else {
      io.copy_file(entry.path, target)
    }
  }
}

// Checks that the latest build lacks just these pieces, and that uploading them mends it.
fn mend(edit studio: Connection, lost: [Str]) {
  expect_reply(edit studio, latest_build(), "MISSING {lost.size}")
  for contents in lost {
    if next_line(edit studio) != id(contents) { panic("the wrong piece was asked for") }
  }

  for contents in lost { driver.upload(edit studio, contents) }
  expect_reply(edit studio, latest_build(), "OK")
}

// A new phone downloads the whole game.
fn install(port: net.Port) {
  driver.with_new_phone(port, 10, (phone, _) => {
    for contents in pieces { _ = driver.download(edit phone, id(contents), contents.size) }
    expect_reply(edit phone, "STATUS", "OK ready")
  })
}
