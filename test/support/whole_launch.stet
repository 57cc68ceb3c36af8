// Takes the built server through a whole launch, with a kill in the middle.
import codec
import exec
import io
import net
import settings
import sha256 { Sha256 }
import tasks
import server/listener { Connection }
import ./driver {
  Begun, as_phone, as_studio, expect_reply, follow_plan, id, largest_allowance, list, next_line,
  upload, with_new_phone,
}

const build_entries = 50_000
const movie_chunk_size = 1 << 20

// The game has many small pieces, a large movie and a withheld secret. The final build replaces the
// first small piece with a patch.
const replaced = "piece 0"
const patch = "patched"
const secret = "the butler did it"

pub data Sizes { pieces: Int, largest_piece: Int, phones: Int }

data Game { small_pieces: Int, movie: Text, movie_size: Int }

// What a phone has confirmed before release. The bytes that it has of `replaced` will be wasted.
data Preloader { token: Text, confirmed: Int, wasted: Int, begun: Begun = Map() }

pub fn run(sizes: Sizes) {
  port = settings.port("PORT") else panic("PORT isn't set")
  first_server = driver.start_server(port)
  game = upload_game(port, sizes)
  publish(port, "rc1", game, first_piece: replaced)

  whole = tasks.map_index(sizes.phones, _ => preload_whole_pieces(port, game))
  for phone in whole {
    change_zone(port, phone, [840, -720])
    ask_for_secret(port, phone)
  }

  halfway = preload_halves(port, game)
  kill_during_upload(port, first_server)

  server = driver.start_server(port)
  if has_draft() { panic("an unfinished upload was left on the disk") }
  publish(port, "rc2", game, first_piece: patch)
  release_after_losing_patch(port)
  check_report(port, whole + [halfway])

  _ = tasks.map(whole, phone => finish(port, game, phone, "PLAN"))
  change_zone(port, halfway, [330])
  finish(port, game, halfway, "PLAN parts")
  driver.stop_server(server)
}

// ## The game

fn small_piece(number: Int) -> Text { "piece {number}" }

// All that may be preloaded from the first build.
fn Game.open_bytes(self) -> Int {
  @movie_size + List.filled_by(@small_pieces, n => small_piece(n).size).sum()
}

fn Game.final_bytes(self) -> Int { @open_bytes() - replaced.size + patch.size + secret.size }

// ## The studio's steps

fn upload_game(port: net.Port, sizes: Sizes) -> Game {
  as_studio(port, studio => {
    for n in 0..sizes.pieces { upload(edit studio, small_piece(n)) }
    for contents in [patch, secret] { upload(edit studio, contents) }
    movie = upload_movie(edit studio, sizes.largest_piece)
    Game { small_pieces: sizes.pieces, movie, movie_size: sizes.largest_piece }
  })
}

// Uploads a large piece, and returns its digest.
fn upload_movie(edit studio: Connection, size: Int) -> Text {
  chunk = Random.bytes(movie_chunk_size)
  var hash = Sha256.new()
  for _ in 0..size / movie_chunk_size { hash.add(chunk) }
  digest = codec.hex(hash.digest())
  studio.send("PUT {digest} {size}\n")
  for _ in 0..size / movie_chunk_size { studio.send(chunk) }
  if next_line(edit studio) != "OK" { panic("the large upload was refused") }
  digest
}

// Publishes a build with as many paths as there can be, each as long as it can be.
fn publish(port: net.Port, name: Str, game: Game, first_piece: Str) {
  var request = "BUILD {name} {build_entries}"
  request.add("\n{game.movie} open movie\n{id(secret)} withheld ending")
  for at in 0..build_entries - 2 {
    n = at % game.small_pieces
    digest = if n == 0 { id(first_piece) } else { id(small_piece(n)) }
    request.add("\n{digest} open {"{at % 100}/{at}".pad_end(255, 'x')}")
  }

  as_studio(port, studio => expect_reply(edit studio, request, "OK"))
}

// Kills the server once it has begun to save a piece, of which it's only sent half.
fn kill_during_upload(port: net.Port, server: exec.Child) {
  as_studio(port, studio => {
    studio.send("PUT {id("unfinished")} {2 << 20}\n{"x".repeat(1 << 20)}")
    while not has_draft() { _ = tasks.sleep(10ms) }
    _ = exec.stop(server, :kill, 10s)
  })
}

// A finished piece's file is named after its digest, which has 64 characters.
fn has_draft() -> Bool { io.list_names("data/pieces").any(name => name.size != 64) }

fn release_after_losing_patch(port: net.Port) {
  io.remove("data/pieces/{id(patch)}")
  as_studio(port, studio => {
    if list(edit studio, "RELEASE rc2") != [id(patch)] { panic("a lost piece wasn't listed") }
    upload(edit studio, patch)
    expect_reply(edit studio, "RELEASE rc2", "OK")
  })
}

fn check_report(port: net.Port, phones: [Preloader]) {
  (confirmed, wasted) = (phones.sum(it => it.confirmed), phones.sum(it => it.wasted))
  report = "OK confirmed {confirmed} useful {confirmed - wasted} wasted {wasted}"
  as_studio(port, studio => expect_reply(edit studio, "REPORT", report))
}

// ## The phones' steps

// A new phone follows its plan, which should have every open piece.
fn preload_whole_pieces(port: net.Port, game: Game) -> Preloader {
  with_new_phone(port, largest_allowance, (phone, token) => {
    confirmed = follow_plan(edit phone, "PLAN")
    if confirmed != game.open_bytes() { panic("the wrong pieces were preloaded") }
    Preloader { token, confirmed, wasted: replaced.size }
  })
}

// A new phone confirms the first half of every piece in its plan.
fn preload_halves(port: net.Port, game: Game) -> Preloader {
  with_new_phone(port, largest_allowance, (phone, token) => {
    try_longest_part(edit phone, game)

    var begun: Begun = Map(), confirmed = 0
    for line in list(edit phone, "PLAN parts") {
      ["FETCH", digest, size] = line.words().list() else panic("a plan had the line {line}")
      half = driver.number(size) / 2
      driver.download_part(edit phone, digest, half, edit begun.get_or_insert(digest, Sha256.new()))
      expect_reply(edit phone, "HAVE {digest} {half}", "OK")
      confirmed += half
    }

    resumed = list(edit phone, "PLAN parts").count(line => line.starts_with("PART "))
    if resumed != begun.size { panic("a begun piece wasn't resumed") }
    Preloader { token, confirmed, wasted: replaced.size / 2, begun }
  })
}

// A part may be as long as the largest piece. This one is never confirmed.
fn try_longest_part(edit phone: Connection, game: Game) {
  var hash = Sha256.new()
  driver.download_part(edit phone, game.movie, game.movie_size, edit hash)
  driver.check_digest(game.movie, hash)
}

fn change_zone(port: net.Port, preloader: Preloader, zones: [Int]) {
  as_phone(port, preloader.token, phone => {
    for zone in zones { expect_reply(edit phone, "ZONE {zone}", "OK") }
  })
}

fn ask_for_secret(port: net.Port, preloader: Preloader) {
  as_phone(port, preloader.token, phone => {
    expect_reply(edit phone, "FETCH {id(secret)}", "ERR unavailable")
  })
}

// After release, a phone downloads the final build, less what it preloaded of it, and is ready.
fn finish(port: net.Port, game: Game, preloader: Preloader, plan_request: Str) {
  useful = preloader.confirmed - preloader.wasted
  as_phone(port, preloader.token, phone => {
    downloaded = follow_plan(edit phone, plan_request, preloader.begun)
    if downloaded != game.final_bytes() - useful { panic("the wrong bytes remained") }
    expect_reply(edit phone, "STATUS", "OK ready")
    if list(edit phone, "MANIFEST").size != build_entries { panic("the manifest is incomplete") }
  })
}
