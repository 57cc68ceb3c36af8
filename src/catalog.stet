// What the studio has published.
part first_version/repair

import server/store
import ./builds { Build, BuildName, Entry }
import ./forecast { Estimate, History }
import ./pieces { Digest, FileSizes, PieceSize, empty_digest }
import ./ranking { Offer, Ranking }
import ./refusal { Refusal }
import ./withheld { Withheld }

// The key of a table that has one row. Unlike a plain field, that isn't copied by every change.
const only_row = 0

// The build that phones are working toward: the latest candidate, and then the final build.
pub data Target {
  sizes: Map<Digest, PieceSize>,  // Each of its pieces.
  ranking: Ranking,               // Those that may be preloaded.
}

pub type Catalog {
  // The pieces whose files were saved. One is lost while its file is missing or the wrong size.
  uploads: store.Table<Digest, PieceSize, store.OnDisk> = store.Table(),
  builds: store.Table<Text, Build, store.OnDisk> = store.Table(),

  // Withheld files have a history of their own. If they counted toward an open file's folder, the
  // order of a plan would tell a phone how they're changing.
  history: store.Table<Int, History> = store.Table(),
  withheld_history: store.Table<Int, History> = store.Table(),

  targets: store.Table<Int, Frozen<Target>> = store.Table(),
  pub readonly withheld: Withheld = Withheld(),
  pub readonly final_name: BuildName? = none,
}

pub Catalog is store.Tables { may edit }

pub fn Catalog.new() -> Catalog { Catalog {} }

pub fn Catalog.record_upload(edit self, digest: Digest, size: PieceSize) {
  @uploads.put(digest, size)
}

// The pieces that have to be uploaded before a build can be published or released.
pub data MissingPieces { digests: List<Digest> }

// Makes this build the latest candidate. A repeat of an earlier request changes nothing.
pub fn Catalog.publish(edit self, name: BuildName, build: Build, file_sizes: FileSizes) {
  proved require build.has_distinct_paths() and build.leaves_room_for_folders()

  spec is_new = not (old self).has_build(name)
  spec before = Repaired { saved: old self }  // Only the first version's data needs any repair.

  // No build is accepted while one of its pieces is lost, even if it's a repeat.
  claim if succeeds { @has_whole_pieces(build, file_sizes) }

  // From the moment that a new build is published, a file is withheld if the build marks it, or if
  // its path was marked before.
  claim if succeeds and is_new {
    every entry in build.entries {
      if entry.is_withheld or before.has_mark_at(entry.path) { @withheld.has(entry.digest) }
    }
  }

  // A path is marked if the build marks it, whatever it holds, or if it has withheld bytes that
  // aren't empty.
  claim if succeeds and is_new {
    every entry in build.entries {
      if entry.is_withheld or @is_secret(entry.digest) { @withheld.has_path(entry.path) }
    }
  }

  // No other path is marked, so being empty never costs a file its later preloading.
  claim every path: Text {
    if @withheld.has_path(path) and not before.has_mark_at(path) {
      build.entries.any(it => it.path == path and (it.is_withheld or @is_secret(it.digest)))
    }
  }

  // Bytes only become withheld at a marked path.
  claim every digest: Digest {
    if @withheld.has(digest) and not (old @withheld).has(digest) {
      any entry in build.entries {
        entry.digest == digest and (entry.is_withheld or before.has_mark_at(entry.path))
      }
    }
  }

  // The name stands for this build, its pieces are the target, and each that's open is ranked.
  claim if succeeds { @builds.row(name) == build }
  claim if succeeds and is_new { @targets_build(name) and @ranks_open_pieces() }
  claim if succeeds and (old self).is_valid() { @is_valid() }

  // What phones can see is worked out from the open files alone.
  claim if succeeds and is_new {
    identical(@open_history(), before.open_history().after(Build { entries: @open_files(build) }))
  }

  claim if succeeds and is_new {
    every digest: Digest {
      not (@open_history().has_piece(digest) and @withheld.has(digest))
    }
  }

  claim if succeeds and is_new {
    offers = @open_history().estimates().map(it => offer_for(it, @open_size(it.digest) else 0))
    identical(@target().ranking, Ranking.of(offers))
  }

  claim if succeeds and is_new {
    every digest: Digest {
      is_open = @open_files(build).any(entry => entry.digest == digest)
      @open_size(digest) == if is_open { @uploaded_size(digest) } else { none }
    }
  }

  if @builds.get(name) is some(earlier) {
    if earlier != build { fail Refusal.exists }
    _ = @sizes_in(build, file_sizes)  // This is how the studio checks for lost pieces.
    return
  }

  if @is_released() { fail Refusal.released }
  sizes = @sizes_in(build, file_sizes)

  @repair_first_version()
  @builds.insert(name, build)
  @withheld.add_marks(build)

  open = Build { entries: build.entries.filter(entry => not @withheld.has(entry.digest)) }
  hidden = Build { entries: build.entries.filter(entry => @withheld.has(entry.digest)) }
  history = @history.read(only_row, past => past.after(open)) else History().after(open)
  prove every digest: Digest {
    history.has_piece(digest) == (sizes.has(digest) and not @withheld.has(digest))
  }

  @targets.put(only_row, Frozen.of(Target { sizes, ranking: rank(history, sizes) }))
  @history.put(only_row, history)
  @withheld_history.put(only_row, (@withheld_history.get(only_row) else History()).after(hidden))
}

fn rank(history: History, sizes: Map<Digest, PieceSize>) -> Ranking {
  claim identical(
    result,
    Ranking.of(history.estimates().map(it => offer_for(it, sizes.get(it.digest) else 0))),
  )
  claim result.offers.all_distinct(offer => offer.digest)
  claim every offer in result.offers {
    history.has_piece(offer.digest) and sizes.get(offer.digest) == offer.size
  }

  claim every digest: Digest {
    if history.has_piece(digest) { result.offers.any(offer => offer.digest == digest) }
  }

  Ranking.of(history.estimates().map(it => offer_for(it, sizes[it.digest])))
}

fn offer_for(estimate: Estimate, size: PieceSize) -> Offer {
  Offer { digest: estimate.digest, size, chance: estimate.chance }
}

// Names any published build as the final one. Naming it again changes nothing.
pub fn Catalog.release(edit self, name: BuildName, file_sizes: FileSizes) {
  // The named build's pieces become the target.
  claim if succeeds and not (old self).is_released() {
    @final_name == name and @targets_build(name)
  }

  // None of them is lost.
  claim if succeeds and not (old self).is_released() {
    @builds.row(name) is some(named) and @has_whole_pieces(named, file_sizes)
  }

  build = @build_to_release(name) else return
  sizes = @sizes_in(build, file_sizes)
  @targets.put(only_row, Frozen.of(Target { sizes, ranking: Ranking.of([]) }))
  @final_name = name
}

// Returns none if that build is already the final one.
pub fn Catalog.build_to_release(self, name: BuildName) -> Build? {
  if @final_name == name { return none }
  if @is_released() { fail Refusal.released }
  @builds.get(name) else fail Refusal.unknown
}

pub fn Catalog.is_released(self) -> Bool { @final_name is not none }

pub fn Catalog.final_build(self) -> Build {
  claim if not @is_released() { fails :early }

  name = @final_name else fail Refusal.early
  @builds.get(name) else panic("only a published build is released")
}

pub fn Catalog.keeps_release_of(self, before: Catalog) -> Bool {
  if not before.is_released() { return true }
  @final_name == before.final_name
    and @targets.all_old_rows(before.targets, _ => false)
    and @builds.all_old_rows(before.builds, _ => false)
}

// Whether the ranking has just the pieces that may be preloaded, each once and at its true size.
pub spec fn Catalog.ranks_open_pieces(self) -> Bool {
  offers = @target().ranking.offers
  offers.all_distinct(offer => offer.digest)
    and (every offer in offers {
      not @withheld.has(offer.digest) and @target().sizes.get(offer.digest) == offer.size
    })
    and (every digest, _ in @target().sizes {
      @withheld.has(digest) or offers.any(offer => offer.digest == digest)
    })
}

// Empty bytes are no secret, even while they're withheld.
spec fn Catalog.is_secret(self, digest: Digest) -> Bool {
  @withheld.has(digest) and digest != empty_digest
}

// Whether the piece has been uploaded, and isn't lost.
spec fn Catalog.is_whole(self, digest: Digest, file_sizes: FileSizes) -> Bool {
  @uploaded_size(digest) is some(size) and file_sizes.get(digest) is some(found) and found == size
}

spec fn Catalog.has_whole_pieces(self, build: Build, file_sizes: FileSizes) -> Bool {
  every entry in build.entries { @is_whole(entry.digest, file_sizes) }
}

// Whether phones are working toward every piece of this build, and no other.
spec fn Catalog.targets_build(self, name: BuildName) -> Bool {
  @builds.row(name) is some(build)
    and (every entry in build.entries { @target().sizes.has(entry.digest) })
    and (every digest, _ in @target().sizes { build.entries.any(entry => entry.digest == digest) })
}

// state.stet proves that every change keeps this true.
pub spec fn Catalog.is_valid(self) -> Bool {
  if @final_name is some(name) { @targets_build(name) } else { @ranks_open_pieces() }
}

// Whether neither has been released, and their open pieces are the same, with the same past.
pub spec fn Catalog.looks_like(self, other: Catalog) -> Bool {
  not @is_released()
    and not other.is_released()
    and identical(Repaired { saved: self }.open_history(), Repaired { saved: other }.open_history())
    and identical(@target().ranking, other.target().ranking)
    and every digest: Digest { @open_size(digest) == other.open_size(digest) }
}

pub spec fn Catalog.open_files(self, build: Build) -> [Entry] {
  build.entries.filter(entry => not @withheld.has(entry.digest))
}

pub spec fn Catalog.uploaded_size(self, digest: Digest) -> PieceSize? { @uploads.row(digest) }

pub spec fn Catalog.has_build(self, name: BuildName) -> Bool { @builds.row(name) is not none }

spec fn Catalog.open_history(self) -> History { @history.row(only_row) else History() }

pub spec fn Catalog.open_size(self, digest: Digest) -> PieceSize? {
  if @withheld.has(digest) { none } else { @target().sizes.get(digest) }
}

// Before the first build, this has no pieces.
pub fn Catalog.target(self) -> Frozen<Target> {
  @targets.get(only_row) else Frozen.of(Target { sizes: Map(), ranking: Ranking.of([]) })
}

// Has an estimate for each file of the latest candidate, in the order of their paths.
pub fn Catalog.estimates(self) -> List<Estimate> {
  open = @history.read(only_row, history => history.estimates()) else []
  hidden = @withheld_history.read(only_row, history => history.estimates()) else []
  (open + hidden).sorted_by(estimate => estimate.path[..])
}

fn Catalog.sizes_in(self, build: Build, file_sizes: FileSizes) -> Map<Digest, PieceSize> {
  claim succeeds == @has_whole_pieces(build, file_sizes)
  claim if succeeds {
    (every entry in build.entries { result.has(entry.digest) }) and every digest, size in result {
      @uploads.row(digest) == size and build.entries.any(entry => entry.digest == digest)
    }
  }

  var sizes = Map<Digest, PieceSize>(), missing = Set<Digest>()
  for entry in build.entries {
    match @uploads.get(entry.digest) {
      some(size) if file_sizes.get(entry.digest) == size => sizes[entry.digest] = size
      else => _ = missing.add(entry.digest)
    }
  }

  if not missing.is_empty() { fail MissingPieces { digests: missing.keys() } }
  sizes
}

// Returns the piece's size if phones should have it now.
pub fn Catalog.size_if_wanted(self, digest: Digest) -> PieceSize? {
  claim result == if @is_released() { @target().sizes.get(digest) } else { @open_size(digest) }

  if @withheld.has(digest) and not @is_released() { return none }
  @target().sizes.get(digest)
}

pub fn Catalog.wants(self, digest: Digest) -> Bool { @size_if_wanted(digest) is not none }
