# preload
This is a TCP server that lets phones download most of a game before its launch, while the studio is still changing it. The studio publishes candidate builds, and the server compares each with the last to learn which files are least likely to change. It fills every phone's nightly allowance with those, and withdraws any that become obsolete. A phone can take a large file in parts, across nights, and a file that the studio marks as *withheld* is never sent early. When the studio names the final build, the server sends what remains, and reports how much of the preloading was wasted.

A *piece* is one file's bytes, and its *digest* is their SHA-256 in hex. The studio cuts its own game into files. Phones hold pieces by digest, so a file that's moved or repeated is downloaded once.

## Try it
Paste these three blocks into one bash session, in this folder. The first builds the server, and defines some helpers. `start_server` starts it on an empty data folder, which the server's log warns of, and opens one connection for the studio and one for a phone.

```bash
stet build
TOKEN=$(od -An -N16 -tx1 /dev/urandom | tr -d ' ')

start_server() {
  exec 5< <(STUDIO_TOKENS=builder:$TOKEN exec tmp/main --listen 127.0.0.1:9000 --data "$(mktemp -d)")
  server=$!
  head -1 <&5                                         # waits for "listening on ..."
  exec 3<>/dev/tcp/127.0.0.1/9000 4<>/dev/tcp/127.0.0.1/9000
}
stop_server() { kill $server; cat <&5; exec 3>&- 4>&- 5<&-; }

ask() { printf '%b' "$2" >&$1; timeout 0.3 cat <&$1; }
studio() { ask 3 "$1\n"; }
phone() { ask 4 "$1\n"; }
sha() { printf %s "$1" | sha256sum | cut -c1-64; }
```

This is a small launch, in which the code changes after a phone has preloaded it, and the ending is withheld.

```bash
start_server
art=$(sha trees) v1=$(sha v1) v2=$(sha v2) end=$(sha twist)

studio "STUDIO $TOKEN"
for piece in trees v1 v2 twist; do ask 3 "PUT $(sha $piece) ${#piece}\n$piece"; done
studio "BUILD rc1 3\n$art open art/map\n$v1 open code/main\n$end withheld story/end"

phone "ENROLL 100 60"                                 # 100 bytes a night, at UTC+1
phone PLAN                                            # the map and the code, but not the ending
phone "FETCH $art\nHAVE $art\nFETCH $v1\nHAVE $v1"

studio "BUILD rc2 3\n$art open art/map\n$v2 open code/main\n$end withheld story/end"
studio FORECAST                                       # 77.77 for the map, and 22.22 for the code
studio "RELEASE rc2"

phone PLAN                                            # drop v1, and fetch v2 and the ending
phone "DROP $v1\nFETCH $v2\nHAVE $v2\nFETCH $end\nHAVE $end"
phone STATUS                                          # OK ready
studio REPORT                                         # OK confirmed 7 useful 5 wasted 2
stop_server
```

This is a download that takes two nights, on a new server.

```bash
start_server
video=$(sha abcdefghij)
studio "STUDIO $TOKEN"
ask 3 "PUT $video 10\nabcdefghij"
studio "BUILD rc1 1\n$video open video/intro"

phone "ENROLL 6 60"                                   # OK and a token. The video doesn't fit in a night
phone "PLAN parts"                                    # PART $video 0 6
phone "PART $video 0 6"                               # OK 6, and abcdef
phone "HAVE $video 6"
phone STATUS                                          # OK preloading 0

# The next night, the phone signs in with PHONE and its token. To try it now, make more room instead.
phone "ALLOWANCE 12"
phone "PLAN parts"                                    # PART $video 6 4
phone "PART $video 6 4"                               # OK 4, and ghij
phone "HAVE $video"                                   # once it has checked the digest of all ten bytes
phone REPORT                                          # OK confirmed 10 useful 10 wasted 0
stop_server
```

## Running a launch
Run tmp/main as `start_server` does, with your own address after `--listen`, and a folder that you keep after `--data`. One data folder serves one launch, and nothing is ever removed from it. `STUDIO_TOKENS` is a comma-separated list of `name:token` pairs. The server doesn't speak TLS, so put a TLS proxy in front of it on any network that you don't trust. Anyone who can reach the server may preload, so whatever isn't withheld is public.

1. For each candidate, the studio uploads the new pieces with PUT, and publishes the list of files with BUILD, marking the secret ones as withheld.
2. Each phone enrolls once, with an allowance of its choice, and saves its token. Every night it signs in, asks for a PLAN, and carries it out, confirming each download with HAVE.
3. The studio names the final build with RELEASE.
4. Each phone follows its plan again, now with no allowance, until STATUS says `OK ready`. MANIFEST then tells it where each piece belongs.
5. The studio asks for a REPORT, to see how much preloading was useful.

## The protocol
A request is one line of words. A reply that ends with `n` below is followed by that many lines. A connection begins with one of these:

| Request | Reply |
|-|-|
| `STUDIO token` | `OK` |
| `ENROLL bytes-a-night minutes-east-of-UTC` | `OK token`, for a new phone |
| `PHONE token` | `OK`, for a phone that's coming back |

| The studio sends | Reply |
|-|-|
| `PUT digest size`, and then the bytes | `OK` |
| `BUILD name n`, and then n lines of `digest open path` or `digest withheld path` | `OK`, or `MISSING n` and the digests to PUT before trying again |
| `FORECAST` | `OK n`, and `percent open path` or `percent withheld path` for each file of the latest candidate |
| `RELEASE name` | `OK`, or `MISSING n` as for BUILD. Any published build can be named, and a release can't be undone |
| `REPORT` | `OK confirmed bytes useful bytes wasted bytes`, over all phones |

| A phone sends | Reply |
|-|-|
| `PLAN` | `OK preloading n` or `OK released n`, and lines of `DROP digest` and `FETCH digest size` to carry out in order |
| `PLAN parts` | The same, but with `PART digest offset length` for anything less than a whole piece |
| `FETCH digest` | `OK size`, and then the bytes. If the piece is cut or withheld meanwhile, the connection is reset |
| `PART digest offset length` | `OK length`, and then those bytes. It stops as a FETCH does |
| `HAVE digest`, once it has checked the digest and stored the piece | `OK` |
| `HAVE digest count`, once it has stored the first `count` bytes | `OK` |
| `DROP digest`, when it deletes or loses a piece | `OK` |
| `ALLOWANCE bytes-a-night` | `OK` |
| `ZONE minutes-east-of-UTC` | `OK` |
| `STATUS` | `OK preloading bytes-left-tonight`, `OK incomplete pieces bytes` or `OK ready` |
| `MANIFEST`, after release | `OK n`, and `digest path` for each file of the final build |
| `REPORT` | The same as the studio's, for this phone |

A build has 1 to 50,000 files, a path at most 255 bytes, a piece at most 1 GiB, and an allowance at most 1 TiB. A build gets `ERR bad` if it repeats a path, or has a file where another needs a folder, as with `maps` and `maps/1`. A public address may enroll 600 phones a minute.

### Refusals
A refusal is `ERR` and one of these words. The connection is closed after the first four.

| Word | What it means |
|-|-|
| `bad` | The request is malformed, or isn't one that this caller can send, or it breaks a limit on numbers, names or paths. |
| `denied` | The token is wrong. |
| `busy` | This address has tried too often, or the server has too much to do. Try again later. |
| `down` | The server couldn't read or save its data. The request may or may not have taken effect, and can be sent again. |
| `mismatch` | The bytes of a PUT don't have the digest that was given. |
| `exists` | A different build already has that name. |
| `unknown` | No build has the name that RELEASE gave. |
| `released` | The final build has already been named, so no other can be published or released. |
| `early` | The final build hasn't been named yet, so there's no manifest. |
| `unavailable` | The piece is unknown, obsolete or withheld, and a phone can't tell which. |
| `held` | The phone has already confirmed all of the piece. |
| `range` | The part doesn't start at the phone's count, or would pass the piece's end. |
| `unsent` | The phone can't confirm bytes that it wasn't sent, or that were dropped or withdrawn. |
| `allowance` | The piece or the part is larger than what's left of tonight's allowance. |

### Lost pieces
A piece is *lost* while its file in data/pieces is missing or the wrong size. Phones get `ERR down` for it until another PUT mends it.

- **BUILD** lists a lost piece under `MISSING`, as if it had never been uploaded. That includes a build that's sent again, even after release, so the studio can check one at any time.
- **RELEASE** of a build with lost pieces, open or withheld, gets the same listing and releases nothing. Naming the final build again still gets `OK`.

Each digest comes once, in the order of paths. The refusals `bad`, `exists`, `released` and `unknown` come ahead of `MISSING`.

### Parts
A phone's *count* for a piece is how many of its first bytes it has confirmed. That's 0 at first, and again once the piece is dropped or withdrawn, or a FETCH of it is granted. A length or a count is 1 to 1 GiB, and an offset 0 to 1 GiB.

- **PART** carries on from the count. Before release, its length is charged in full when it begins. Its refusals change nothing, and come in this order: `unavailable`, `held`, `range` if the offset isn't the count or the part would pass the piece's end, and `allowance`.
- **HAVE** may follow a PART or a FETCH, even one that broke off, and never lowers the count. It gets `ERR unsent` if the piece wasn't sent, was dropped or withdrawn, or if the count passes the end of the last download that was granted. Either form can confirm the last byte, and only then is the piece held. So a phone checks the digest first, and sends DROP if it's wrong.
- **`PLAN parts`** goes through the pieces in PLAN's order. It gives each its remaining bytes, or before release, as many as are left of tonight's allowance. A piece that gets none is left out, unless it's empty. Plain PLAN treats a begun piece as lacking, so a phone that follows it starts over, and the bytes that it had preloaded are wasted.
- **STATUS** counts a begun piece among the pieces, with only its remaining bytes. **REPORT** counts preloaded bytes as soon as they're confirmed.

### Time zones
A night runs from noon to noon in the phone's zone, which is -720 to 840 minutes east of UTC. An app can send ZONE each time that it signs in. The last one counts, and the zone that the phone already has changes nothing. The phone keeps its token, its bytes a night, its pieces and its counts. After release, a zone makes no difference.

The night that's under way isn't cut short. It runs on, with what's left of its allowance, to the first noon in the new zone from when it would have ended. So a phone at UTC that sends `ZONE 780` on Monday at 15:00 UTC gets its next allowance on Tuesday at 23:00 UTC, which is noon in Auckland, and then every 24 hours.

## The estimate
A chance is that of surviving the next build. Each comparison of two builds adds an outcome to the record of every file and folder, and makes the earlier outcomes count a tenth less. A folder's outcome is the share of its files that survived.

    folder's chance = (survived + 2 × 50%) / (comparisons + 2)
    piece's chance  = (survived + 2 × folder's chance) / (comparisons + 2)

So a new piece starts with its folder's chance, and its own history gradually takes over. Even a piece that will probably change is preloaded, if there's room once the steadier ones are in. Open and withheld files are tracked apart, even in one folder, so that a plan says nothing about the withheld ones.

A file can be *traced* when its bytes aren't empty, and exactly one path has them in each of the two builds. It keeps its history, whether or not it has moved. Otherwise, a path that's in both builds keeps its own history, where different bytes count as a change, and a new path starts as a new file. For its folder, a file has survived only if it can be traced or its path has the same bytes.

## Limits, and what the studio can do
- **A mark can't follow every move.** A withheld file that's moved and edited in one build looks like a new file, and so does one that's moved while it's empty, once it has bytes. Mark it again in the build that moves it. It's safest to mark every secret in every build.
- **A history can't follow every move.** A moved file that's empty, or has a twin with the same bytes in either build, loses its history. A placeholder that's handed from one file to another looks like a move, so the second takes on the first's history. Leave placeholders empty, or give each file its own.
- **A shared placeholder spreads a mark.** If a withheld file has a placeholder that isn't empty, every path that has the same bytes is withheld until release, whatever it holds later. Leave placeholders empty, or give withheld files their own. An empty file that isn't marked may show as withheld, but only until it has bytes.
- **Marks in a build that gets `MISSING` count only once it's accepted.** Until then, phones can go on preloading a newly marked piece. Upload the pieces first, or to withhold one at once, publish the last candidate under a new name with the mark. That too gets `MISSING` if one of its pieces is lost.
- **A mark that's made by mistake can't be lifted before release.** Phones get that file at release. Check the marks before publishing a build. To preload the file anyway, give it both a new path and different bytes.
- **A move east, even by a minute, can cost a phone one allowance,** since that night runs on to the new zone's next noon. An app can send its standard zone all year, and ignore summer time.
- **A download that breaks off is charged in full.** On a poor link, an app can ask for smaller parts than its plan lists, and confirm the bytes that arrived.
- **Anyone can enroll, and skew the studio's report** by confirming bytes that they never received. Other phones' plans and reports aren't affected. Treat the totals as the phones' word, or have a proxy let in only the studio's own players.
- **A clock that was wrongly ahead delays allowances.** A phone that enrolled, fetched or changed its zone meanwhile gets no new allowance until the true date catches up. Keep the server's clock in sync, and check it before starting. Those phones still get everything at release.
- **Behind a proxy, the server sees only one address.** A private one may enroll any number of phones, which are never removed, and a public one gets 600 a minute in all. Callers that keep talking can also fill every connection, and keep the studio out. Have the proxy limit enrollments and connections.
- **Damage that keeps a piece's size is only found by phones,** when they check its digest. PUT the piece again to mend it.
- **At 50,000 pieces, the server makes about ten plans a second after release.** Have phones spread their first PLAN over time and retry after `ERR busy`, or cut the game into fewer pieces.

## Backups and upgrades
**Stop the server before you back it up,** and then copy the whole data folder, since the pieces are in data/pieces and not in the store. A copy of a running server's folder may not open, or may lack pieces. To check a restored folder, start the server on it and send the latest build again, and the final one if that's another. Each gets `OK`, or `MISSING` and the pieces to PUT.

Data from any earlier version opens as it is, with its holdings, totals, time zones and histories. You can't go back to that version afterward, so take a backup first. The first version could lose track of a withheld file that was moved, and only its last candidate's marks are repaired, so check FORECAST after upgrading. A path that an earlier version marked for being empty stays marked. A build that one accepted with both `maps` and `maps/1` can still be released, though phones can't install it, so publish a corrected one.

## What's proved
`stet prove` proves these for every input, within the bounds that "Where the proofs stop" gives.

- **Ready.** A phone is ready exactly when a final build has been named and the phone holds every piece of it. STATUS never says `OK ready` otherwise.
- **Counts.** A phone can confirm bytes up to the end of its last download of a piece, and no further. Confirming never lowers the count, and the piece is held exactly when its last byte is confirmed. A part has to start at the count, so no byte can be skipped. A withdrawn piece can't be confirmed until it's sent again. A dropped piece's count goes back to 0.
- **Resuming.** A plan in parts leaves out the pieces that the phone holds, and starts the others at their counts. A part costs the phone none of the bytes that it has confirmed, and a refused download changes nothing. Plain PLAN lists only whole pieces.
- **Withheld.** Before release, no plan offers a withheld piece, and no FETCH or PART of one is granted. A download that's under way checks before each further write that its piece is still wanted. Bytes that are already on their way can't be called back.
- **Marks.** A path is marked when a build marks it, or when it has withheld bytes that aren't empty. Whatever a build puts at a marked path is withheld, wherever else those bytes are. Nothing else is marked or withheld, and no mark is ever removed.
- **Secrecy.** Before release, a phone's plans, status, report and downloads depend on the open files, and not on the withheld ones. It gets no manifest. The proof doesn't cover how long a reply takes. A phone can also see that a piece which was open has gone, though not whether it was cut or withheld.
- **Allowance.** Before release, a FETCH or a PART is charged exactly its length, and the charge is saved before any byte is sent. One that's otherwise in order is granted exactly when it fits what's left of the night's allowance. A request gets at most one download, and isn't charged if the piece's file can't be opened. Confirming, dropping and withdrawing cost nothing, and nothing is refunded during a night. A night runs from noon to noon in the phone's zone, unless that zone changes.
- **Zones.** ZONE changes no token, piece, count or total, and no other phone. The phone keeps its bytes a night and what's left of tonight's allowance, and the same zone changes nothing at all. Hopping zones earns nothing: in all, a phone gets at most its largest allowance for each night that has begun in the zone where it enrolled. It has its whole allowance again within 48 hours of its last download, if the server's clock doesn't go back.
- **Steadiest first.** Before release, a plan fits what's left of the allowance, and lists the steadiest pieces first. Plain PLAN skips an open piece that the phone lacks only if pieces at least as steady leave it no room. A plan in parts leaves a piece unfinished only if that piece and those at least as steady use up the allowance. After release, a plan lists everything that the phone lacks. Here "steadiest" means the highest estimated chance.
- **Histories.** An open file that can be traced keeps its history, and counts as having survived. Any other carries on from the open file that was at its path, or starts afresh if there was none, and has survived only if that had the same bytes.
- **Paths.** No newly published build repeats a path, or has a file where another of its files needs a folder. That check refuses no other build.
- **Lost pieces.** A build is accepted, or newly named final, only if each of its pieces has been uploaded, and its file was measured at the right size during that request. A file can still be lost afterward.
- **Final.** Once the final build is named, neither its name nor its pieces can change, and no FETCH or PART of any other piece is granted.
- **Reports.** Useful and wasted bytes add up exactly to the bytes confirmed, for one phone and for all. A confirmed byte is counted once, and only if its download began before release. The useful bytes are the preloaded ones that are still on record for a phone, of pieces that are still wanted. Starting a piece over wastes what was preloaded of it.
- **Enrolling.** A phone at a public address is enrolled only if the limit of 600 a minute lets it through.
- **Turns.** STATUS, PLAN, REPORT and MANIFEST read the saved tables only during their turn in line, and a request that gets no turn is refused.

### Where the proofs stop
The proofs are about the server's records. A phone's word is taken that it received and stored what it confirms. They also trust the store, and don't promise that every request gets an answer.

The proofs on the totals, what a plan offers, the final build's pieces and hopping zones start from an empty data folder. So they don't cover data that was damaged, or saved by an earlier version. As a further guard, the running server checks every change against the rules in src/state.stet, and doesn't save one that breaks them. Each report checks its totals again.

## What's only tested
- **Requests and replies.** The server reads requests, checks tokens, and turns the proved answers into replies that say nothing more. A STATUS has the right numbers, a MANIFEST the right lines, and a download the right bytes.
- **Counts.** A dropped piece can't be confirmed until it's sent again. HAVE and DROP affect no other piece, and a withdrawal is saved before the phone is told.
- **Withheld.** The check during a download sees the latest build, and so stops the download.
- **Allowance.** ENROLL and ALLOWANCE set the allowance that the phone asked for.
- **Zones.** The night in which a phone changes its zone ends at the right noon.
- **The estimate.** Chances follow the formula, and equal ones go in the order of paths. A folder counts the right files as having survived, and withheld files' histories follow the rule for open ones. An empty stub has the history of a new file once it stops being withheld.
- **Lost pieces.** The files are measured correctly, and `MISSING` lists the right digests.
- **Reports.** Finishing a piece after release keeps its preloaded bytes useful.
- **Enrolling.** Enrollments are counted correctly, and the right addresses share a count.
- **Turns.** The line has the right number of places, shares them fairly, and refuses a request after a minute's wait.
- **Older apps.** Phones that use no parts, or keep their zone, get the replies that they always did.
- **Saved data.** An earlier version's data is converted correctly, and what was acknowledged survives a crash or a bad disk.

`stet test --thorough --scripts` runs all of the tests below but the last.

- src/scenes/ runs the server on a simulated machine, with a file for each subject. It also compares a phone's replies with and without the withheld files, and the studio's with what's on a disk that's damaged at random.
- src/plans.tests compares random launches against a plain model, with and without parts and changes of zone. src/forecast.tests does so with the chances of files that share bytes, move and swap, and src/catalog.tests compares random builds with and without their empty stubs.
- The scripts in test/ run the built server through a whole launch, with one phone on 200 connections, and on restored backups.
- slow/largest.stet runs that launch at the largest sizes. Its first lines say how to run it.

## Where things are
All of these are in src/.

- **main, talk, protocol, studio** and **phone** start the server and answer requests, and **piece_files** keeps the pieces' bytes.
- **catalog** has what the studio has published, with **builds, withheld** and **forecast**. **first_version/** repairs the data that the first version saved.
- **fleet** has the phones, with **allowance, holdings** and **ledger**. Each of its jobs has a file in **fleet/**.
- **plans** says what a phone needs next, and **ranking** chooses the whole pieces or the parts that fill its night.
- **state** has the rules that every saved change has to follow. **privacy** proves that phones learn nothing about what's withheld, and **roaming** proves what changing zones can't do.

NOTES.md has the rules that must always hold, and the finer ones that this page leaves out.
