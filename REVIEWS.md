# Reviews

## 2027-01-09, at f608052
One bug was found, in the estimate. Nothing broke the spec's three rules, lost data or panicked.

### Bug: a file takes on another file's history when it has the same bytes for one build
A file that changes in every build is then preloaded ahead of a steadier one. An empty file is enough, and README.md tells studios to leave placeholders empty.

**Input.** On a new server, publish these builds, with every file open. Each cell is the file's bytes.

| Path | rc1 | rc2 | rc3 | rc4 | rc5 | rc6 |
|-|-|-|-|-|-|-|
| art/map | m1 | m1 | m2 | m2 | m3 | m3 |
| code/main | c1 | c2 | c3 | c4 | (empty) | c6 |
| misc/.keep | (empty) | (empty) | (empty) | (empty) | (empty) | (empty) |

Then the studio sends `FORECAST`, and a phone sends `ENROLL 2 0` and `PLAN`.

**Right answer.** SPEC.md estimates a piece's chance "from its own history and its folder's". code/main was never moved, and it changed in all five comparisons, so README.md's formula gives it 5.38, against 59.11 for art/map. By rule 5 in NOTES.md, the night's two bytes go to "m3". The program gives those answers when misc/.keep is left out.

**What it did.** FORECAST gave `61.54 open code/main` and `59.11 open art/map`. The plan had the empty piece and "c6", and left out "m3".

The same happens with "x" in place of the empty bytes. It also works against a file. A new empty stub in a steady folder, added while a volatile file elsewhere happened to be empty, got 30.17 once it had its real bytes. With a placeholder of its own, it got 55.38.

### For the owner to decide
NOTES.md or README.md names each of these, and each was seen to happen.

- **A small move east costs a night.** A phone that had spent its allowance sent a ZONE one hour east, just before its noon. It got no new allowance at that noon, while one that stayed did, and by the rule it waits 23 hours more. One minute east does the same. So if apps send ZONE at each sign-in, as the ticket wants, every phone in a country loses a night when summer time begins.
- **A download that breaks off is charged in full.** A phone with 1 GiB a night lost its connection at the start of a 1 GiB FETCH, and had nothing left that night. `PLAN parts` asks for as much in one request, so an app on a poor link has to split it by itself.
- **A mark that's made by mistake can't be lifted.** The file stays withheld until release, whatever later builds say.
- **Anyone can skew the studio's report.** A stranger enrolled, asked for a 1 GiB piece, hung up and sent HAVE. The report gained 1 GiB of useful bytes.

### What was tried
All of it was on the built server.

- 1,257 random launches of 400 steps, against a model written for this review, with parts, marks, changes of zone, kills and release. Every reply matched. The model took its chances from FORECAST, and the estimate was checked by hand.
- Changes of zone across a real noon, with a kill: east, west, the same zone, straight back, and hopping for a second allowance. Data from the first version and from the one before ZONE kept its totals, and its night ended at the right noon.
- Forty connections of one phone that changed zone, fetched and confirmed at once, two PUTs of one digest of which one was wrong, and a second server on the same data.
- Odd paths and numbers, pieces that look like requests or HTTP, and lines that were cut short. A piece's file was cut short, replaced and marked during a download. A data folder behind a link works. If data/pieces alone is a link to another place, the server says so and won't start.
- A piece of 1 GiB, whole and in parts, and nine builds of 50,000 files with 255-byte paths. No build took much over a second. Behind 300 or 400 phones that asked for the manifest and never read it, a STATUS took 15 to 21 seconds. Those replies took 5 GB with no memory limit, and the server stayed within `STET_MEMORY=1G` when that was set.
- The settled limits on moves, placeholders, `MISSING` and damage are as README.md says. A wrong clock, public addresses and a failing disk weren't tried.

### What's called proved
Four slips were made together in a scratch copy, and `stet prove` still passed. The program has none of them, and README.md now says that these things are only tested.

- ALLOWANCE never lowers the allowance.
- DROP ignores a download with a count of 0, so it can still be confirmed.
- Confirming bytes that were sent after release turns the piece's preloaded bytes to waste.
- `OK preloading` gives the whole allowance, whatever was spent.

## 2027-01-09, a second look, at 8536c11
No new bug was found in the program, but README.md's advice on backups isn't safe while the server is running. The bug above is still there.

### For the owner to decide
Each of these was seen to happen. NOTES.md or README.md names the last three, at least in part.

- **A copy of a running server's folder may be no good as a backup.** README.md says "Back up the whole data folder", and doesn't say to stop the server. A copy that was made after stopping it had everything. The server's log points to `stet deploy backup`, which wasn't tried, and which by Stet's manuals leaves out a program's own files, such as the pieces.
  - *It may not open.* With 24 phones downloading, and a kill and restart about every 20 seconds, 3 of 24 copies gave "the store's folder is damaged or incomplete", and exit code 4. Two of those came from a `cp -a` that succeeded and printed nothing. In a run with no restarts, all 90 copies opened.
  - *It may open, and lack pieces.* While the studio published a small build every tenth of a second, a folder with 1 GiB of pieces was copied six times by `tar`. Each copy started, and offered a phone a piece that then got `ERR down`. Six copies by `cp -a` had the piece.
- **A build can be released with a piece that the server has lost.** After one file was removed from data/pieces, the server started with no warning of it. A new BUILD with that piece got `OK`, and not `MISSING`, and RELEASE got `OK`. A phone's FETCH got `ERR down` and a closed connection, and its next plan began with the same piece. No phone can be ready until another PUT, and only the log tells the studio which piece to send.
- **A clock that's briefly far ahead ends preloading for the phones that were active.** It was set a year ahead, and then put right. A phone that had fetched meanwhile, and one that had changed its zone, got no new allowance at any of the next three noons, and by the rule they wait a year. The studio has no request that mends it.
- **A secret can be preloaded in two ways that README.md warns of.** A withheld story/end that became story/ending, with one byte added and no mark, was sent to a phone. So was a piece whose first mark came in a build that got `MISSING`. The owner has settled both.

### What was tried
The clock and the addresses were simulated, in tests that aren't committed. The rest was on the built server.

- **The estimate,** against a model of README.md's formula, over 2,000 random builds with edits, moves, cuts and kills, in which no two files shared bytes. Every chance was within 0.02 of the model's, and every plan was in the right order, ties included.
- **A wrong clock:** a year ahead, ten years behind, and 40 seconds back across noon. All went by the rules, except that in the last case STATUS gave 0 while a FETCH was granted from the new night's allowance.
- **Public addresses.** The limit on enrolling held for 6to4 and for IPv4 written as IPv6, which shares the plain address's count. 100.64.0.1 and fd00::1 count as private.
- **Failing writes,** by a limit on the size of files. PUT, BUILD, RELEASE, FETCH, HAVE and ZONE got `ERR down`, and nothing was charged. Reads went on, and the server recovered without a restart. Eleven kills under load lost no confirmation, in samples of up to 500 phones.
- **Upgrades** from five earlier versions, partway through 30 random launches each, beside a server that stayed on the old one. For four, all 48,000 replies matched. For the first version, forecasts, plans and the useful bytes differed, as expected now that withheld files are tracked and counted apart. Each old version refused the upgraded data.
- **Slow and crowded links:** a download and an upload that each took over five minutes, an idle connection, a phone that closes its sending side, and 160 phones asking for 32 MiB on a server with 256 file descriptors. The 95 that got a place got the right bytes, and the rest got `ERR busy`.
- **Large sizes.** Twelve phones each fetched and confirmed 50,000 pieces, in 37 seconds in all. When a build cut all but one, their plans took up to 8 seconds, and another phone's STATUS waited 5. Builds of 50,000 withheld files, each with a 255-byte path and its own folder, work with `STET_MEMORY=512M`. With 256M, such a BUILD's connection is reset with no reply.
- **Nearly every Unicode character in a path.** Beyond what NOTES.md lists, it refuses only marks of text direction, the line and paragraph separators, and 384 private-use characters.
