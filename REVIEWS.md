# Reviews

## 2027-01-09, at f608052
One bug was found, in the estimate. Nothing broke the spec's three rules, lost data or panicked.

### Bug: a file takes on another file's history when it has the same bytes for one build
A file that changes in every build is then preloaded ahead of a steadier one. An empty file is enough, and README.md tells studios to leave placeholders empty.

**Input.** On a new server, publish these builds, with every file open. Each cell is the file's bytes.

| Path | rc1 | rc2 | rc3 | rc4 | rc5 | rc6 |
|-|-|-|-|-|-|-|
| art/map | m1 | m1 | m2 | m2 | m3 | m3 |
| code/main | c1 | c2 | c3 | c4 | (empty) | c6 |
| misc/.keep | (empty) | (empty) | (empty) | (empty) | (empty) | (empty) |

Then the studio sends `FORECAST`, and a phone sends `ENROLL 2 0` and `PLAN`.

**Right answer.** SPEC.md estimates a piece's chance "from its own history and its folder's". code/main was never moved, and it changed in all five comparisons, so README.md's formula gives it 5.38, against 59.11 for art/map. By rule 5 in NOTES.md, the night's two bytes go to "m3". The program gives those answers when misc/.keep is left out.

**What it did.** FORECAST gave `61.54 open code/main` and `59.11 open art/map`. The plan had the empty piece and "c6", and left out "m3".

The same happens with "x" in place of the empty bytes. It also works against a file. A new empty stub in a steady folder, added while a volatile file elsewhere happened to be empty, got 30.17 once it had its real bytes. With a placeholder of its own, it got 55.38.

### For the owner to decide
NOTES.md or README.md names each of these, and each was seen to happen.

- **A small move east costs a night.** A phone that had spent its allowance sent a ZONE one hour east, just before its noon. It got no new allowance at that noon, while one that stayed did, and by the rule it waits 23 hours more. One minute east does the same. So if apps send ZONE at each sign-in, as the ticket wants, every phone in a country loses a night when summer time begins.
- **A download that breaks off is charged in full.** A phone with 1 GiB a night lost its connection at the start of a 1 GiB FETCH, and had nothing left that night. `PLAN parts` asks for as much in one request, so an app on a poor link has to split it by itself.
- **A mark that's made by mistake can't be lifted.** The file stays withheld until release, whatever later builds say.
- **Anyone can skew the studio's report.** A stranger enrolled, asked for a 1 GiB piece, hung up and sent HAVE. The report gained 1 GiB of useful bytes.

### What was tried
All of it was on the built server.

- 1,257 random launches of 400 steps, against a model written for this review, with parts, marks, changes of zone, kills and release. Every reply matched. The model took its chances from FORECAST, and the estimate was checked by hand.
- Changes of zone across a real noon, with a kill: east, west, the same zone, straight back, and hopping for a second allowance. Data from the first version and from the one before ZONE kept its totals, and its night ended at the right noon.
- Forty connections of one phone that changed zone, fetched and confirmed at once, two PUTs of one digest of which one was wrong, and a second server on the same data.
- Odd paths and numbers, pieces that look like requests or HTTP, and lines that were cut short. A piece's file was cut short, replaced and marked during a download. A data folder behind a link works. If data/pieces alone is a link to another place, the server says so and won't start.
- A piece of 1 GiB, whole and in parts, and nine builds of 50,000 files with 255-byte paths. No build took much over a second. Behind 300 or 400 phones that asked for the manifest and never read it, a STATUS took 15 to 21 seconds. Those replies took 5 GB with no memory limit, and the server stayed within `STET_MEMORY=1G` when that was set.
- The settled limits on moves, placeholders, `MISSING` and damage are as README.md says. A wrong clock, public addresses and a failing disk weren't tried.

### What's called proved
Four slips were made together in a scratch copy, and `stet prove` still passed. The program has none of them, and README.md now says that these things are only tested.

- ALLOWANCE never lowers the allowance.
- DROP ignores a download with a count of 0, so it can still be confirmed.
- Confirming bytes that were sent after release turns the piece's preloaded bytes to waste.
- `OK preloading` gives the whole allowance, whatever was spent.
