# Notes
No question about the spec is open.

## Rules that must always hold
1. A phone is declared ready only when it holds every piece of the final build. It holds a piece only once every one of its bytes has been sent to that phone and confirmed.
2. A file that the studio has marked as withheld is never preloaded, however stable it looks, and whatever it held when it was marked.
3. Before release, a phone's replies are what they'd be if the withheld files weren't in the builds.
4. Being empty never costs a file its later preloading.
5. Useful and wasted preload bytes add up exactly to the preload bytes confirmed.
6. Before release, a phone is never sent more in a night than its allowance.
7. A night's allowance goes to the steadiest pieces first.
8. Following `PLAN parts` never downloads or charges again a byte that the phone has confirmed and still has.
9. Changing its zone costs a phone none of its pieces or counts, and changes no report.
10. A file that can't be traced by its bytes never takes on another file's history, and sharing bytes never makes a change count as survival.
11. No newly accepted build has a file where another of its files needs a folder.
12. No build is accepted, or newly named final, while one of its pieces is lost, which is while its file is missing or the wrong size.
13. Once the final build is named, it never changes.
14. What the server has acknowledged survives a crash, and a request that's repeated isn't counted twice in a report or a forecast.

## Other rules
These are the rules that neither SPEC.md nor README.md gives.

### Builds
- A build's name is 1 to 64 visible ASCII characters. A path is relative, and has no backslash, control character, empty name, `.` or `..`. Paths are compared as exact bytes, so a build may have both `a` and `A`.
- Sending a build again under the same name changes nothing, even if it gets `MISSING`, but the same files under a new name count as a build that everything survived.
- A file may become a folder in a later build. A saved build that has a file and a folder of one name gets `ERR bad` if it's sent again.
- If the server can't find out whether a piece's file is there, a BUILD or a RELEASE that needs it gets `ERR down`.

### Marks and histories
- Once any withheld file has been empty, every file is withheld for as long as it's empty. When an unmarked one gets bytes that aren't withheld, it's open.
- A file that becomes withheld counts as cut from its folder, and starts a new history, even at the same path.
- If a file is traced to a new path and its old one gets new bytes in the same build, both carry on from its history, the first as having survived and the second as changed.
- A file or a folder that's absent from a build loses its history. A file's folder is the one that it's directly in.
- A piece at several paths has the best of their chances.

### Downloads
- Before release, a phone isn't told any path.
- A byte has been *sent* once a FETCH or a PART that has it is granted, since the server can't tell how much of a download arrived.
- A FETCH or a PART of a lost piece gets `ERR down` ahead of any refusal but `unavailable`, and isn't charged.
- A withdrawn piece, whole or begun, has a count of 0 before the phone is told. It stays in its plans until it's dropped, or a FETCH or a PART of it is granted. If a later build restores it, the phone has to download it from the start.
- A piece that's marked after a phone has preloaded it is withdrawn in that phone's next plan before release. If release comes first and the piece is in the final build, the phone keeps it, and it's useful.
- A phone that drops a piece of the final build is no longer ready.

### Allowances
- A download that's repeated before release is charged again.
- Plain PLAN leaves a piece that's larger than a phone's allowance for release.
- Unused allowance isn't carried over. Changing the allowance, or setting the server's clock back, doesn't reset what was spent tonight.
- A night ends at the first noon, in the phone's latest zone, that's at least 24 hours after it began and later than its last download. So changes of zone don't pile up delays, and changing straight back undoes one. If that noon has already passed when a ZONE comes, the phone has its next allowance at once.

### Reports
- Bytes are preloads if the last download that had them began before release, even if they're confirmed afterward. So one piece may have both kinds.
- Preloaded bytes are useful if the phone still has them and their piece is in the final build, even while it's unfinished. Otherwise they're wasted, so bytes that are dropped or started over, and preloaded again, are useful once and wasted once.
- Before release, a report treats the latest candidate as final, but counts a withheld piece as wasted, like one that was cut.

### Connections
- The addresses of one IPv6 /48 share a limit on enrollments.
- A connection is closed after five minutes without a request. When the server is full, a newcomer takes the place of a phone that has been silent for five seconds, or else gets `ERR busy`. The studio keeps its place once it has signed in.
- STATUS, both kinds of PLAN, REPORT and MANIFEST wait in line: one at a time for a phone, and eight at a time for the server, with addresses taking turns. One that waits a minute for either gets `ERR busy`.
