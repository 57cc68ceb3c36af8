# Notes

## Open questions
SPEC.md is a brief, so these were decided without the owner.

- **What is a piece?** The bytes at one path of a build, known by their SHA-256. The studio cuts its own files into pieces. Phones hold pieces by content, so a file that's moved or repeated is downloaded once.
- **What if a piece is marked after phones have preloaded it?** It's withdrawn in their next plan before release, and those bytes count as wasted. If release comes first and the piece is in the final build, they keep it, and it's useful. The server can't make a phone forget it.
- **When is a night?** From noon to noon in the phone's own time zone. The phone chooses its allowance.
- **Should a piece that will probably change be preloaded?** Yes, if there's room once the steadier ones are in, since the spec says to fill the allowance.
- **Who may preload?** Anyone who can reach the server, since the spec has no players' accounts. So whatever isn't withheld is public.
- **When may old data go?** Nothing is removed, since any candidate may be released and any phone may come back. One data folder serves one launch.

## Rules that must always hold
1. A phone is declared ready only when it holds every piece of the final build.
2. Pieces marked as withheld are never preloaded, however stable they look.
3. Useful and wasted preload bytes add up exactly to the preload bytes confirmed.
4. Before release, a phone is never sent more in a night than its allowance.
5. A night's allowance goes to the steadiest pieces first.
6. Once the final build is named, it never changes.
7. What the server has acknowledged survives a crash, and a request that's repeated isn't counted twice in a report or a forecast.
8. Before release, a phone's replies are what they'd be if the withheld files weren't in the builds.
9. A file that the studio has marked withheld is never preloaded, whatever it held when it was marked.
10. Being empty never costs a file its later preloading.
11. No newly accepted build has a file where another of its files needs a folder.
12. A piece is held only once every one of its bytes has been sent to that phone and confirmed.
13. Following `PLAN parts` never downloads or charges again a byte that the phone has confirmed and still has.
14. A phone that never sends PART, `PLAN parts` or a HAVE with a count gets the replies that it would if they didn't exist.
15. Changing its zone costs a phone none of its pieces or counts, and changes no report.
16. A phone that never sends ZONE, or sends only the zone that it has, gets the replies to its other requests that it would if ZONE didn't exist.
17. No build is accepted, or newly named final, while one of its pieces is lost, which is while its file is missing or the wrong size.
18. A file that hasn't moved never takes on another file's history, and sharing bytes never makes a change count as survival.

## Other rules
- A mark sticks to the path and the bytes, and passes to every path at which a build has withheld bytes that aren't empty. So a file stays withheld when later builds forget the mark, move it, copy it or edit it. The exceptions are under "Settled by the owner".
- Empty bytes pass no mark to a path. Once any withheld file has been empty, every file is withheld for as long as it's empty. When an unmarked one gets bytes that aren't withheld, it's open, with the history of a new file.
- Every FETCH or PART before release is charged to the allowance in full when it begins, even one that breaks off or is repeated. A piece whose file is missing or the wrong size gets `ERR down`, ahead of any refusal but `unavailable`. It isn't charged, and the studio mends it with another PUT.
- If the server can't find out whether a piece's file is there, a BUILD or a RELEASE that needs it gets `ERR down`.
- Plain PLAN leaves a piece that's larger than a phone's allowance for release. After release there's no allowance.
- Unused allowance isn't carried over. Changing the allowance, or setting the server's clock back, doesn't reset what was spent tonight.
- A night ends at the first noon, in the phone's latest zone, that's at least 24 hours after it began and later than its last download. So changes of zone don't pile up delays, and changing straight back undoes one. If that noon has already passed when a ZONE comes, the phone has its next allowance at once.
- Each ENROLL makes a new phone.
- The addresses of one IPv6 /48 share a limit on enrollments. A private address has none, since it's probably a proxy.
- A connection is closed after five minutes without a request. When the server is full, a newcomer takes the place of a phone that has been silent for five seconds, or else gets `ERR busy`. The studio keeps its place once it has signed in.
- STATUS, both kinds of PLAN, REPORT and MANIFEST wait in line: one at a time for a phone, and eight at a time for the server, with addresses taking turns. One that waits a minute for either gets `ERR busy`.
- Bytes are preloads if the last download that had them began before release, even if they're confirmed afterward. So one piece may have both kinds. They enter the reports when they're confirmed, once.
- Preloaded bytes are useful if the phone still has them and their piece is in the final build, even while it's unfinished. Otherwise they're wasted, so bytes that are dropped or started over, and preloaded again, are useful once and wasted once.
- Before release, a report treats the latest candidate as final, but counts a withheld piece as wasted, like one that was cut.
- A withdrawn piece, whole or begun, has a count of 0 before the phone is told. It stays in its plans until it's dropped, or a FETCH or a PART of it is granted. If a later build restores it, the phone has to download it from the start.
- A phone that drops a piece of the final build is no longer ready.
- Before release, a phone isn't told any path, and can't tell a withheld piece from one that doesn't exist. A piece that isn't in the final build is never sent after release.
- A piece at several paths has the best of their chances, and equal chances go in the order of paths.
- If a file moves and its old path gets new bytes in the same build, both carry on from its history, the first as having survived and the second as changed. A file or a folder that's absent from a build loses its history. A file's folder is the one that it's directly in. A file that becomes withheld counts as cut from its folder, and starts a new history, even at the same path.
- Sending a build again under the same name changes nothing, even if it gets `MISSING`, but the same files under a new name count as a build that everything survived.
- A build's name is 1 to 64 visible ASCII characters. A path is relative, and has no backslash, control character, empty name, `.` or `..`. Paths are compared as exact bytes, so a build may have both `a` and `A`.
- A build in which one path, followed by `/`, begins another gets `ERR bad`, ahead of `MISSING`. A file may become a folder in a later build. Such a build that's already saved can still be released, but sending it again gets `ERR bad`.

### Settled by the owner
A byte has been sent once a FETCH or a PART that has it is granted. The server can't tell how much of a download arrived, so it takes the phone's word for any count up to that download's end, even if it broke off.

These limits stay as they are. README.md says what the studio or its app can do about each.

- A withheld file that's moved and edited in one build has to be marked again. So does one that's moved while it's empty.
- A moved file that's empty or has a twin loses its history, and a placeholder that's handed from one file to another looks like a move.
- A placeholder that isn't empty, and that a withheld file shares, withholds every path that has it until release.
- Marks in a build that gets `MISSING` count only once it's accepted.
- A mark that's made by mistake can't be lifted before release.
- The night in which a phone changes its zone runs on, with what's left of its allowance, to the first noon in the new zone that doesn't cut it short. So a move east, even by a minute, can cost a phone one allowance.
- A download that breaks off is charged in full.
- Anyone can enroll, and skew the studio's report by confirming bytes that they never received.
- A server clock that was wrongly ahead delays the next allowance of phones that enrolled, fetched or changed their zone then.
- Behind a proxy, the proxy has to limit enrollments and connections.
- Damage that keeps a piece's size is only found by phones, and another PUT mends it.
- At 50,000 pieces, the server makes about ten plans a second after release.
