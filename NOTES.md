# Notes

## Open questions
SPEC.md is a brief, so these were decided without the owner.

- **What is a piece?** The bytes at one path of a build, known by their SHA-256. The studio cuts its own files into pieces. Phones hold pieces by content, so a file that's moved or repeated is downloaded once.
- **Can a mark be lifted before release?** No. It sticks to both the path and the bytes, so a later build that forgets the mark, or moves the file, gives nothing away.
- **What if a piece is marked after phones have preloaded it?** It's withdrawn from them, and those bytes count as wasted. The server can't make a phone forget it.
- **When is a night?** From noon to noon in the phone's own time zone. The phone chooses its allowance.
- **Should a piece that will probably change be preloaded?** Yes, if there's room once the steadier ones are in, since the spec says to fill the allowance.
- **Who may preload?** Anyone who can reach the server, since the spec has no players' accounts. So whatever isn't withheld is public.

## Rules that must always hold
1. A phone is declared ready only when it holds every piece of the final build.
2. Pieces marked as withheld are never preloaded, however stable they look.
3. Useful and wasted preload bytes add up exactly to the preload bytes confirmed.
4. Before release, a phone is never sent more in a night than its allowance.
5. A night's allowance goes to the steadiest pieces first.
6. Once the final build is named, it never changes.
7. What the server has acknowledged survives a crash, and a request that's repeated isn't counted twice in a report or a forecast.
