# Notes

## Rules that must always hold
These are in a crew's words. README.md explains their terms.

1. A photo counts toward coverage only once all of it has arrived and it matches its checksum. One
   that scores at or below the sharpness limit in force is never asked for or counted.
2. A duplicate photo never counts as a second viewpoint. That goes for any two of our photos taken
   within the radius of each other, whatever we list, lose or offer again, and in whatever order.
3. We're told to fly over a cell again only when all our remaining usable photos couldn't cover it
   enough. A bad connection or a fault in the server never costs us a photo.
4. We're never told that the set is sufficient while a cell is short of viewpoints.
5. The photo that we're asked for is the one that adds the most missing coverage, and never one that
   adds nothing. The one exception to "the most" is `NEXT` with a margin, which asks for the photo
   that helps the most cells at risk.
6. What the server has confirmed survives a dropped connection, a crash or a power failure.
7. No other crew can see or change our surveys.
8. Two of our listed sharp photos taken farther apart than the radius always count as two
   viewpoints.
9. Once we're told `leave` or `fly`, no new hole opens unless more files fail than our margin,
   whichever they are.
10. We're told `wait` only if that many failures, or fewer, really could open one.
11. If we follow `NEXT` with the same margin, and nothing fails or is listed or offered again, `wait`
    ends within the files and bytes that `RISK` gave.
12. Lowering the limit never opens a hole, or costs us a verified photo or a confirmed piece.
13. Correcting a size never costs us a verified photo, and changes no viewpoint.
14. At a survey's limits, `RISK` and either form of `NEXT` answer in under 3 seconds. `NEXT` does so
    even while we go on changing the survey, and never asks for a file that we'd already reported
    lost and haven't offered again. The one exception is that a `NEXT` may wait longer for a `LIMIT`
    that's making thousands of photos sharp.

What rules 2 and 8 say about the radius leaves out a pair of photos that were both saved as sharp
before `ERR ambiguous` existed. For rules 9 to 11, lowering the limit counts as listing more photos.

## Other rules that a crew would notice
- Cells start at the southwest corner of the smallest rectangle around the area.
- A copy is asked for only if the copies before it, by name, are corrupt or lost.
- Between photos that add as much, the smaller file is asked for, and then the first by name.
- Photos of a hole are still asked for, since they'll count toward it after the next flight.
- Advice is about the cells that aren't holes when it's given. A hole that later photos, a `RETRY`
  or a `LIMIT` turn into a waiting cell may be at risk, so ask `RISK` again after any of those.
- Surveys and photos are never deleted. A finished upload's pieces stay until its survey's next
  `NEXT`.
- `photos` may be a link to anywhere in the data folder. A link below `photos` takes new photos only
  if it stays in the folder that it's in. Otherwise a file's last piece gets `ERR down`.
- Many `NEXT`s at once for one survey, that each end in `DONE`, add up in time, for them and for the
  changes behind them.
