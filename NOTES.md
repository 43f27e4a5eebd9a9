# Notes

## Open questions
- **May `NEXT` wait for one very large `LIMIT`?** The store makes one change at a time, and `NEXT`
  needs one to start an upload. Making 20,000 duplicates with 200 corners sharp takes up to 4 s, and
  a `NEXT` that arrived just after it began took 5 s, against rules 15 and 17. Shortening that would
  take a new layout for saved photos, with their viewpoints kept apart from their outlines.

## Rules that must always hold
1. A photo counts toward coverage only once all of it has arrived, it matches its checksum, and it's
   above the sharpness limit.
2. A duplicate photo never counts as a second viewpoint.
3. We're told to fly over a cell again only when all our remaining usable photos couldn't cover it
   enough. A bad connection or a fault in the server never costs us a photo.
4. We're never told that the set is sufficient while a cell is short of viewpoints.
5. The photo that we're asked for is the one that adds the most missing coverage, and never one that
   adds nothing. The one exception to "the most" is `NEXT` with a margin, which asks for the photo
   that helps the most cells at risk.
6. What the server has confirmed survives a dropped connection, a crash or a power failure.
7. No other crew can see or change our surveys.
8. Two of our photos taken within the radius of each other never count as two viewpoints, whatever
   we list, lose or offer again, and in whatever order.
9. Two of our listed sharp photos taken farther apart than the radius always count as two
   viewpoints.
10. Once we're told `leave` or `fly`, no new hole opens unless more files fail than our margin,
    whichever they are.
11. We're told `wait` only if that many failures, or fewer, really could open one.
12. If we follow `NEXT` with the same margin, and nothing fails or is listed or offered again, `wait`
    ends within the files and bytes that `RISK` gave.
13. Lowering the limit never opens a hole, or costs us a verified photo or a confirmed piece.
14. A photo that scores at or below the limit in force is never asked for or counted.
15. At a survey's limits, `RISK` and either form of `NEXT` answer in under 3 seconds.
16. Correcting a size never costs us a verified photo, and changes no viewpoint.
17. `NEXT` answers in under 3 seconds while we go on changing the survey, and never asks for a file
    that we'd already reported lost and haven't offered again.

Rules 8 and 9 leave out a pair of photos that were both saved as sharp before `ERR ambiguous`
existed. For rules 10 to 12, lowering the limit counts as listing more photos.

## Other rules that a crew would notice
- A survey needs every cell that holds any of its area, and a photo counts only for cells that are
  wholly inside its outline. Cells start at the southwest corner of the area's bounding box.
- A file with the same checksum as an earlier one has to have the same details, or it's refused,
  unless it corrects the size. It's asked for only if the copies before it, by name, are corrupt or
  lost.
- Between photos that add as much, the smaller file is asked for, and then the first by name.
- Photos of a hole are still asked for, since they'll count toward it after the next flight.
- Advice is about the cells that aren't holes when it's given. A hole that later photos, a `RETRY`
  or a `LIMIT` turn into a waiting cell may be at risk, so ask `RISK` again after any of those.
- A survey uploads one file at a time, and finishes it even if more photos are listed meanwhile.
- A name has up to 100 letters, digits, dots, underscores and hyphens, and doesn't start with a dot.
  A crew's or a survey's is in lower case, and two files' can't differ only in case.
- Of a photo's details only its size can be corrected, and of a survey's requirements only its
  sharpness limit can be lowered. For anything else, start a new survey.
- Surveys and photos are never deleted. A finished upload's pieces stay until its survey's next
  `NEXT`.
- `photos` may be a link to anywhere in the data folder. A link below `photos` takes new photos only
  if it stays in the folder that it's in. Otherwise a file's last piece gets `ERR down`.
- A survey's `NEXT`s run one after another, so many at once that each end in `DONE` add up, for
  them and for the changes behind them.
- Two of a crew's requests run at a time, however many connections it has. The rest wait their turn.
- A crew may have eight replies of over 64 KiB on their way at once. A ninth gets `ERR down`.
- A connection that's silent for five minutes is closed.
