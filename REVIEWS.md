# Reviews

## 2027-01-08, at 19214be

Two bugs were found, both at a survey's limits. The first made the gate fail on some runs.

### Since the review
- Bug 1 is fixed, and README.md has today's times.
- The owner has settled gap 1: `LIMIT` stays as it is.
- Bug 2 and gap 5 are fixed. For gap 6, the server now refuses to start.
- Gaps 2 to 4 and 7 are still open, for the owner to decide.

### What was tried
All of it was against the built server.
- 1,815 random surveys of 120 steps, with kills, against a separately written model of every request.
  Every reply and saved photo agreed.
- A flight of 3,000 photos, sent on four connections through twelve restarts, with `LOST`, `RETRY`
  and `LIMIT` meanwhile. Every confirmed photo was whole, and `LIMIT` took 0.01 s.
- Two files of 256 MiB, 20,000 photos with 200 corners, a million cells, and the farthest coordinates.
- Odd numbers, names and outlines, requests cut short, another crew, a second server on the same
  folder, a blocked photo folder, links, the store's files cut short, and an older build's data.

### Bugs
1. **`NEXT` with a margin can take over 3 s at the limits, so the gate fails on some runs.**
   - Input: test/largest.stet's survey `thin`, as far as `LISTED thin 17007`. Its million cells each
     have seven verified viewpoints of eight, and 17,000 more photos are from the last of those. Send
     `NEXT thin 8`.
   - Right answer: `DONE refly` in under 3 s, which the ticket for `RISK` asks for (cfa4717), and
     README.md repeats. So the script's limit is the owner's, and shouldn't be raised.
   - What it did: the right reply, after 2.6 to 4.9 s, all of it processor time. Of 20 requests to an
     otherwise idle server, 17 took over 3 s. Plain `NEXT` took 3.0 to 4.4 s there.
   - The script gives the request three tries. It failed in two runs of four, once when run alone. An
     earlier session measured 1.9 s, so it depends on the machine.
2. **A valid `LIMIT` on the largest survey always gets `ERR down`.**
   - Input: test/haze.stet's survey, with three changes. The crew's name has 100 letters, each
     photo's size is 200000000, and `south` is `(1 + number / 20 % 9) * 10_000`. All 20,000 `PHOTO`s
     get `OK blurry`. Send `LISTED`, and then `LIMIT` with 40.
   - Right answer: `OK 20000`. The ticket accepts any lower limit, no photo is ambiguous, and the
     survey is within README.md's limits.
   - What it did: `ERR down` after 3 s, and again on each try, even after a restart. The log says "a
     change can write at most 67108864 bytes". Nothing is lost, but the limit stays at 50. The photos
     have one score, so it can't be lowered in steps.
   - With a crew's name of 90 letters it gets `OK 20000`, so a real flight is unlikely to meet this.

### Gaps for the owner to decide
Each was seen, and the likeliest to hurt come first. The surveys have `views` 2, a limit of 50 and a
radius of 200, and cameras are given by x.
1. **One blurry photo can block `LIMIT` for good** (then an open question). Sharp photos at 0
   and 400 leave a hole, which two far-off photos with scores of 45 would close. A blurry one at 200
   scores 48, and shows none of the hole. `LIMIT s 40` gets `ERR ambiguous`, even after `LOST` for
   that photo, and the reply doesn't say which photo it is. The crew has to fly again or start a new
   survey, which is what the ticket set out to avoid.
2. **A refused photo can cost a flight.** Three photos of the whole area, listed at 200, 0 and 400,
   give `refly` for all of it, since the last is ambiguous. The last two alone would be enough. Lost
   photos do the same: with those at 0 and 150 both lost, a new one at 300 is refused.
3. **A verified photo is never looked at again.** With one saved photo deleted and the other cut
   short, `REPORT` still says `sufficient` and names both. `LOST` and `RETRY` get `ERR conflict`, so
   the crew can't send them again in that survey.
4. **An older survey can be `sufficient` on two duplicates.** With test/old-data, send `LOST s a`, and
   upload b and c, which were taken 1 cm apart. The report is `OK sufficient 1 0 0 2`, with no sign
   that this survey is exempt from rule 8.
5. **A wrong size in the list loses that photo for the survey.** A file of 3 bytes that's listed as 2
   ends as `corrupt`. Listing it rightly gets `ERR conflict`, even under another name.
6. **If `data/photos` is a link out of the data folder,** as to a larger disk, the server starts and
   takes lists, but a file's last piece gets `ERR down`. Only the log says why, and README.md doesn't
   warn of it. A link for the whole data folder works.
7. **A journal that's cut short after a kill is taken for a torn write.** With `data/state.1` cut in
   half, the server started with 998 of 2,000 confirmed files, and said only that it had removed 182
   bytes. That's the store's way, and could matter for a data folder that was copied in part. A table
   file that's cut short stops the server from starting.

## 2027-01-08, a second review, at d6721fd

One bug was found: `NEXT` can be held up for minutes. No reply was wrong, and nothing confirmed was
lost. The numbers go on from the first review's. What README.md calls proved wasn't checked again.

### Since the review
- Bug 3 and gap 9 are fixed.
- Gaps 8 and 10 are still open, for the owner to decide.

### What was tried
All of it was against the built server, where the first review hadn't looked.
- The new planner and tally: 9,050 rounds of `REPORT`, `RISK` and `NEXT` on 1,187 random surveys, with
  rows and photos that end around multiples of 64 cells. A separately written model agreed with all.
- Ten surveys of up to 20,000 photos beside the build at 19214be, some with photos one cell wide or
  all blurry. The replies were the same, and no median was over 3 ms slower.
- Four crews at once, each with a survey like slow/slowest.stet's. `RISK` took up to 2.1 s, just after
  a restart, and `NEXT` up to 1.3 s. With memory limited to 512 MB, all four got their `RISK` in 2.4 s.
  With 256 MB two connections were reset, and the server went on.
- 8 GB of photos on one connection. All were whole, in under 60 MB of memory, and the store didn't
  keep growing.
- Writes that fail and then work again, kills while two connections finish one file, and `LOST`,
  `RETRY` and `NEXT` while a file is being saved.
- Every outline of 3 to 5 corners on a 3 by 3 lattice, files that look like requests or end at a
  piece's edge, names such as `con` and `a..`, and odd paths for `--data`.
- A full list sent with CRLF and a half-close before any reply is read, 500 silent strangers, eight
  links that stop reading, and a refused `LIMIT` repeated during another crew's upload.

### Bugs
3. **`NEXT` on a large survey gets no reply for as long as the crew goes on reporting lost files.**
   - Input: the survey `thin`, as far as `LISTED thin 18607`, in case 2 of the ticket at b41b328. On a
     second connection, send `LOST thin 0` to `LOST thin 1199`, each 0.1 s after the last reply, as a
     crew with a dead card might over a slow link. As that starts, send `NEXT thin 8` on the first.
   - Right answer: `SEND 17000 0 2` in under 3 s, by rule 15, which makes no exception for this. A
     crew may run two requests at once. The lost photos add nothing, so the answer is the same before
     and after each `LOST`. Alone, the request takes 0.3 s.
   - What it did: the right reply after **123 s**, once the last `LOST` was done, with a core busy all
     that time. No photo could be sent meanwhile. With 100 `LOST`s it took 10.5 s, and just as long
     when they all named one file. Plain `NEXT` took 10.7 s with 200 of them, 0.05 s apart.
   - It needs a large survey and quick `LOST`s. With 0.5 s between them it took 0.5 s, and among 3,000
     photos 0.02 s. `RISK` isn't held up. The build at 19214be does it too.

### Gaps for the owner to decide
Each was seen, and the likeliest to hurt come first.

8. **Ground that's all been photographed enough can be flown again,** since a photo counts only for
   whole cells. NOTES.md has that rule, but README.md doesn't warn against large cells, and a survey's
   can't be made smaller. With cells of 1,000 and `views` 2, on an area that's 1,000 tall:
   - The area runs from x = 0 to 4,050, and two viewpoints show all of it and 500 more on each side.
     The report is `refly`, with `strip 4000,0 5000,1000`. All that they miss is outside the area.
   - The area runs to 3,000. Two viewpoints show 0 to 1,900, and two more 1,100 to 3,000. The report
     is `refly`, with `strip 1000,0 2000,1000`, though most of that was seen four times.
9. **A token with a space in it can never sign in.** With `TOKENS='ann:correct horse battery staple'`
   the server starts with no warning about it, and `AUTH` with that token gets `ERR auth`.
10. **A kill during a save can leave part of a photo among the verified ones,** as a hidden file named
    `.FILE.….saving~`. One of 64 MB was still there after `LOST`, `NEXT` and another restart. Another
    stayed after its photo was verified, when two connections had been finishing it. It only takes room.
