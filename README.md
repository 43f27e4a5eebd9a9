# Survey Coverage First

This server tells an aerial mapping crew whether it has missed any ground, before it leaves the
airfield.

A crew lands with thousands of overlapping photos and a slow connection. It first sends a short
description of each photo, and the server reports at once any ground that they can't cover. The
server then asks for the most useful photos first, checks each one as it arrives, and plans around
any that turn out to be corrupt. In the end it names a set of photos that's enough, or the ground
that has to be flown again. Crews talk to it over TCP, in lines of text.

## Terms

- A **survey** is one job. It has an area to photograph, which is given as an **outline**, or a list
  of the corners of a polygon. The server divides the area into square **cells**, and needs every
  cell that holds any of it.
- The crew **lists** each of its files by sending its name, its size, its SHA-256 **checksum**, and
  the outline of the ground that it shows. Files with the same checksum are **copies** of one
  **photo**. A photo shows a cell only if the whole cell is inside its outline.
- The crew also gives each photo a sharpness **score**. A photo is **sharp** if it scores above the
  survey's **limit**, and is **blurry** otherwise. Only sharp photos count.
- A photo's **camera** is the point that it was taken above. Photos whose cameras are within the
  survey's **radius** of each other are **duplicates**, and count as one **viewpoint**. Each cell
  has to be seen from several viewpoints.
- A file is sent in **pieces**. Its status is `listed` until all of it has arrived. It's then
  `verified` if it matches its checksum, and `corrupt` if it doesn't. It's `lost` if the crew says
  that it can't read it. A sharp photo is **usable** while a file of it is `listed` or `verified`.
- A cell is **covered** once verified photos show it from enough viewpoints. It's a **hole** if all
  the usable photos couldn't do that, and otherwise it's **waiting**. A **strip** is a rectangle of
  holes, and the verified photos are a **sufficient set** once every cell is covered.
- The **missing coverage** that a photo adds is the number of cells that aren't covered, and that it
  would give a viewpoint that no verified photo gives them.

## Running the server

    stet build
    TOKENS=ann:use-a-random-token-here tmp/main --listen 127.0.0.1:7000 --data data

A token is a crew's password. `TOKENS` holds `crew:token` pairs, separated by commas. A token may
have spaces inside it, and the longest that can sign in is 8,187 bytes. The connection isn't
encrypted, so use a VPN or a tunnel. There's no quota of disk or connections, so give tokens only to
crews that you trust to share the server.

### Looking after the data folder

The folder that `--data` names holds all that the server keeps. Verified photos are saved in it as
`photos/CREW/SURVEY/FILE`. The files beside `photos` hold the surveys and their lists, and include a
journal of the latest changes.
- **A saved photo is never read again.** If one is deleted or damaged on the disk, it still counts,
  a report still names it, and the crew can't send it again in that survey.
- **Copy a data folder whole.** If its journal is cut short, the server can start without files that
  it had confirmed.
- **No link under the data folder may lead out of it.** To use another disk, move or link the whole
  data folder. If `photos`, or a crew's or a survey's folder in it, is such a link, the server exits
  with code 2 before it listens.
- **A kill during a save can leave a hidden file among the photos,** whose name ends in `.saving~`.
  It isn't a photo, and only takes room.

## A first survey

With the server running, this bash script plays a crew in a second terminal. Each comment is the
reply that's printed. Lengths are in centimeters, and each photo's file holds just three letters.

    exec 3<>/dev/tcp/127.0.0.1/7000
    next_line() { read -r line <&3; echo "$line"; }
    ask() { printf '%s\n%s' "$1" "$2" >&3; next_line; }
    sum() { printf %s "$1" | sha256sum | cut -c1-64; }

    ask "AUTH use-a-random-token-here"                                             # OK

The field is 40 m by 10 m, and its cells are 10 m square. Each needs two viewpoints, the limit is
50, and the radius is 2 m. The crew lists two photos, and only one of them shows the east end. So
before any photo is sent, the report has no covered cells, three that are waiting, and one hole.

    ask "SURVEY field 1000 2 50 200 0,0 4000,0 4000,1000 0,1000"                   # OK 4
    ask "PHOTO field a.jpg 3 $(sum aaa) 90 2000,500 0,0 4000,0 4000,1000 0,1000"   # OK sharp
    ask "PHOTO field b.jpg 3 $(sum bbb) 90 1500,500 0,0 3000,0 3000,1000 0,1000"   # OK sharp
    ask "LISTED field 2"                                                           # OK
    ask "REPORT field"                                                             # OK refly 0 3 1 1
    next_line                                                                      # strip 3000,0 4000,1000

The crew flies that strip again, and lists the new photo.

    ask "PHOTO field c.jpg 3 $(sum ccc) 90 3500,500 3000,0 4000,0 4000,1000 3000,1000"  # OK sharp
    ask "LISTED field 3"                                                           # OK
    ask "REPORT field"                                                             # OK uploading 0 4 0 0

It then sends whatever the server asks for, until it has a sufficient set.

    ask "NEXT field"                                                               # SEND a.jpg 0 3
    ask "PIECE field a.jpg 0 3 $(sum aaa)" aaa                                     # OK verified
    ask "NEXT field"                                                               # SEND b.jpg 0 3
    ask "PIECE field b.jpg 0 3 $(sum bbb)" bbb                                     # OK verified
    ask "NEXT field"                                                               # SEND c.jpg 0 3
    ask "PIECE field c.jpg 0 3 $(sum ccc)" ccc                                     # OK verified
    ask "NEXT field"                                                               # DONE sufficient
    ask "REPORT field"                                                             # OK sufficient 4 0 0 3
    next_line                                                                      # photo a.jpg
    next_line                                                                      # photo b.jpg
    next_line                                                                      # photo c.jpg

**In a real survey, make the cells small beside a photo.** Only whole cells count, so ground that
was photographed enough can be marked for another flight. Say that an area is 30 m long, two
viewpoints show its first 19 m, and two more show its last 19 m. With cells of 10 m, no photo shows
all of the middle one, so it's a hole. With cells of 1 m, there's no hole.

## The protocol

A request is a line of words, and gets one reply, in order. Its first word is in upper case. Lengths
are whole centimeters on a flat map, such as a UTM zone, and a point is written as `x,y`. An outline
is 3 to 200 points around a polygon, in either direction, without repeating the first. A checksum is
written in hex, in either case. A **margin** is how many more files the crew allows to fail, by
turning out corrupt or lost.

| Request | Reply | What it does |
|-|-|-|
| `AUTH token` | `OK` | It signs the crew in, and has to be the first line. The token is the rest of the line, without the white space around it, and has to match exactly. |
| `SURVEY survey cell views limit radius outline` | `OK cells` | It sets up a survey, whose cells have sides of length `cell`, and each need `views` viewpoints. The reply counts the cells. |
| `PHOTO survey file size checksum score camera outline` | `OK sharp`, `OK blurry` | It lists a file. |
| `LISTED survey count` | `OK` | It says that the list is complete, with `count` files in all. |
| `LIMIT survey limit` | `OK n` | It lowers the limit, so that n more photos are sharp. |
| `NEXT survey` | `SEND file offset length`, `DONE sufficient`, `DONE refly` | It asks which piece to send. The server chooses the photo that adds the most missing coverage. |
| `NEXT survey margin` | The same | It does the same, but the photos that decide whether the crew can leave come first. |
| `PIECE survey file offset length checksum`, then the bytes | `OK more`, `OK verified`, `OK corrupt` | It sends a piece, with that piece's own checksum. |
| `LOST survey file` | `OK` | It says that the crew can't read a file. |
| `RETRY survey file` | `OK` | It offers a lost or corrupt file again. |
| `REPORT survey` | `OK verdict covered waiting holes n`, then n lines | It counts the cells, and gives a verdict on the survey. |
| `RISK survey margin` | `OK advice cells files bytes n`, then n lines | It says whether the crew can leave. |
| `FILES survey` | `OK n`, then n lines of `file status` | It gives the status of every file. |

### Listing

`SURVEY`, `PHOTO` and `LIMIT` are safe to repeat. A repeat has to give the same details, with an
outline's corners in the same order, and a copy has to have the details of the photo that it's a
copy of. Only a photo's size can be corrected, and only a survey's limit can be changed. For
anything else, start a new survey.

To correct a size, send the `PHOTO` again with the right one and the same other details. Every file
of that photo has to be `corrupt` or `lost`, or it gets `ERR conflict`. The size then holds for all
of its copies, which keep their statuses until `RETRY`. Under a new name, it's also a new copy,
which starts as `listed` and needs `LISTED` again.

### Uploading

A survey uploads one file at a time, and finishes it even if more photos are listed meanwhile. Every
piece but a file's last is 65,536 bytes, so after a `SEND` a crew can stream the rest of that file
without waiting for replies. After a refused piece or a lost connection, `NEXT` says where to go on
from. The server doesn't decode pictures, so a crew must score the same bytes that it hashes.

A survey answers one `NEXT` at a time, and its `PHOTO`, `LIMIT`, `LOST` and `RETRY` requests wait
for one that came before them. So however long those go on, they can't keep `NEXT` from answering.

### Reports

A crew can ask for a report at any time once its list is complete. The verdict is one of these.
- `sufficient` means that every cell is covered. The lines are the set, as `photo file`.
- `uploading` means that there's no hole so far, but the waiting cells depend on photos that could
  be corrupt.
- `refly` means that there's a hole. The lines are the strips to fly again, as
  `strip west,south east,north`. While any cells are waiting, more may follow. After the next
  flight, list its photos and send `LISTED` again.

### Refusals

A refusal is `ERR word`. It changes nothing, except that after `down` the request may or may not
have been carried out. `auth`, `unknown` and `down` also close the connection.

| Word | What it means |
|-|-|
| `auth` | The first line didn't sign a crew in. |
| `unknown` | There's no such command, the line is too long, or it's a `PIECE` whose line can't be read. |
| `args` | An argument is missing, extra, malformed or out of range. |
| `missing` | The crew has no such survey, or the survey has no such file. |
| `outline` | An outline is flat, or it crosses or touches itself. |
| `large` | The survey would be over one of the limits on its size. |
| `conflict` | The request contradicts an earlier one, or would change a verified file. |
| `ambiguous` | A photo that would be sharp is a duplicate of only part of a viewpoint, or of several. |
| `count` | The server's list has a different number of files than `LISTED` gave. |
| `listing` | The crew hasn't said that its list is complete, or has added to it since. |
| `damaged` | The piece doesn't match its checksum, so it has to be sent again. |
| `unwanted` | The piece isn't the one that the server is waiting for. |
| `down` | The server is busy or failing. |

### Limits on requests

- A line has at most 8,192 bytes.
- A name has up to 100 letters, digits, dots, underscores and hyphens, and doesn't start with a dot.
  A crew's or a survey's is in lower case, and two files' can't differ only in case.
- A coordinate is within 1,000,000,000 of zero, and a score is a whole number from 0 to that. A
  cell's size and a radius are from 1 to 100,000. `views` is from 2 to 8, and a margin is from 1 to
  8.
- The smallest rectangle around a survey's area may have a million cells, and 10,000 on a side.
- A survey may list 20,000 files of up to 256 MiB. Its photos may show 100 million cells in all, in
  2 million runs, where a run is a photo's cells that are side by side in one row.
- A crew has two **turns**, which means that two of its requests run at a time, however many
  connections it has. The rest wait.
- A crew may have eight replies of over 64 KiB on their way at once. A ninth gets `ERR down`.
- A connection that's silent for five minutes is closed.

## When to leave

A crew needn't stay until every photo is sent, if it allows for a few more files to fail. It gives
that margin with each request.

A cell is **at risk** if it's waiting now, and would be a hole if some choice of at most that many
`listed` files failed. A copy, or another photo of the cell from the same viewpoint, adds no
viewpoint, but is one more file that would have to fail. A photo **helps** if it's sharp, has a
`listed` file, and would give a cell at risk a viewpoint that no verified photo gives it.

`RISK` changes nothing, and is refused whenever `REPORT` would be. Its advice is one of these.
- `wait` means that `cells` cells are at risk. The lines are rectangles that hold just those, as
  `watch west,south east,north`. They aren't marked for another flight. `files` counts the photos
  that help and any that's being uploaded, each once, and `bytes` is what's left to send of them. If
  the crew follows `NEXT` with the same margin, and nothing fails or is listed, offered again or
  made sharp, the wait ends within both.
- `fly` means that no cell is at risk, but there's a hole. `REPORT` has the strips.
- `leave` means that no cell is at risk, and there's no hole.

**`leave` isn't `sufficient`.** Keep your files, and go on uploading until `NEXT` says `DONE`. More
failures than the margin can still open a hole.

`NEXT` with a margin asks for the photo that helps the most cells at risk, and between those for the
one that adds the most missing coverage. With no cell at risk, it acts as plain `NEXT` does. Either
form first finishes an upload that's under way.

Here the crew above starts another survey. Three photos show its west end, and only two its east.

    photo() { ask "PHOTO farm $1 1 $(sum $1) 90 $2,500 $3,0 $4,0 $4,1000 $3,1000"; }
    upload() { ask "PIECE farm $1 0 1 $(sum $1)" $1; }

    ask "SURVEY farm 1000 2 50 200 0,0 4000,0 4000,1000 0,1000"    # OK 4
    photo a 1000 0 3000                                            # OK sharp
    photo b 1500 0 3000                                            # OK sharp
    photo c 2000 0 3000                                            # OK sharp
    photo d 3000 3000 4000                                         # OK sharp
    photo e 3500 3000 4000                                         # OK sharp
    ask "LISTED farm 5"                                            # OK
    ask "RISK farm 1"                                              # OK wait 1 2 2 1
    next_line                                                      # watch 3000,0 4000,1000
    ask "NEXT farm 1"                                              # SEND d 0 1
    upload d                                                       # OK verified
    ask "NEXT farm 1"                                              # SEND e 0 1
    upload e                                                       # OK verified
    ask "RISK farm 1"                                              # OK leave 0 0 0 0
    ask "REPORT farm"                                              # OK uploading 1 3 0 0
    ask "NEXT farm 1"                                              # SEND a 0 1

## Duplicates

Two sharp photos are duplicates when their cameras are at most the radius apart, whatever their
heights. The server keeps each viewpoint to photos that are all duplicates of each other.
- A new sharp photo within the radius of none of its survey's sharp photos is a new viewpoint.
- One within the radius of every sharp photo of one viewpoint, and of no other, shares it.
- Any other gets `ERR ambiguous`, unless another refusal fits. It isn't listed, so leave it out of
  `LISTED`'s count. Sending it again gets the same answer.

Every listed sharp photo takes part, even if it's lost or corrupt, since it can be offered again.
Blurry photos take no part. They're never ambiguous, and nor is a repeat or a copy of a listed file.
The photos that a `LIMIT` makes sharp are treated as new ones, except that if any is ambiguous, it's
the `LIMIT` that's refused.

**A refused photo isn't one of the survey's usable photos,** so a cell that only it could have
covered is flown again. The order of the list decides which is refused. A crew that needs that photo
can start a new survey, with a smaller radius or without its neighbors.

**Sharp photos that an older build saved keep their viewpoints.** That build had no `ERR ambiguous`,
so two of them may still be close together and count twice, or be up to twice the radius apart and
count once. Photos that are added to their survey, or become sharp, follow the rule above. The older
build can't open a data folder that this one has opened, so copy the folder first if you may want to
go back.

## Accepting softer photos

A crew that would sooner accept softer photos than fly again can lower its limit. After `LIMIT`, a
photo is sharp if it scores above the new limit, whenever it was listed. `NEXT`, `REPORT` and `RISK`
go by that at once. The reply counts each photo that has become sharp once, however many copies it
has, and even if they're all lost.
- The limit in force gets `OK 0`, and a higher one gets `ERR conflict`. **There's no way back up.**
- The list needn't be complete, and stays as it was. Every file keeps its status, and an upload
  under way is finished first.
- A repeated `PHOTO` is called sharp or blurry by the limit in force, and a repeated `SURVEY` has to
  give that limit.
- It counts as listing more photos for what `RISK` promises, so ask that again afterward.
- If a photo that it would make sharp is ambiguous, as described under Duplicates, it gets
  `ERR ambiguous` and changes nothing, even if that photo is lost. A limit at or above that photo's
  score may still work.

Here haze has spoiled the second photo of the east end.

    hazy() { ask "PHOTO hill $1 1 $(sum $1) $2 $3,500 0,0 $4,0 $4,1000 0,1000"; }

    ask "SURVEY hill 1000 2 50 200 0,0 4000,0 4000,1000 0,1000"    # OK 4
    hazy a 90 1000 4000                                            # OK sharp
    hazy b 90 1500 3000                                            # OK sharp
    hazy c 45 2000 4000                                            # OK blurry
    ask "LISTED hill 3"                                            # OK
    ask "REPORT hill"                                              # OK refly 0 3 1 1
    next_line                                                      # strip 3000,0 4000,1000
    ask "LIMIT hill 40"                                            # OK 1
    ask "REPORT hill"                                              # OK uploading 0 4 0 0
    ask "LIMIT hill 50"                                            # ERR conflict

## How long requests take

Even at the limits on a survey's size, `RISK` and either form of `NEXT` answer in under 3 s. The one
exception is that a `NEXT` may wait longer for a `LIMIT` that's making thousands of photos sharp.
These are typical times on the development machine, where they vary about twofold between runs.

| A survey of a million cells, with | `NEXT` | `NEXT`, margin 8 | `RISK`, margin 8 | Memory |
|-|-|-|-|-|
| 3,000 photos | 0.01 s | 0.03 s | 0.03 s | 30 MB |
| 17,000 duplicates of a verified photo (test/thin.stet) | 0.2 s | 0.4 s | 0.3 s | 100 MB |
| **the slowest list that's known** (slow/slowest.stet) | 0.7 s | 0.9 s | 1.3 s | 220 MB |

The slowest list has nearly 20,000 photos with 200 corners each, and 490,050 rectangles to watch.

A `PHOTO` took about 10 ms with 20,000 others in its viewpoint. The first to be sent to a survey
that an older build saved reads all of that survey's photos, which took up to 0.5 s. `LIMIT` took
0.01 to 0.15 s among 3,000 photos. Making 20,000 sharp at once took about 1 s, and 2 to 4 s and
480 MB when all were duplicates with 200 corners. Other requests, of any crew, wait for it, so a
`NEXT` that arrives during that largest `LIMIT` can take over 3 s. Correcting a size took 0.02 s
among 18,600 files.

## What's proved

`stet prove` checks the **claims** in the code, which are statements that have to hold for every
input. The numbers below are those of the rules in NOTES.md. The **planner** is the code that
chooses the next photo, and its choice is a **plan**. The **store** is Stet's library for saved
data, and the proofs take its word for what its tables do. They say what a change does when it's
made. That a request which gets `OK` has made its change, and that a reply's text says what was
worked out, are only tested.

**From an outline to its cells** (src/grid.stet)
- A survey's grid of cells holds all of its area. A survey needs exactly the cells that hold some of
  it, and a new photo is saved with its listed details and exactly the cells that are wholly inside
  its outline. What an outline holds is defined in src/ground.stet.

**From a camera to its viewpoint** (rules 2 and 8, src/state_spots.stet, src/state_older.stet)
- A new sharp photo, or one that becomes sharp, shares its viewpoint with exactly those of its
  survey's sharp photos that are within the radius. That holds for every command, including any
  that's added later, and stays true whatever is listed, lost, offered again or made sharp
  afterward.
- A `PHOTO` is refused as ambiguous only if it's new and sharp, and every viewpoint that it could
  be given would break that rule.
- Less holds of two photos that the older build saved as sharp, so they may be close together and
  count twice. They share a viewpoint if they're from the same point, and only if they're at most
  twice the radius apart. The proofs assume that the older build saved them so, and numbered its
  viewpoints as this one does.

**From the saved files to a report or a plan** (rules 1 to 5, src/promises.stet). Only files
above the limit in force count, and copies of a file, or photos with one viewpoint, count once. A
photo that was refused doesn't count at all.
- No report is made, and no photo is chosen, unless the list is marked complete. A new file clears
  that mark.
- The verdict is `sufficient` exactly when verified files show every cell from enough viewpoints.
  The set then has only verified files, and is enough by itself.
- The strips hold exactly the cells that the verified files, and all those still to be sent,
  couldn't cover enough. The verdict is `refly` exactly when there's such a cell.
- An upload is of the planner's choice. That's a file that adds missing coverage, and without a
  margin, no other that the crew could send would add more. The planner stops only when every cell
  is covered or a hole.
- `NEXT` says `DONE` only once the planner has stopped, and with the verdict that a report gives.

**From a survey to advice** (rules 5 and 9 to 11, src/risk.stet, src/advice.stet). These are about
the survey at the moment that it's asked about. A failure takes away one `listed` file.
- After `leave` or `fly`, no choice of failures within the margin opens a new hole. `wait` is said
  only if some choice would, and `fly` rather than `leave` exactly when there's a hole.
- `cells` and the rectangles are exactly the cells at risk. With `wait`, `files` and `bytes` are
  exactly the rest of the upload under way, and the other photos that help.
- With a margin, no photo helps more cells at risk than the planner's choice, and none that helps as
  many adds more. While a cell is at risk, the choice is a photo that helps.
- A photo that's verified no longer helps, and makes no other photo start to.
- Only `listed` files count as a photo's spare copies. That none is counted twice is only tested.
- `RISK` saves nothing.

**Lowering the limit** (rule 12, src/state_limit.stet, src/promises.stet)
- A `LIMIT` that succeeds saves the limit that it gave. Only a higher one is a conflict, and the one
  in force is accepted and changes nothing. That a lower one succeeds isn't proved.
- Every file, the upload and its pieces, and whether the list is complete stay as they were. So does
  every photo, apart from the viewpoints of those that become sharp.
- It opens no hole, and a cell that was covered still is.

**Correcting a size** (rule 13, src/state.stet)
- After a `PHOTO` that succeeds, a photo that was already listed has that request's details, and the
  viewpoint and cells that it had. Every earlier file keeps its status. A `PHOTO` that gets
  `ERR conflict` or `ERR large` corrects nothing. That a correction is accepted is only tested.

**How saved data may change** (rules 1, 3, 5, 6 and 13, src/state_rules.stet). These hold for
every command, including any that's added later, and are also checked before each change is saved.
- Requirements change only by a lower limit. A photo changes only in its viewpoint, as it becomes
  sharp, or in its size, when every file of it was `corrupt` or `lost`.
- A file starts as `listed`, keeps its name and checksum, and becomes `verified` or `corrupt` only
  at the last piece of its own upload.
- A `verified` file stays `verified`. That's only its status: the server never reads a saved photo
  again, so one that's later deleted or damaged on the disk still counts.
- An upload starts only if no file has been listed or has changed its status since it was planned,
  and the limit is the same.
- An upload only goes forward, by a piece that's saved in the same change. It ends only when its own
  file stops being `listed`, and its pieces are kept until then.

**What each command does** (rules 1, 3 and 7, src/commands.stet). A new kind of change needs claims
of its own for these.
- A command changes only the survey that it names, of the crew whose token was accepted. Its
  report, plan or advice is made from that survey's rows alone, and its photo is saved in that
  crew's folder.
- A file is marked `verified` or `corrupt` only by the check against its listed checksum, and `lost`
  only by a `LOST` that names it. A fault in saving a file doesn't make it `corrupt`. That the check
  is given just the bytes that were sent is only tested.

**Sharing the server** (src/main.stet, src/talk.stet, src/waiting.stet)
- Reading a survey for a reply, finding an outline's cells and saving a photo each wait for a turn.
  That a crew has just two is only tested.
- Every reply of over 64 KiB goes through the code that limits how many are on their way at once.
- Neither proves that one crew can't hold up another, and a large `LIMIT` does, for a few seconds.

## What's checked at run time

Each piece is checked against its checksum as it arrives, and has to continue its file with no gap.
Each whole file is checked against its listed checksum as it's saved. It's proved that this compares
the SHA-256 of all that was hashed, and that the file isn't verified otherwise. That those are the
pieces that were sent, in order, and are the bytes that reach the disk, is only tested.

A few assumptions are checked where they're used, and a request that broke one would change nothing.
For example, a file's upload is at its last piece when it's judged, and its file hasn't changed, and
an older survey's photos have been read before a new one is compared with them.

## What's only tested

The tests check each of these on examples or on random inputs, and no proof covers them.
- Requests are read rightly, and an outline that crosses itself is refused. Every reply has the
  right text, including the piece that `SEND` names and the numbers of covered and waiting cells.
- Only `LISTED` marks a list complete, and losing a file ends its upload.
- Any other refusal comes before `ERR ambiguous`, the older build's data opens, and a `PHOTO` takes
  under a second.
- A lower limit is accepted unless no viewpoints would be right, and its reply has the right count.
  It takes under a second among 3,000 photos. test/haze.stet lowers it on the largest survey.
- Rules 9 and 11 hold from one request to the next. Each `LOST` or corrupt file takes just one file
  from its photo, and a whole wait fits in the files and bytes that `RISK` gave.
- `RISK` and either form of `NEXT` take under 3 s at the limits (rule 14). test/largest.stet,
  test/thin.stet and test/drawn.stet, which draws full surveys at random, allow half of that or less
  on a survey at rest. With a margin, each takes under 0.1 s among 3,000 photos.
- `NEXT` answers in time while its survey goes on changing, those changes wait for under 3 s, and
  its reply never names a file that had been lost (rule 14).
- Only a crew's token signs it in, and the server refuses to start with a link out of the data
  folder.
- The right file wins a tie, rectangles are in order and don't overlap, and the limits on a survey's
  size are kept.
- Valid requests are accepted, from the first line to a sufficient set. test/readme.sh runs the
  examples on this page.
- No reply depends on another crew's surveys, which is proved only of the reports, plans and advice
  above, and two crews' folders are never the same. Crews share the server's time, memory and disk,
  and nothing hides how busy it is.
- Each crew has its own two turns and eight long replies, so that it can't hold up the others with
  those, and a connection may go quiet for five minutes.
- What was confirmed survives a dropped connection, a crash, a power failure or a race.

src/scenes/random_runs.tests compares every reply and saved photo with a plain model
(src/scenes/model.tests), as two crews take random steps through power failures.

To run these checks, use `stet prove --thorough` and then `stet test --thorough --scripts`. Without
`--thorough`, the scripts in test/ run a slower build, and some miss their time limits. The scripts
in slow/ are run by hand, as slow/slowest.stet describes.
