# Survey Coverage First

A TCP server that chooses which aerial photos to upload first, so that a crew learns about holes in
its coverage before it leaves the airfield.

The crew sends each photo's ground outline and sharpness score first. The server then asks for the
photos that add the most missing coverage, in checked pieces, and plans around corrupt files. It
reports either a sufficient set or the strips to fly again. Holes that the list already shows are
reported before a single photo is sent.

## Running it

    stet build
    TOKENS=ann:use-a-random-token-here tmp/main --listen 127.0.0.1:7000 --data data

`TOKENS` is `crew:token` pairs, separated by commas. Verified photos are saved as
`data/photos/CREW/SURVEY/FILE`. The connection isn't encrypted, so use a VPN or a tunnel.

This bash script plays a crew. Its field is 40 m by 10 m, and only one photo shows the east end.

    exec 3<>/dev/tcp/127.0.0.1/7000
    ask() { printf '%s\n%s' "$1" "$2" >&3; read -r reply <&3; echo "$reply"; }
    sum() { printf %s "$1" | sha256sum | cut -c1-64; }

    ask "AUTH use-a-random-token-here"                                             # OK
    ask "SURVEY field 1000 2 50 200 0,0 4000,0 4000,1000 0,1000"                   # OK 4
    ask "PHOTO field a.jpg 3 $(sum aaa) 90 2000,500 0,0 4000,0 4000,1000 0,1000"   # OK sharp
    ask "PHOTO field b.jpg 3 $(sum bbb) 90 1500,500 0,0 3000,0 3000,1000 0,1000"   # OK sharp
    ask "LISTED field 2"                                                           # OK
    ask "REPORT field"                                                             # OK refly 0 3 1 1
    read -r strip <&3; echo "$strip"                                               # strip 3000,0 4000,1000
    ask "NEXT field"                                                               # SEND a.jpg 0 3
    ask "PIECE field a.jpg 0 3 $(sum aaa)" aaa                                     # OK verified

## The protocol

A request is a line of words, and gets one reply, in order. Lengths are whole centimeters on a flat
map, such as a UTM zone, and a point is `x,y`. An outline is 3 to 200 points around a polygon, in
either direction, without repeating the first. A checksum is a SHA-256 in hex.

| Request | Reply | What it does |
|-|-|-|
| `AUTH token` | `OK` | Signs the crew in. It has to be the first line. |
| `SURVEY survey cell views limit radius outline` | `OK cells` | Divides the outline into squares of size `cell`. Each needs `views` viewpoints, from photos that score above `limit`. Photos within `radius` of an earlier spot share its viewpoint. |
| `PHOTO survey file size checksum score camera outline` | `OK sharp`, `OK blurry` | Lists a file. `camera` is the point that it was taken above. |
| `LISTED survey count` | `OK` | Says that the list is complete, with `count` files in all. |
| `NEXT survey` | `SEND file offset length`, `DONE sufficient`, `DONE refly` | Asks which piece to send. |
| `PIECE survey file offset length checksum`, then the bytes | `OK more`, `OK verified`, `OK corrupt` | Sends a piece, with its own checksum. |
| `LOST survey file` | `OK` | Says that the crew can't read a file. |
| `RETRY survey file` | `OK` | Offers a lost or corrupt file again. |
| `REPORT survey` | `OK verdict covered waiting holes n`, then n lines | Counts the cells, and gives the verdict. |
| `FILES survey` | `OK n`, then n lines of `file status` | A status is `listed`, `verified`, `corrupt` or `lost`. |

Every piece but a file's last is 65,536 bytes, so after a `SEND` a crew can stream the rest of that
file without waiting for replies. After `ERR damaged`, `ERR unwanted` or a lost connection, `NEXT`
says where to go on from. `SURVEY` and `PHOTO` are safe to repeat.

A report can be asked for at any time once the list is complete. Its verdict is one of these:
- `sufficient`: every cell is covered. The lines are the set, as `photo file`.
- `uploading`: there's no hole so far, but the waiting cells depend on photos that could be corrupt.
- `refly`: the lines are rectangles to fly again, as `strip west,south east,north`. While any cells
  are waiting, more may follow. After the next flight, list its photos and send `LISTED` again.

A refusal is `ERR word`, and changes nothing. src/rejection.stet explains the words, apart from
`auth`, for a failed sign-in, and `down`, for a fault in the server, after which the request may or
may not have been carried out. Those two and `unknown` close the connection.

A survey's bounding box may have a million cells, and 10,000 on a side. It may list 20,000 files of
up to 256 MiB, whose outlines hold 100 million cells in all, in 2 million runs along the rows. On
the development machine, choosing a photo took about 7 ms among 3,000, and 0.2 s and 140 MB at those
limits.

## What's proved

These take each photo's cells, viewpoint and status as given.
- A cell is covered exactly when verified photos above the sharpness limit show it from enough
  different viewpoints. Two photos with one viewpoint count once.
- A cell is a hole exactly when those photos and all the sharp ones still to be sent would be too few.
- The verdict is `sufficient` exactly when every cell is covered, and `refly` exactly when there's a hole.
- The planner picks a sharp photo that adds missing coverage, and no other would add more. It stops
  only when every cell is covered or a hole.

It's also proved that a camera gets the viewpoint of the earliest spot that reaches it, among those
that were looked up, and that a piece is accepted only if it matches its checksum and continues the
file with no gap.

## What's checked at run time, or only tested

Each whole file is checked against its checksum as it's saved, and can't be marked as verified
otherwise. Each change to the data is checked, so that it can't alter a survey's requirements, a
photo's details or a verified file's status.

The rest is only tested: which cells an outline holds, looking up spots, treating copies of a file
as one photo, reading a survey for the planner, joining holes into strips, the protocol, keeping
crews apart, and recovering from crashes, disk faults and races.
