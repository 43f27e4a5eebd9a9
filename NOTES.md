# Notes

## Open questions about the spec
- **What is a duplicate?** The spec doesn't say. Here it's a file with the same bytes as another, or
  a photo from the same spot, such as a burst or a re-encoded copy. Each survey says how far a spot
  reaches from the first sharp photo that was taken there. Height is ignored. Rules 2 to 4 hold for
  spots, and not for the distance between two photos. With a radius of 2 m, and a first photo at 0
  that has since been lost:
  - Photos at 2 m and 2.01 m are two viewpoints, so one burst can be called sufficient.
  - Photos at -2 m and 2 m are one viewpoint, so their cells are flown again.

  Either pair gets the opposite answer if it's listed first, and a second flight along the same line
  makes such pairs likelier. Any way of grouping photos has one of these faults. The alternative is
  to require that a cell's photos are each more than the radius from all the others. That takes a
  search for each cell, and rule 5 would have to allow a photo that only helps along with another.
- **What is a corrupt file?** Here it's one whose bytes don't match the SHA-256 that the crew listed.
  The server doesn't decode pictures, so it trusts the sharpness score. A file that was all zeros
  when the crew hashed it is verified and counts, and the crew can't withdraw it. The alternatives
  are to decode agreed formats, or to let a crew take back a verified file.
- **How much may one crew use?** There's no quota of disk space or of connections, so a crew with a
  token can use up either for everyone. One `PHOTO` line of 2 KB can store 4 MB. A quota needs to
  know the largest real crew.
- **How many is "several"?** Each survey chooses, from 2 to 8.

## Rules that must always hold
1. A photo counts toward coverage only once all of it has arrived, it matches its checksum, and it's
   above the sharpness limit.
2. A duplicate photo never counts as a second viewpoint.
3. We're told to fly over a cell again only when all our remaining usable photos couldn't cover it
   enough. A bad connection or a fault in the server never costs us a photo.
4. We're never told that the set is sufficient while a cell is short of viewpoints.
5. The photo that we're asked for is the one that adds the most missing coverage, and never one that
   adds nothing.
6. What the server has confirmed survives a dropped connection, a crash or a power failure.
7. No other crew can see or change our surveys.

## Other rules that a crew would notice
- A survey needs every cell that holds any of its area, and a photo counts only for cells that are
  wholly inside its outline. Cells start at the southwest corner of the area's bounding box.
- A file with the same checksum as an earlier one has to have the same details, or it's refused.
  It's asked for only if the copies before it, by name, are corrupt or lost.
- A spot stays where it is even if its first photo turns out to be corrupt, and photos on opposite
  sides of it are one viewpoint. So keep the radius well under the distance between exposures.
- Between photos that add as much, the smaller file is asked for, and then the first by name.
- Photos of a hole are still asked for, since they'll count toward it after the next flight.
- A survey uploads one file at a time, and finishes it even if more photos are listed meanwhile.
- A name has up to 100 letters, digits, dots, underscores and hyphens, and doesn't start with a dot.
  A crew's or a survey's is in lower case, and two files' can't differ only in case.
- A survey's requirements and a photo's details can't be corrected. Start a new survey instead.
- Surveys and photos are never deleted. A finished upload's pieces stay until its survey's next
  `NEXT`.
- Two of a crew's requests run at a time, however many connections it has. The rest wait their turn.
- A crew may have eight replies of over 64 KiB on their way at once. A ninth gets `ERR down`.
- A connection that's silent for five minutes is closed.
