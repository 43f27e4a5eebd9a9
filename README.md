# Survey Coverage First

A TCP server that chooses which aerial photos to upload first, so that a crew learns about holes in
its coverage before it leaves the airfield.
