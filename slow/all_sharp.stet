// test/one_spot.stet, with every photo compared with all the others as it's listed. That takes over
// a minute. Run it as slowest.stet says.
import /test/one_spot

fn main() { one_spot.fill_one_viewpoint(start_sharp: true) }
