// Runs test/full.stet at 256 MB, which takes too long for the gate.
import ../test/full

fn main() { full.try_ending_links("256M") }
