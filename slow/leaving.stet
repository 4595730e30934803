// Runs test/leaving.stet's full server with every link that its members may have, which takes too
// long for the gate.
import ../test/driver { max_links }
import ../test/leaving

fn main() {
  for has_crash in [false, true] { leaving.try_leaving_full_server("64M", max_links, has_crash) }
}
