// Runs test/leaving.stet's full server with every link that its members may have, which takes too
// long for the gate.
import settings
import ../test/driver { max_links }
import ../test/leaving

fn main() {
  url = settings.url("URL") else panic("URL isn't set")
  for has_crash in [false, true] { leaving.try_full(url, "64M", max_links, has_crash) }
}
