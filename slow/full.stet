// Runs test/full.stet's first part at 256 MB, which takes too long for the gate.
import settings
import ../test/full

fn main() {
  full.try_full(settings.url("URL") else panic("URL isn't set"), "256M")
}
