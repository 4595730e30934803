// What has to work on a full server. Here the store refuses additions, but no task runs out of
// memory, so test/full.stet tries the largest links on the built server.
import runtime
import server/scenarios { kill, move_clock, power_loss, set_disk_fault, start, stored_rows, wait }
import ./helpers {
  add_file, add_folder, each_way_except, end_link, open_link, patch_expiry, post_folder,
  put_in_trash, refusal, share, sign_up, time_at, with_server,
}

with scenarios

type Shape = trashed | small | large

test "a full server saves every ending of every link" {
  set_time_limit(5m)
  (way, shape, has_many_keys) = (each_way_except(:just_expired), each(Shape.all), each(false, true))
  if way is :used_up and shape is :trashed { return }
  with_server(() => {
    ann = sign_up("ann")
    docs = add_folder(ann, "root", "docs")
    if shape is :large {
      for _ in 0..120 { _ = add_file(ann, docs, "plan") }
    }

    link = share(ann, docs, max_openings: 1)
    if shape is :trashed { put_in_trash(ann, docs) }

    // A full store takes no new idempotency key from a member who has this many.
    if has_many_keys {
      for i in 0..1_000 {
        keyed = ann.with_header("idempotency-key", "{i}")
        expect keyed.patch("/items/{docs}", `{"name":"docs"}`).status() == 200
      }
    }

    owner = if has_many_keys { ann.with_header("idempotency-key", "last") } else { ann }
    runtime.simulate_memory_shortage(true)
    expect post_folder(ann, "root", "more").status() == 507
    end_link(owner, link, way)

    // An expiry that wasn't saved would be undone by this.
    move_clock(-way.jump)
    kill()
    start([])
    expect refusal(open_link(link)) == way.refusal
  })
}

test "a full server keeps no idempotency key for an ending, but honors one that it has" {
  with_server(() => {
    ann = sign_up("ann")
    link = share(ann, add_folder(ann, "root", "docs"))
    first = ann.with_header("idempotency-key", "first")
    expect patch_expiry(first, link, time_at(3h)).status() == 200
    expect patch_expiry(ann, link, time_at(9h)).status() == 200

    runtime.simulate_memory_shortage(true)
    expect patch_expiry(first, link, time_at(3h)).status() == 200
    expect ann.get("/links/{link.id}").text_at("link.expires_at") == time_at(9h)
    for i in 0..5 {
      keyed = ann.with_header("idempotency-key", "{i}")
      expect patch_expiry(keyed, link, time_at(10h)).status() == 507
      expect patch_expiry(keyed, link, time_at(8h - 1h * i)).status() == 200
    }

    expect stored_rows("kit_keys_used").size == 1
  })
}

test "a deleted account's rows go within a minute on a full server, whenever it's killed" {
  set_time_limit(5m)
  delay = each(0ms, 250ms, 500ms)
  with_server(() => {
    bo = sign_up("bo")
    kept = share(bo, add_folder(bo, "root", "photos"))
    tables = ["tree.items", "links", "sights.rows", "sights.leftovers"]
    before = tables.map(name => stored_rows(name))

    ann = sign_up("ann")
    docs = add_folder(ann, "root", "docs")
    for _ in 0..600 { _ = add_file(ann, docs, "plan") }
    links = List.filled_by(3, _ => share(ann, docs))

    runtime.simulate_memory_shortage(true)
    set_disk_fault(:slow(100ms))
    expect ann.post("/links/{links[0].id}/withdraw", "").status() == 200
    expect ann.delete("/me").status() == 204
    wait(delay)
    power_loss()
    expect stored_rows("tree.items").size > 1

    start([])
    for link in links { expect open_link(link).status() == 404 }
    wait(1m)
    expect tables.map(name => stored_rows(name)) == before
    expect open_link(kept).status() == 200
  })
}
