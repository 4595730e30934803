import tasks
import server/scenarios {
  TestClient, anonymous, kill, move_clock, power_loss, set_disk_fault, start, stored_rows, wait,
}
import ./helpers {
  Shared, add_file, add_folder, each_way_except, effect_on, end_link, excluded, jump_to, lift_from,
  names, open_link, patch_expiry, post_file, put_in_trash, refusal, scene_start, share, shown,
  sign_up, time_at, with_server,
}

with scenarios

// Photos holds beach and passport. Link B shares it without passport, and the later link C shares
// all of it. Each allows 5 openings, and expires at 24 hours.
data Photos { ann: TestClient, photos: Text, beach: Text, passport: Text, b: Shared, c: Shared }

fn with_photos(scene: fn(Photos)) {
  with_server(() => {
    ann = sign_up("ann")
    photos = add_folder(ann, "root", "Photos")
    (beach, passport) = (add_file(ann, photos, "beach"), add_file(ann, photos, "passport"))
    b = share(ann, photos, depth: 1, exclude: [passport])
    scene(Photos { ann, photos, beach, passport, b, c: share(ann, photos, depth: 1) })
  })
}

fn set_expiry(owner: TestClient, link: Shared, since_start: Duration) {
  reply = patch_expiry(owner, link, time_at(since_start))
  expect reply.status() == 200 and reply.text_at("expires_at") == time_at(since_start)
}

test "a link with a new expiry keeps all else, and each reply has the new time" {
  with_photos(scene => {
    Photos { ann, beach, b, c, .. } = scene
    for _ in 0..2 { expect open_link(b).status() == 200 }
    (detail, later) = (ann.get("/links/{b.id}").body, time_at(72h))

    reply = patch_expiry(ann, b, later)
    expect reply.status() == 200 and reply.text_at("expires_at") == later
    expect reply.int_at("openings") == 2 and reply.int_at("max_openings") == 5
    expect reply.text_at("status") == "live"
    expect not reply.body.contains("token") and not reply.contains(b.token)

    listed = ann.get("/links")
    expect listed.json_at("links.0") == reply.body and listed.text_at("links.1.id") == c.id
    expect listed.text_at("links.1.expires_at") == time_at(24h)
    expect ann.get("/links/{b.id}").body == detail.replace(time_at(24h), later)
    expect ann.get("/items/{beach}/links").text_at("links.0.expires_at") == later

    listing = open_link(b)
    expect names(listing) == "beach" and listing.text_at("expires_at") == later
    expect listing.int_at("openings_left") == 2
  })
}

test "a later expiry outlasts a restart, and the link works until then" {
  with_photos(scene => {
    Photos { ann, beach, b, c, .. } = scene
    set_expiry(ann, b, 72h)
    kill()
    start([])

    wait(48h)
    expect names(open_link(b)) == "beach" and excluded(ann, b) == "passport"
    expect refusal(open_link(c)) == "410 expired"
    showing = ann.get("/items/{beach}/links")
    expect showing.int_at("links.size") == 1 and showing.text_at("links.0.id") == b.id
    expect showing.int_at("links.0.shows") == 1

    wait(24h)
    expect refusal(open_link(b)) == "410 expired"
  })
}

test "an expiry can be made earlier, or set to what it is" {
  with_photos(scene => {
    Photos { ann, b, c, .. } = scene
    for since_start in [72h, 1h, 1h] { set_expiry(ann, b, since_start) }
    wait(59m)
    expect names(open_link(b)) == "beach"
    wait(1m)
    expect refusal(open_link(b)) == "410 expired" and names(open_link(c)) == "beach passport"
  })
}

test "a link is still asked about after its old expiry" {
  with_photos(scene => {
    Photos { ann, photos, b, .. } = scene
    set_expiry(ann, b, 72h)
    wait(48h)
    asked = post_file(ann, photos, "diary")
    expect refusal(asked) == "409 needs_confirmation"
    expect asked.int_at("preview.links.size") == 1 and asked.text_at("preview.links.0.id") == b.id
  })
}

test "an expiry can be changed while the link's folder is in the trash" {
  with_photos(scene => {
    Photos { ann, photos, b, .. } = scene
    put_in_trash(ann, photos)
    set_expiry(ann, b, 72h)
    expect refusal(open_link(b)) == "410 unavailable"
    wait(48h)
    preview = ann.get("/items/{photos}/restore-preview")
    expect preview.int_at("links.size") == 1 and effect_on(b, preview) == "+Photos +beach"
  })
}

test "a bad time, any other field or another member is refused, and changes nothing" {
  with_photos(scene => {
    Photos { ann, b, .. } = scene
    listed = ann.get("/links")
    expect listed.int_at("links.0.depth") == 1
      and listed.text_at("links.0.expires_at") == time_at(24h)

    for body in [`{}`, `{"expires_at":null}`, `{"expires_at":"2099-01-01T00:00:00Z","depth":2}`] {
      expect ann.patch("/links/{b.id}", body).status() == 400
    }

    for time in ["soon", "2020-01-01T00:00:00Z"] {
      expect patch_expiry(ann, b, time).status() == 400
    }

    unknown = patch_expiry(ann, Shared { id: "nothing", token: "" }, time_at(72h))
    expect refusal(unknown) == "404 not_found"
    expect refusal(patch_expiry(sign_up("bo"), b, time_at(72h))) == "404 not_found"
    expect patch_expiry(anonymous(), b, time_at(72h)).status() == 401
    expect ann.get("/links").body == listed.body
  })
}

test "a new expiry doesn't revive a link that has ended" {
  way = each_way_except(:deleted)
  with_photos(scene => {
    Photos { ann, b, .. } = scene
    end_link(ann, b, way)
    listed = ann.get("/links")
    expect refusal(patch_expiry(ann, b, time_at(72h))) == "409 link_ended"
    expect patch_expiry(ann, b, time_at(-1h)).status() == 400
    expect patch_expiry(sign_up("bo"), b, time_at(72h)).status() == 404
    expect ann.get("/links").body == listed.body and refusal(open_link(b)) == way.refusal
  })
}

test "a new expiry doesn't revive a link whose expiry isn't saved yet" {
  with_photos(scene => {
    Photos { ann, b, .. } = scene
    jump_to(24h)
    expect refusal(patch_expiry(ann, b, time_at(72h))) == "409 link_ended"
    expect stored_rows("sights.rows").size == 6
    expect refusal(open_link(b)) == "410 expired"
  })
}

test "a link lists nothing from the instant that it expires" {
  with_photos(scene => {
    Photos { ann, b, .. } = scene
    jump_to(24h - 1m)
    expect ann.get("/links/{b.id}").text_at("link.status") == "live"
    expect shown(ann, b) == "Photos beach" and excluded(ann, b) == "passport"

    move_clock(1m)
    expect ann.get("/links/{b.id}").text_at("link.status") == "expired"
    expect shown(ann, b) == "" and excluded(ann, b) == ""
    expect stored_rows("sights.rows").size == 6
  })
}

test "the job saves an expiry at its new time, so setting the clock back can't undo it" {
  since_start = each(3h, 72h)
  with_photos(scene => {
    Photos { ann, b, .. } = scene
    set_expiry(ann, b, since_start)
    wait(since_start + 5m)
    move_clock(-2h)
    expect refusal(patch_expiry(ann, b, time_at(96h))) == "409 link_ended"
    expect refusal(open_link(b)) == "410 expired"
  })
}

test "a link isn't ended at its old time while the new one is still being saved" {
  with_photos(scene => {
    Photos { ann, b, .. } = scene
    expect patch_expiry(ann, b, "{Clock.now() + 2s}").status() == 200
    set_disk_fault(:slow(6s))
    statuses = tasks.map_index(2, i => {
      if i == 0 { return patch_expiry(ann, b, time_at(72h)).status() }
      wait(3s)
      open_link(b).status()
    })

    set_disk_fault(:ok)
    wait(1m)
    expect statuses == [200, 200] and names(open_link(b)) == "beach"
  })
}

test "a new expiry undoes no opening or withdrawal that comes at the same time" {
  with_photos(scene => {
    Photos { ann, b, .. } = scene
    statuses = simulate(only: [], () => tasks.map_index(4, i => match i {
      0 => patch_expiry(ann, b, time_at(72h)).status()
      1 => ann.post("/links/{b.id}/withdraw", "").status()
      else => open_link(b).status()
    }))

    after = ann.get("/links/{b.id}")
    outcome = (statuses[0], after.text_at("link.expires_at"))
    expect outcome == (200, time_at(72h)) or outcome == (409, time_at(24h))
    expect after.int_at("link.openings") == statuses[2..].count(status => status == 200)
    expect refusal(open_link(b)) == "410 withdrawn"
  })
}

test "a retry under an idempotency key doesn't undo a later change of the expiry" {
  with_photos(scene => {
    Photos { ann, b, .. } = scene
    with_key = ann.with_header("idempotency-key", "k")
    set_expiry(with_key, b, 72h)
    set_expiry(ann, b, 1h)
    power_loss()
    start([])
    set_expiry(with_key, b, 72h)
    expect open_link(b).text_at("expires_at") == time_at(1h)
  })
}

test "after a kill, an expiry can be changed again and an exclusion lifted" {
  with_photos(scene => {
    Photos { ann, passport, b, c, .. } = scene
    expect open_link(b).status() == 200
    expect patch_expiry(ann, b, "2098-01-01T00:00:00Z").status() == 200
    expect ann.post("/links/{c.id}/withdraw", "").status() == 200
    kill()
    start([])

    listing = open_link(b)
    expect names(listing) == "beach" and listing.int_at("openings_left") == 3
    expect listing.text_at("expires_at") == "2098-01-01T00:00:00.000Z"
    expect refusal(open_link(c)) == "410 withdrawn"
    expect patch_expiry(ann, b, "2099-01-01T00:00:00Z").status() == 200
    expect lift_from(ann, b, passport, confirm: [passport]).status() == 200
    expect names(open_link(b)) == "beach passport"
  })
}
