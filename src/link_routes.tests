import server/scenarios {
  becomes_true, day, kill, move_clock, set_disk_fault, start, stored_rows, wait,
}
import ./helpers {
  Album, add_file, add_folder, exclude_from, jump_to, open_link, post_link, put_in_trash, refusal,
  share, shown, sign_up, with_album, with_server,
}

with scenarios

test "a link shows its folder, down to its depth" {
  with_server(() => {
    ann = sign_up("ann")
    docs = add_folder(ann, "root", "docs")
    _ = add_file(ann, "root", "diary")
    _ = add_file(ann, docs, "plan")
    _ = add_file(ann, add_folder(ann, docs, "old"), "draft")
    expect shown(ann, share(ann, docs, depth: 1)) == "docs old plan"
    expect shown(ann, share(ann, docs, depth: 2)) == "docs old plan draft"
    expect shown(ann, share(ann, docs, depth: Int.max_value())) == "docs old plan draft"
    expect ann.get("/links").int_at("links.size") == 3
  })
}

test "a link needs one of the member's own folders, and limits that allow something" {
  with_server(() => {
    (ann, bo) = (sign_up("ann"), sign_up("bo"))
    docs = add_folder(ann, "root", "docs")
    expect post_link(bo, docs).status() == 404
    expect refusal(post_link(ann, add_file(ann, docs, "plan"))) == "409 not_a_folder"
    expect refusal(post_link(ann, "root")) == "409 is_root"
    expect post_link(ann, docs, depth: 0).status() == 400
    expect post_link(ann, docs, max_openings: 0).status() == 400
    expect post_link(ann, docs, expires_at: "2027-03-01T08:00:00Z").status() == 400
    expect post_link(ann, docs, expires_at: "9999-12-31T23:59:59Z").status() == 201
  })
}

test "a token is shown only once" {
  with_server(() => {
    ann = sign_up("ann")
    docs = add_folder(ann, "root", "docs")
    with_key = ann.with_header("idempotency-key", "k")
    link = share(with_key, docs)
    expect refusal(post_link(with_key, docs)) == "409 already_done"
    expect not post_link(with_key, docs).body.contains(`"token"`)
    expect ann.get("/links").int_at("links.size") == 1
    expect not ann.get("/links").contains(link.token)
    expect not ann.get("/links/{link.id}").contains(link.token)
  })
}

test "a withdrawn link stops at once, and can be deleted" {
  with_server(() => {
    ann = sign_up("ann")
    docs = add_folder(ann, "root", "docs")
    (link, other) = (share(ann, docs), share(ann, docs))
    for _ in 0..2 {
      expect ann.post("/links/{link.id}/withdraw", "").text_at("status") == "withdrawn"
    }

    expect refusal(open_link(link)) == "410 withdrawn" and shown(ann, link) == ""
    expect ann.delete("/links/{link.id}").status() == 204
    expect open_link(link).status() == 404
    expect open_link(other).status() == 200
  })
}

test "an expired link stays expired, even if it's withdrawn or the clock is set back" {
  with_server(() => {
    ann = sign_up("ann")
    link = share(ann, add_folder(ann, "root", "docs"))
    wait(day + 5m)
    move_clock(-2h)
    expect refusal(open_link(link)) == "410 expired"
    expect ann.post("/links/{link.id}/withdraw", "").text_at("status") == "expired"
  })
}

test "an ended link lists nothing while its rows are swept, and a restart goes on with them" {
  is_deleted = each(false, true)
  with_server(() => {
    ann = sign_up("ann")
    docs = add_folder(ann, "root", "docs")
    for _ in 0..299 { _ = add_file(ann, docs, "plan") }
    (link, other) = (share(ann, docs), share(ann, docs))

    set_disk_fault(:slow(1s))
    if is_deleted {
      expect ann.delete("/links/{link.id}").status() == 204
    } else {
      expect ann.post("/links/{link.id}/withdraw", "").status() == 200
      expect shown(ann, link) == ""
    }

    expect ann.get("/items/{docs}/links").int_at("links.size") == 1
    expect ann.get("/items/{docs}/trash-preview").int_at("links.size") == 1
    kill()
    expect stored_rows("sights.rows").size > 300

    set_disk_fault(:ok)
    start([])
    move_clock(-day)
    expect open_link(link).status() == if is_deleted { 404 } else { 410 }
    expect becomes_true(10s, () => stored_rows("sights.leftovers").is_empty())
    expect stored_rows("sights.rows").size == 300 and open_link(other).int_at("items.size") == 299
  })
}

test "links are listed oldest first" {
  with_server(() => {
    ann = sign_up("ann")
    docs = add_folder(ann, "root", "docs")
    made = List.filled_by(6, _ => share(ann, docs).id)
    listed = ann.get("/links")
    expect List.filled_by(6, i => listed.text_at("links.{i}.id")) == made
  })
}

// The links that show an item, as in "B4 C5".
fn Album.links_of(self, item: Str) -> Text {
  reply = @ann.get("/items/{item}/links")
  letters = Map.of_pairs([(@b.id, "B"), (@c.id, "C")])
  List
    .filled_by(Size(reply.int_at("links.size")), i => {
      "{letters[reply.text_at("links.{i}.id")]}{reply.int_at("links.{i}.shows")}"
    })
    .join(" ")
}

test "an item's links say how much of it each shows" {
  with_album(album => {
    Album { ann, photos, trip, visa, tax, .. } = album
    expect album.links_of(trip) == "B4 C5"
    expect album.links_of(photos) == "B6 C5" and album.links_of("root") == "B6 C5"
    expect album.links_of(visa) == "C1" and album.links_of(tax) == ""
    put_in_trash(ann, trip)
    expect album.links_of(photos) == "B2"
    expect album.links_of(trip) == "" and album.links_of("trash") == ""
  })
}

test "an item's links leave out what's excluded, and links that have just expired" {
  with_album(album => {
    Album { ann, trip, scans, visa, c, .. } = album
    expect exclude_from(ann, c, [scans]).status() == 200
    expect album.links_of(trip) == "B4 C3" and album.links_of(visa) == ""
    jump_to(day)
    expect album.links_of(trip) == ""
  })
}

test "only its owner can ask for an item's links" {
  with_album(album => {
    bo = sign_up("bo")
    expect bo.get("/items/{album.trip}/links").status() == 404
    expect bo.get("/items/root/links").int_at("links.size") == 0
    expect album.ann.get("/items/nothing/links").status() == 404
  })
}

test "an item's links come in full pages, past those that don't show it" {
  with_album(album => {
    Album { ann, photos, private, .. } = album
    made = [private, photos, photos, private, private, photos].map(folder => share(ann, folder).id)
    first = ann.get("/items/{private}/links?limit=2")
    expect first.text_at("links.0.id") == made[0] and first.text_at("links.1.id") == made[3]

    described = ann.get("/links/{made[4]}").json_at("link").trim_suffix("}")
    last = ann.get("/items/{private}/links?limit=1&from={first.text_at("next")}")
    expect last.body == `{"links":[` + described + `,"shows":2}]}`
  })
}

test "an ended link counts toward the 1,000 until it's deleted" {
  set_time_limit(120s)
  with_server(() => {
    ann = sign_up("ann")
    docs = add_folder(ann, "root", "docs")
    links = List.filled_by(1_000, _ => share(ann, docs))
    expect refusal(post_link(ann, docs)) == "409 conflict"
    expect ann.post("/links/{links[0].id}/withdraw", "").status() == 200
    expect refusal(post_link(ann, docs)) == "409 conflict"
    expect ann.delete("/links/{links[0].id}").status() == 204
    expect post_link(ann, docs).status() == 201
  })
}

test "a recipient and a page have limits, and an expiry comes back in UTC" {
  with_server(() => {
    ann = sign_up("ann")
    docs = add_folder(ann, "root", "docs")
    for (recipient, status) in [("r".repeat(255), 201), ("r".repeat(256), 400), (" ", 400)] {
      expect post_link(ann, docs, recipient: recipient).status() == status
    }

    for (limit, status) in [(1_000, 200), (0, 400), (1_001, 400)] {
      expect ann.get("/links?limit={limit}").status() == status
    }

    made = post_link(ann, docs, expires_at: "2099-01-01T00:00:00+02:00")
    expect made.text_at("expires_at") == "2098-12-31T22:00:00.000Z"
  })
}
