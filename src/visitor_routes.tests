import tasks
import server/scenarios { anonymous, day, kill, move_clock, start, wait }
import ./helpers {
  add_file, add_folder, jump_to, names, open_link, put_in_trash, refusal, relocate, share, sign_up,
  with_server,
}

with scenarios

test "a visitor gets the folder's items, and nothing about what's around them" {
  with_server(() => {
    ann = sign_up("ann")
    work = add_folder(ann, "root", "work")
    docs = add_folder(ann, work, "docs")
    _ = add_file(ann, docs, "plan")
    draft = add_file(ann, add_folder(ann, docs, "old"), "draft")
    listing = open_link(share(ann, docs, depth: 1))
    expect listing.text_at("name") == "docs" and names(listing) == "old plan"
    expect listing.text_at("items.1.content") == "blob:plan"
    expect listing.int_at("openings_left") == 4
    for hidden in [work, draft, "friend"] { expect not listing.contains(hidden) }
  })
}

test "only a POST of the token opens a link" {
  with_server(() => {
    ann = sign_up("ann")
    link = share(ann, add_folder(ann, "root", "docs"))
    expect anonymous().get("/open/{link.token}").status() == 405
    expect anonymous().post("/open/{link.id}", "").status() == 404
    expect ann.get("/links/{link.id}").int_at("link.openings") == 0
  })
}

test "five openings succeed and the sixth doesn't, even under one idempotency key" {
  with_server(() => {
    ann = sign_up("ann")
    link = share(ann, add_folder(ann, "root", "docs"), max_openings: 5)
    visitor = anonymous().with_header("idempotency-key", "k")
    for left in reverse 0..5 {
      expect visitor.post("/open/{link.token}", "").int_at("openings_left") == left
    }

    expect refusal(visitor.post("/open/{link.token}", "")) == "410 used_up"
    kill()
    start([])
    expect refusal(open_link(link)) == "410 used_up"
    expect ann.get("/links/{link.id}").text_at("link.status") == "used_up"
  })
}

test "of eight visitors at once, exactly five get in" {
  with_server(() => {
    ann = sign_up("ann")
    link = share(ann, add_folder(ann, "root", "docs"), max_openings: 5)
    statuses = simulate(only: [], () => tasks.map_index(8, _ => open_link(link).status()))
    expect statuses.sorted() == [200, 200, 200, 200, 200, 410, 410, 410]
  })
}

test "whatever fails, no more listings are sent than a link allows" {
  with_server(() => {
    ann = sign_up("ann")
    link = share(ann, add_folder(ann, "root", "docs"), max_openings: 2)
    during = simulate(() => tasks.map_index(3, _ => open_link(link)))
    counted = ann.get("/links/{link.id}").int_at("link.openings")
    expect during.count(reply => reply.end is :status(200)) <= counted
    later = tasks.map_index(3, _ => open_link(link))
    expect later.count(reply => reply.status() == 200) == 2 - counted
  })
}

test "a link stops opening when it expires" {
  with_server(() => {
    ann = sign_up("ann")
    link = share(ann, add_folder(ann, "root", "docs"))
    wait(day - 2m)
    expect open_link(link).status() == 200
    wait(2m)
    expect refusal(open_link(link)) == "410 expired"
  })
}

test "a link that told a visitor it had expired stays so, even if the clock is set back at once" {
  with_server(() => {
    ann = sign_up("ann")
    docs = add_folder(ann, "root", "docs")
    link = share(ann, docs)
    is_trashed = each(false, true)
    if is_trashed { put_in_trash(ann, docs) }

    jump_to(day)
    expect refusal(open_link(link)) == "410 expired"
    move_clock(-2h)
    if is_trashed {
      expect relocate(ann, "restore", docs, "root", confirm: [(link, docs)]).status() == 409
      expect relocate(ann, "restore", docs, "root").status() == 200
    }

    expect refusal(open_link(link)) == "410 expired"
  })
}

test "a member's links stop as soon as they leave" {
  with_server(() => {
    ann = sign_up("ann")
    link = share(ann, add_folder(ann, "root", "docs"))

    // Their rows are deleted in the background, which may come after the visitor does.
    simulate(only: [], () => {
      expect ann.delete("/me").status() == 204
      expect open_link(link).status() == 404
    })
  })
}

test "whoever joins under a name that has just left gets nothing of theirs" {
  with_server(() => {
    ann = sign_up("ann")
    photos = add_folder(ann, "root", "Photos")
    link = share(ann, photos)
    expect ann.delete("/me").status() == 204

    newcomer = sign_up("ann")
    expect names(newcomer.get("/items/root/children")) == ""
    expect newcomer.get("/links").int_at("links.size") == 0
    expect newcomer.get("/items/{photos}").status() == 404
    expect open_link(link).status() == 404 and ann.get("/links").status() == 401
  })
}

test "one address gets 120 openings at once, and a call past that uses none" {
  with_server(() => {
    ann = sign_up("ann")
    link = share(ann, add_folder(ann, "root", "docs"), max_openings: 999)
    statuses = List.filled_by(130, _ => open_link(link).status())
    expect statuses[..120].all(status => status == 200) and statuses[120..].has(429)
    expect ann.get("/links/{link.id}").int_at("link.openings")
      == statuses.count(status => status == 200)
  })
}
