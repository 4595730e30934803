import json
import tasks
import server/scenarios { Reply, TestClient, day, kill, move_clock, start, wait }
import ./helpers {
  Album, Shared, add_file, add_folder, choices, each_way_except, effect_on, end_link, exclude_from,
  excluded, get_lift_preview, lift_from, open_link, post_folder, post_link, put_in_trash, refusal,
  relocate, share, sign_up, sorted_names, with_album,
}

with scenarios

fn visit(link: Shared) -> Text { sorted_names(open_link(link), "items") }

fn Album.exclude(self, link: Shared, items: [Text]) {
  expect exclude_from(@ann, link, items).status() == 200
}

test "excluding hides an item from that link alone, and uses no opening" {
  with_album(album => {
    Album { ann, passport, b, c, .. } = album
    reply = exclude_from(ann, b, [passport])
    expect reply.status() == 200 and reply.text_at("id") == b.id and reply.int_at("openings") == 0
    expect visit(b) == "Scans Trip beach map" and visit(c) == "Scans map passport visa"
    for again in [List<Text>(), [passport], [passport, passport]] { album.exclude(b, again) }
    kill()
    start([])
    expect visit(b) == "Scans Trip beach map"
    expect excluded(ann, b) == "passport" and excluded(ann, c) == ""
  })
}

test "an exclusion is listed wherever its item is now, until that's deleted for good" {
  with_album(album => {
    Album { ann, photos, trip, passport, private, tax, b, .. } = album
    expect relocate(ann, "move", private, photos, [(b, private)], [(b, tax)]).status() == 200
    album.exclude(b, [trip, passport])
    put_in_trash(ann, trip)
    expect excluded(ann, b) == "Trip passport tax"
    expect ann.delete("/items/{trip}").status() == 204
    expect ann.get("/links/{b.id}").json_at("excluded") == "[{ann.get("/items/{tax}").body}]"
  })
}

test "excluding a folder hides what's inside it, which is asked about if it moves out" {
  with_album(album => {
    Album { ann, photos, trip, map, b, .. } = album
    album.exclude(b, [trip])
    expect visit(b) == "beach"
    expect effect_on(b, ann.get("/items/{map}/move-preview?to={photos}")) == "+map"
  })
}

test "an item that's outside the link, too deep or in the trash can be barred ahead of time" {
  with_album(album => {
    Album { ann, photos, beach, visa, tax, b, .. } = album
    put_in_trash(ann, beach)
    album.exclude(b, [tax, visa, beach])
    expect relocate(ann, "move", tax, photos).status() == 200
    expect relocate(ann, "restore", beach, photos).status() == 200
    expect relocate(ann, "move", visa, photos).status() == 200
    expect visit(b) == "Scans Trip map passport"
  })
}

test "an item can be excluded while the link's folder is in the trash" {
  with_album(album => {
    Album { ann, photos, trip, b, c, .. } = album
    put_in_trash(ann, photos)
    album.exclude(b, [trip])
    expect refusal(exclude_from(ann, c, [photos])) == "409 holds_link_folder"
    preview = ann.get("/items/{photos}/restore-preview")
    expect effect_on(b, preview) == "+Photos +beach"
    expect effect_on(c, preview) == "+Trip +Scans +map +passport +visa"
  })
}

test "a refused exclusion hides nothing" {
  with_album(album => {
    Album { ann, photos, trip, map, c, .. } = album
    for holder in [trip, photos] {
      expect refusal(exclude_from(ann, c, [map, holder])) == "409 holds_link_folder"
    }

    bo = sign_up("bo")
    his = add_file(bo, "root", "spam")
    for unknown in ["nothing", "", "x".repeat(100_000), "root", "trash", his] {
      expect exclude_from(ann, c, [map, unknown]).status() == 404
      expect exclude_from(ann, c, [trip, unknown]).status() == 404
    }

    for item in [map, his] { expect exclude_from(bo, c, [item]).status() == 404 }
    expect ann.post("/links/{c.id}/exclude", `{}`).status() == 400
    expect visit(c) == "Scans map passport visa" and excluded(ann, c) == ""
  })
}

test "a folder that has come to hold the link's is refused, even if it's already excluded" {
  with_album(album => {
    Album { ann, photos, private, b, .. } = album
    album.exclude(b, [private])
    expect relocate(ann, "move", photos, private).status() == 200
    expect refusal(exclude_from(ann, b, [private])) == "409 holds_link_folder"
  })
}

test "a new link never shows what it excludes from the start" {
  with_album(album => {
    Album { ann, trip, passport, scans, .. } = album
    link = share(ann, trip, depth: 2, exclude: [passport, scans, passport])
    expect visit(link) == "map" and excluded(ann, link) == "Scans passport"
  })
}

test "no link is made if one of its exclusions is refused" {
  with_album(album => {
    Album { ann, photos, trip, map, .. } = album
    for holder in [trip, photos] {
      expect refusal(post_link(ann, trip, exclude: [map, holder])) == "409 holds_link_folder"
    }

    his = add_file(sign_up("bo"), "root", "spam")
    for unknown in ["nothing", "root", "trash", his] {
      expect post_link(ann, trip, exclude: [map, unknown]).status() == 404
    }

    expect ann.get("/links").int_at("links.size") == 2
  })
}

test "a link that has ended is refused, whatever items are named" {
  with_album(album => {
    Album { ann, trip, map, c, .. } = album
    album.exclude(c, [map])
    end_link(ann, c, each_way_except(:deleted))
    expect refusal(exclude_from(ann, c, [])) == "409 link_ended"
    for item in [map, trip, "root", "nothing"] {
      expect refusal(exclude_from(ann, c, [item])) == "409 link_ended"
      expect refusal(get_lift_preview(ann, c, item)) == "409 link_ended"
      expect refusal(lift_from(ann, c, item)) == "409 link_ended"
    }
  })
}

test "a link that has ended lists no exclusions" {
  with_album(album => {
    album.exclude(album.c, [album.map])
    end_link(album.ann, album.c, each_way_except(:deleted))
    expect excluded(album.ann, album.c) == ""
  })
}

test "whatever fails, an exclusion is saved whole, and always if it was acknowledged" {
  with_album(album => {
    Album { ann, beach, trip, b, .. } = album
    reply = simulate(() => exclude_from(ann, b, [beach, trip]))
    seen = visit(b)
    expect seen == "" or (seen == "Scans Trip beach map passport" and reply.end is not :status(200))
  })
}

test "an item that's excluded while it's being moved in ends up hidden" {
  with_album(album => {
    Album { ann, photos, tax, b, .. } = album
    statuses = simulate(only: [], () => tasks.map_index(2, i => {
      if i == 0 { return exclude_from(ann, b, [tax]).status() }
      relocate(ann, "move", tax, photos, confirm: [(b, tax)]).status()
    }))

    expect statuses == [200, 200] or statuses == [200, 409]
    expect not open_link(b).contains(tax)
  })
}

test "a lift's preview stops at the link's depth and at other exclusions, and changes nothing" {
  with_album(album => {
    Album { ann, trip, passport, b, .. } = album
    album.exclude(b, [passport, trip])
    preview = get_lift_preview(ann, b, trip)
    expect effect_on(b, preview) == "+Trip +Scans +map" and preview.int_at("links.size") == 1
    expect visit(b) == "beach" and excluded(ann, b) == "Trip passport"
  })
}

// Excludes an item from link B, and leaves it where B wouldn't show it anyway.
fn Album.exclude_out_of_reach(self) -> Text {
  (item, trashed) = each((@tax, ""), (@visa, ""), (@beach, @beach), (@beach, @photos))

  @exclude(@b, [item])
  if not trashed.is_empty() { put_in_trash(@ann, trashed) }
  item
}

test "a lift asks nothing if the item is outside the link, too deep or in the trash" {
  with_album(album => {
    Album { ann, b, .. } = album
    item = album.exclude_out_of_reach()
    expect get_lift_preview(ann, b, item).body == `{"links":[],"items":[]}`
    expect refusal(lift_from(ann, b, item, exclude: [item])) == "409 needs_confirmation"
    expect lift_from(ann, b, item).status() == 200
    expect excluded(ann, b) == "" and not ann.get("/links/{b.id}").contains(item)
  })
}

test "only an item that's itself excluded can be lifted, and only by its owner" {
  with_album(album => {
    Album { ann, photos, beach, trip, map, b, c, .. } = album
    album.exclude(b, [trip])
    bo = sign_up("bo")
    his = add_file(bo, "root", "spam")
    for (member, link, item, refused) in [
      (ann, b, map, "409 not_excluded"),
      (ann, b, beach, "409 not_excluded"),
      (ann, b, photos, "409 not_excluded"),
      (ann, c, trip, "409 not_excluded"),
      (ann, b, "root", "404 not_found"),
      (ann, b, "trash", "404 not_found"),
      (ann, b, "nothing", "404 not_found"),
      (ann, b, his, "404 not_found"),
      (bo, b, trip, "404 not_found"),
      (bo, c, map, "404 not_found"),
    ] {
      expect refusal(get_lift_preview(member, link, item)) == refused
      expect refusal(lift_from(member, link, item)) == refused
    }
  })
}

test "a lift asks about what the link showed before, and what was put inside since" {
  with_album(album => {
    Album { ann, trip, map, passport, scans, b, c, .. } = album
    album.exclude(b, [passport, trip])
    adding = json.object()
      .put("parent", trip)
      .put("name", "note")
      .put("kind", "file")
      .put("content", "blob:note")
    asked = ann.post("/items", adding.finish())
    expect asked.int_at("preview.links.size") == 1 and asked.text_at("preview.links.0.id") == c.id
    note = ann.post("/items", adding.put("confirm", choices([(c, "new")])).finish()).text_at("id")
    preview = get_lift_preview(ann, b, trip)
    expect effect_on(b, preview) == "+Trip +Scans +map +note"

    partial = lift_from(ann, b, trip, confirm: [trip, map, scans])
    expect refusal(partial) == "409 needs_confirmation"
      and partial.json_at("preview") == preview.body
    expect visit(b) == "beach"

    lifted = lift_from(ann, b, trip, confirm: [trip, map, scans], exclude: [note])
    expect lifted.status() == 200
      and lifted.text_at("id") == b.id
      and lifted.int_at("openings") == 1
    expect visit(b) == "Scans Trip beach map" and excluded(ann, b) == "note passport"
  })
}

test "an item that was barred ahead of time shows once it's lifted and confirmed" {
  with_album(album => {
    Album { ann, photos, private, tax, b, .. } = album
    album.exclude(b, [tax])
    expect effect_on(b, ann.get("/items/{private}/move-preview?to={photos}")) == "+Private"
    expect relocate(ann, "move", private, photos, confirm: [(b, private)]).status() == 200
    asked = lift_from(ann, b, tax)
    expect refusal(asked) == "409 needs_confirmation"
    expect asked.json_at("preview.links.0.gains") == json.encode([tax])
    expect lift_from(ann, b, tax, confirm: [tax]).status() == 200
    expect visit(b) == "Private Scans Trip beach map passport tax"
  })
}

test "an item that's lifted inside an excluded folder stays hidden, and is asked about later" {
  with_album(album => {
    Album { ann, trip, passport, b, .. } = album
    album.exclude(b, [passport, trip])
    expect lift_from(ann, b, passport).status() == 200 and visit(b) == "beach"
    expect effect_on(b, get_lift_preview(ann, b, trip)) == "+Trip +Scans +map +passport"
  })
}

test "if a lift's answers exclude the item itself, it stays excluded" {
  with_album(album => {
    Album { ann, trip, map, b, .. } = album
    album.exclude(b, [trip])
    expect lift_from(ann, b, trip, confirm: [trip], exclude: [trip, map]).status() == 200
    expect visit(b) == "beach" and excluded(ann, b) == "Trip map"
  })
}

test "an exclusion from a move can be lifted after a restart, from one link alone, time after time" {
  with_album(album => {
    Album { ann, trip, tax, b, c, .. } = album
    expect relocate(ann, "move", tax, trip, exclude: [(b, tax), (c, tax)]).status() == 200
    kill()
    start([])
    for _ in 0..2 {
      expect lift_from(ann, b, tax, confirm: [tax]).status() == 200
      expect open_link(b).contains(tax) and excluded(ann, c) == "tax"
      expect refusal(lift_from(ann, b, tax, confirm: [tax])) == "409 not_excluded"
      album.exclude(b, [tax])
    }
  })
}

// The access test wants a lift that works with answers about two links, and there's none.
test "a lift's answers can't name another link, or an item that it wouldn't show" {
  with_album(album => {
    Album { ann, beach, passport, tax, b, c, .. } = album
    for link in [b, c] { album.exclude(link, [passport]) }
    bo = sign_up("bo")
    his = share(bo, add_folder(bo, "root", "photos"))
    for stray in [(c, passport), (his, passport), (b, beach), (b, tax), (b, "nothing")] {
      for answer in ["confirm", "exclude"] {
        body = json.object().put("item", passport).put(answer, choices([(b, passport), stray]))
        asked = ann.post("/links/{b.id}/lift", body.finish())
        expect refusal(asked) == "409 needs_confirmation" and not asked.contains(his.id)
      }
    }

    expect excluded(ann, b) == "passport" and excluded(ann, c) == "passport"
  })
}

test "an item that's added during a lift isn't shown" {
  with_album(album => {
    Album { ann, scans, visa, c, .. } = album
    album.exclude(c, [scans])
    statuses = simulate(only: [], () => tasks.map_index(2, i => {
      if i == 0 { return post_folder(ann, scans, "diary").status() }
      lift_from(ann, c, scans, confirm: [scans, visa]).status()
    }))

    expect statuses == [201, 409] or statuses == [409, 200]
    expect not open_link(c).contains("diary")
  })
}

test "whatever fails, a lift and its answers are saved together" {
  with_album(album => {
    Album { ann, scans, visa, c, .. } = album
    album.exclude(c, [scans])
    reply = simulate(() => lift_from(ann, c, scans, confirm: [scans], exclude: [visa]))
    after = (visit(c), excluded(ann, c))
    expect after == ("Scans map passport", "visa")
      or (after == ("map passport", "Scans") and reply.end is not :status(200))
  })
}
