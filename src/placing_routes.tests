import json
import tasks
import server/scenarios { TestClient, day, move_clock, wait }
import ./helpers {
  Shared, add_answering, add_file, add_folder, choices, effect_on, exclude_from, gain_counts, names,
  open_link, post_folder, post_link, post_trash, put_in_trash, refusal, relocate, share, shown,
  sign_up, with_server,
}

with scenarios

test "adding to a shared folder asks about each link, and saves nothing until it's answered" {
  with_server(() => {
    ann = sign_up("ann")
    docs = add_folder(ann, "root", "docs")
    (first, second) = (share(ann, docs), share(ann, docs))
    asked = post_folder(ann, docs, "taxes")
    expect refusal(asked) == "409 needs_confirmation"
    expect asked.int_at("preview.links.size") == 2
    expect asked.text_at("preview.links.0.recipient") == "ann's friend"
    expect asked.json_at("preview.links.0.gains") == `["new"]`
    expect asked.text_at("preview.items.0.name") == "taxes"
    expect add_answering(ann, docs, "taxes", confirm: [first]).status() == 409
    expect names(ann.get("/items/{docs}/children")) == ""

    expect add_answering(ann, docs, "taxes", confirm: [first], exclude: [second]).status() == 201
    expect names(open_link(first)) == "taxes" and names(open_link(second)) == ""
  })
}

test "an exclusion beats a confirmation, and hides what's added inside later" {
  with_server(() => {
    ann = sign_up("ann")
    docs = add_folder(ann, "root", "docs")
    link = share(ann, docs)
    taxes = add_answering(ann, docs, "taxes", confirm: [link], exclude: [link]).text_at("id")
    _ = add_file(ann, taxes, "return")
    expect shown(ann, link) == "docs"
  })
}

test "adding doesn't ask about a link that's too shallow, or has ended" {
  with_server(() => {
    ann = sign_up("ann")
    docs = add_folder(ann, "root", "docs")
    inner = add_folder(ann, docs, "inner")
    (shallow, used) = (share(ann, docs, depth: 1), share(ann, docs, max_openings: 1))
    expect open_link(used).status() == 200
    expect post_folder(ann, inner, "taxes").status() == 201
    expect shown(ann, shallow) == "docs inner"
  })
}

// Ann shares docs. Outside it, the folder taxes holds the file return.
data Desk { ann: TestClient, docs: Text, taxes: Text, file: Text, link: Shared }

fn with_desk(scene: fn(Desk)) {
  with_server(() => {
    ann = sign_up("ann")
    (docs, taxes) = (add_folder(ann, "root", "docs"), add_folder(ann, "root", "taxes"))
    scene(Desk { ann, docs, taxes, file: add_file(ann, taxes, "return"), link: share(ann, docs) })
  })
}

fn Desk.whole(self) -> List<(Shared, Text)> { [(@link, @taxes), (@link, @file)] }

test "a move goes ahead only once each gain is confirmed" {
  with_desk(desk => {
    Desk { ann, docs, taxes, link, .. } = desk
    expect effect_on(link, ann.get("/items/{taxes}/move-preview?to={docs}")) == "+taxes +return"
    expect refusal(relocate(ann, "move", taxes, docs)) == "409 needs_confirmation"
    expect relocate(ann, "move", taxes, docs, confirm: [(link, taxes)]).status() == 409
    expect ann.get("/items/{taxes}").text_at("parent") == "root"
    expect relocate(ann, "move", taxes, docs, confirm: desk.whole()).status() == 200
    expect names(open_link(link)) == "taxes return"
  })
}

test "an item that moves out is lost at once, and is asked about if it comes back" {
  with_desk(desk => {
    Desk { ann, docs, taxes, link, .. } = desk
    expect relocate(ann, "move", taxes, docs, confirm: desk.whole()).status() == 200
    expect effect_on(link, ann.get("/items/{taxes}/move-preview?to=root")) == "-taxes -return"
    expect relocate(ann, "move", taxes, "root").status() == 200
    expect names(open_link(link)) == ""
    expect relocate(ann, "move", taxes, docs).status() == 409
  })
}

test "an excluded item stays hidden wherever it goes" {
  with_desk(desk => {
    Desk { ann, docs, taxes, file, link } = desk
    expect relocate(ann, "move", taxes, docs, desk.whole(), exclude: [(link, file)]).status() == 200
    for to in [docs, "root", taxes] {
      expect relocate(ann, "move", file, to).status() == 200
      expect names(open_link(link)) == "taxes"
    }
  })
}

test "excluding a folder answers for what's in it, until that moves out" {
  with_desk(desk => {
    Desk { ann, docs, taxes, file, link } = desk
    expect relocate(ann, "move", taxes, docs, exclude: [(link, taxes)]).status() == 200
    expect names(open_link(link)) == ""
    expect effect_on(link, ann.get("/items/{file}/move-preview?to={docs}")) == "+return"
  })
}

test "moving a folder up asks about what comes within a link's depth" {
  with_desk(desk => {
    Desk { ann, docs, taxes, link, .. } = desk
    inner = add_answering(ann, docs, "inner", confirm: [link]).text_at("id")
    expect relocate(ann, "move", taxes, inner, confirm: desk.whole()).status() == 200
    shallow = share(ann, docs, depth: 2)
    preview = ann.get("/items/{taxes}/move-preview?to={docs}")
    expect effect_on(shallow, preview) == "+return" and effect_on(link, preview) == ""
  })
}

test "a link follows its own folder" {
  with_desk(desk => {
    expect relocate(desk.ann, "move", desk.docs, desk.taxes).status() == 200
    expect shown(desk.ann, desk.link) == "docs"
  })
}

test "a link follows its folder even into one that it excludes, and doesn't show that one" {
  with_desk(desk => {
    Desk { ann, docs, taxes, file, link } = desk
    expect relocate(ann, "move", taxes, docs, exclude: [(link, taxes)]).status() == 200
    expect relocate(ann, "move", taxes, "root").status() == 200
    expect relocate(ann, "move", docs, taxes).status() == 200
    listing = open_link(link)
    expect listing.text_at("name") == "docs"
    expect not listing.contains(taxes) and not listing.contains(file)
  })
}

test "answers to an old preview don't cover a new item or a new link" {
  with_desk(desk => {
    Desk { ann, docs, taxes, .. } = desk
    if each(true, false) { _ = add_file(ann, taxes, "diary") } else { _ = share(ann, docs) }
    expect relocate(ann, "move", taxes, docs, confirm: desk.whole()).status() == 409
  })
}

test "an exclusion that isn't about a gain is refused, and not ignored" {
  with_desk(desk => {
    Desk { ann, docs, taxes, link, .. } = desk
    expect relocate(ann, "move", taxes, docs, desk.whole(), exclude: [(link, docs)]).status() == 409
  })
}

test "an item that's added during a move isn't shown" {
  with_desk(desk => {
    Desk { ann, docs, taxes, link, .. } = desk
    statuses = simulate(only: [], () => tasks.map_index(2, i => {
      if i == 0 { return post_folder(ann, taxes, "diary").status() }
      relocate(ann, "move", taxes, docs, confirm: desk.whole()).status()
    }))

    expect statuses == [201, 409] or statuses == [409, 200]
    expect not open_link(link).contains("diary")
  })
}

test "two moves at once can't put folders inside each other" {
  with_server(() => {
    ann = sign_up("ann")
    ids = [add_folder(ann, "root", "a"), add_folder(ann, "root", "b")]
    expect refusal(relocate(ann, "move", ids[0], ids[0])) == "409 inside_itself"
    statuses = simulate(only: [], () => {
      tasks.map_index(2, i => relocate(ann, "move", ids[i], ids[1 - i]).status())
    })

    expect statuses.sorted() == [200, 409]
  })
}

test "whatever fails, a move and its answers are saved together" {
  with_desk(desk => {
    Desk { ann, docs, taxes, file, link } = desk
    reply =
      simulate(() => relocate(ann, "move", taxes, docs, desk.whole(), exclude: [(link, file)]))
    is_moved = ann.get("/items/{taxes}").text_at("parent") == docs
    expect is_moved or reply.end is not :status(200)
    expect names(open_link(link)) == if is_moved { "taxes" } else { "" }
  })
}

test "a link is paused while its folder is in the trash, and a restore asks about it" {
  with_desk(desk => {
    Desk { ann, docs, taxes, link, .. } = desk
    expect relocate(ann, "move", docs, taxes).status() == 200
    expect effect_on(link, ann.get("/items/{taxes}/trash-preview")) == "-docs"
    put_in_trash(ann, taxes)
    expect names(ann.get("/items/trash/children")) == "taxes"
    expect refusal(open_link(link)) == "410 unavailable"

    expect effect_on(link, ann.get("/items/{taxes}/restore-preview")) == "+docs"
    expect refusal(ann.post("/items/{taxes}/restore", `{}`)) == "409 needs_confirmation"
    expect relocate(ann, "restore", taxes, "root", confirm: [(link, docs)]).status() == 200
    expect open_link(link).int_at("openings_left") == 4
  })
}

test "a restore asks about a link that was made in the meantime" {
  with_desk(desk => {
    Desk { ann, taxes, file, .. } = desk
    put_in_trash(ann, file)
    later = share(ann, taxes)
    expect effect_on(later, ann.get("/items/{file}/restore-preview")) == "+return"
    expect relocate(ann, "restore", file, taxes, exclude: [(later, file)]).status() == 200
    expect shown(ann, later) == "taxes"
  })
}

test "a restore doesn't revive a link that ended before or during its time in the trash" {
  with_desk(desk => {
    Desk { ann, docs, link, .. } = desk
    (ending, ends_first) = (each("expired", "withdrawn"), each(true, false))
    if not ends_first { put_in_trash(ann, docs) }
    if ending == "expired" { wait(day) } else { _ = ann.post("/links/{link.id}/withdraw", "") }
    if ends_first { put_in_trash(ann, docs) }

    expect ann.get("/items/{docs}/restore-preview").int_at("links.size") == 0
    expect relocate(ann, "restore", docs, "root", confirm: [(link, docs)]).status() == 409
    expect ann.post("/items/{docs}/restore", `{}`).text_at("parent") == "root"
    expect refusal(open_link(link)) == "410 {ending}"
    move_clock(-2h)
    expect refusal(open_link(link)) == "410 {ending}"
  })
}

test "excluding a link's own folder withdraws the link" {
  with_desk(desk => {
    Desk { ann, docs, link, .. } = desk
    put_in_trash(ann, docs)
    expect relocate(ann, "restore", docs, "root", exclude: [(link, docs)]).status() == 200
    expect refusal(open_link(link)) == "410 withdrawn"
  })
}

test "only a restore gets an item out of the trash, and nothing can be put in a trashed folder" {
  with_desk(desk => {
    Desk { ann, docs, taxes, file, .. } = desk
    expect refusal(relocate(ann, "restore", file, "root")) == "409 not_in_trash"
    expect relocate(ann, "move", file, "trash").status() == 404
    put_in_trash(ann, taxes)
    for reply in [
      relocate(ann, "move", file, "root"),
      relocate(ann, "move", docs, taxes),
      relocate(ann, "restore", taxes, taxes),
      post_trash(ann, file),
      post_folder(ann, taxes, "more"),
      post_link(ann, taxes),
    ] {
      expect refusal(reply) == "409 in_trash"
    }
  })
}

test "an item whose folder is in the trash has to be given another" {
  with_desk(desk => {
    Desk { ann, taxes, file, .. } = desk
    if each(true, false) { put_in_trash(ann, file) }
    put_in_trash(ann, taxes)
    expect refusal(ann.post("/items/{file}/restore", `{}`)) == "409 needs_folder"
    expect relocate(ann, "restore", file, "root").text_at("parent") == "root"
  })
}

test "deleting from the trash removes what's inside, and withdraws its links" {
  with_desk(desk => {
    Desk { ann, docs, taxes, file, link } = desk
    inner = share(ann, taxes)
    expect refusal(ann.delete("/items/{taxes}")) == "409 not_in_trash"
    expect relocate(ann, "move", taxes, docs, confirm: desk.whole()).status() == 200
    put_in_trash(ann, taxes)
    expect ann.delete("/items/{taxes}").status() == 204
    expect ann.get("/items/{file}").status() == 404
    expect refusal(open_link(inner)) == "410 withdrawn"
    expect open_link(link).status() == 200
  })
}

test "an item whose folder was deleted has to be given another" {
  with_desk(desk => {
    Desk { ann, taxes, file, .. } = desk
    for id in [file, taxes] { put_in_trash(ann, id) }
    expect ann.delete("/items/{taxes}").status() == 204
    expect refusal(ann.post("/items/{file}/restore", `{}`)) == "409 needs_folder"
  })
}

test "nobody can confirm their own item for another member's link" {
  with_desk(desk => {
    bo = sign_up("bo")
    file = add_file(bo, "root", "spam")
    expect relocate(bo, "move", file, desk.docs, confirm: [(desk.link, file)]).status() == 404
    expect relocate(bo, "move", file, "root", confirm: [(desk.link, file)]).status() == 409
  })
}

// The access test wants a POST /items that works with answers about two items, and there's none.
test "an addition can't answer for any item but itself, or for another member's link" {
  with_desk(desk => {
    Desk { ann, docs, taxes, link, .. } = desk
    bo = sign_up("bo")
    photos = add_folder(bo, "root", "photos")
    his = share(bo, photos)
    stray = each((link, taxes), (link, docs), (link, photos), (his, "new"), (his, photos))
    body = json.object()
      .put("parent", docs)
      .put("name", "diary")
      .put("kind", "folder")
      .put(each("confirm", "exclude"), choices([(link, "new"), stray]))
    asked = ann.post("/items", body.finish())
    expect refusal(asked) == "409 needs_confirmation" and not asked.contains(his.id)
    expect shown(ann, link) == "docs" and shown(bo, his) == "photos"
  })
}

// Returns a new folder in the root, and the ids of it and its 199 files.
fn add_folder_of_199(owner: TestClient, name: Str) -> (Text, List<Text>) {
  folder = add_folder(owner, "root", name)
  (folder, List.filled_by(199, _ => add_file(owner, folder, "photo")) + [folder])
}

test "a restore that was previewed is refused for the quota, until a link makes way" {
  set_time_limit(5m)
  with_server(() => {
    ann = sign_up("ann")
    (old_folder, ids) = add_folder_of_199(ann, "Old")
    old_links = List.filled_by(300, _ => share(ann, old_folder, depth: 1))
    put_in_trash(ann, old_folder)
    (new_folder, _) = add_folder_of_199(ann, "New")
    new_links = List.filled_by(201, _ => share(ann, new_folder, depth: 1))

    preview = ann.get("/items/{old_folder}/restore-preview")
    expect preview.status() == 200 and gain_counts(preview) == List<Int>.filled(300, 200)
    gains = old_links.flat_map(link => ids.map(id => (link, id)))
    expect refusal(relocate(ann, "restore", old_folder, "root", confirm: gains)) == "409 conflict"
    expect refusal(open_link(old_links[0])) == "410 unavailable"

    expect ann.post("/links/{new_links[0].id}/withdraw", "").status() == 200
    expect relocate(ann, "restore", old_folder, "root", confirm: gains).status() == 200
    expect open_link(old_links[0]).int_at("items.size") == 199
  })
}

test "a move can be too much to review whatever its answers exclude, unless that's done first" {
  set_time_limit(5m)
  with_server(() => {
    ann = sign_up("ann")
    photos = add_folder(ann, "root", "Photos")
    links = List.filled_by(501, _ => share(ann, photos, depth: 2))
    (trip, _) = add_folder_of_199(ann, "Trip")
    from_all = links.map(link => (link, trip))
    expect refusal(relocate(ann, "move", trip, photos, exclude: from_all))
      == "409 too_much_to_review"
    expect ann.get("/items/{trip}").text_at("parent") == "root"

    expect exclude_from(ann, links[0], [trip]).status() == 200
    expect relocate(ann, "move", trip, photos, exclude: from_all[1..]).status() == 200
    expect names(open_link(links[0])) == "" and names(open_link(links[500])) == ""
  })
}

test "what's too deep for a link to show doesn't make a move too much to review" {
  set_time_limit(5m)
  with_server(() => {
    ann = sign_up("ann")
    photos = add_folder(ann, "root", "Photos")
    links = List.filled_by(501, _ => share(ann, photos, depth: 1))
    (trip, _) = add_folder_of_199(ann, "Trip")
    from_all = links.map(link => (link, trip))
    expect relocate(ann, "move", trip, photos, exclude: from_all).status() == 200
    expect names(open_link(links[0])) == "" and names(open_link(links[500])) == ""
  })
}
