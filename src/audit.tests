import json
import server/scenarios {
  DiskFault, anonymous, becomes_true, checkpoint, fill_in_path, served_routes, set_disk_fault,
  stored_rows, wait,
}
import ./helpers {
  Album, Shared, add_folder, open_link, patch_expiry, post_trash, share, sign_up, time_at,
  with_album,
}

with scenarios

test "a token that's sent in place of an id gets 404, and isn't logged" {
  with_album(album => {
    (ann, link) = (album.ann, album.b)
    since = checkpoint()
    replies = [
      ann.post("/links/{link.token}/withdraw", ""),
      ann.delete("/links/{link.token}"),
      ann.get("/links/{link.token}"),
      post_trash(ann, link.token),
      patch_expiry(ann, Shared { ..link, id: link.token }, time_at(72h)),
    ]

    expect replies.all(reply => reply.status() == 404) and open_link(link).status() == 200
    expect ann.post("/links/{link.id}/withdraw", "").status() == 200
    wait(10s)
    expect since.was_logged(link.id) and not since.was_logged(link.token)
  })
}

// Bodies that have `id` in each place that takes one, and in places that don't.
fn bodies_with(id: Str, album: Album) -> List<Text> {
  terms = `"recipient":"Bo","expires_at":"2099-01-01T00:00:00Z","depth":1,"max_openings":1`
  shapes = [
    "",
    `{}`,
    `{"ID":"ID"}`,
    `{"name":"ID"}`,
    `{"expires_at":"ID"}`,
    `{"expires_at":"2099-01-01T00:00:00Z"}`,
    `{"parent":"ID","name":"a","kind":"folder"}`,
    `{"parent":"ITEM","name":"a","kind":"folder","confirm":{"ID":["ID"]}}`,
    `{"to":"ID"}`,
    `{"to":"ITEM","confirm":{"ID":["ID"]},"exclude":{"ID":["ID"]}}`,
    `{"to":"ITEM","confirm":{"ID":7}}`,
    `{"to":"ITEM","exclude":{"ID":[],"ID":[]}}`,
    `{"item":"ID"}`,
    `{"items":["ID"]}`,
    `{"folder":"ID",TERMS}`,
    `{"folder":"ITEM","exclude":["ID"],TERMS}`,
  ]

  shapes.map(
    shape => shape.replace("ID", id).replace("ITEM", album.private).replace("TERMS", terms)
  )
}

type Sender = owner | other_member | stranger

test "no route logs a token, wherever it's sent and whoever sends it" {
  set_time_limit(5m)
  (sender, disk) = (each(Sender.all), each(DiskFault.ok, DiskFault.full))
  with_album(album => {
    client = match sender {
      :owner => album.ann
      :other_member => sign_up("bo")
      :stranger => anonymous()
    }

    token = album.b.token
    since = checkpoint()
    for (method, pattern) in served_routes() {
      if pattern == "/logout" or pattern == "/me" { continue }
      set_disk_fault(:ok, optional: true)
      wait(1m)
      folder = add_folder(album.ann, "root", "docs")
      own_id = if pattern.starts_with("/links") { share(album.ann, folder).id } else { folder }
      set_disk_fault(disk, optional: true)
      for path in fill_in_path(pattern, [token, own_id]) {
        if method == "GET" {
          _ = client.get("{path}?to={token}&item={token}&from={token}")
        } else {
          for body in bodies_with(token, album) { _ = client.call(method, path, body) }
        }
      }
    }

    for path in ["/{token}", "/links/{token}/nothing", "/open/{token}"] { _ = client.put(path, "") }
    wait(10s)
    expect since.places_reached(token) == []
  })
}

test "each write to a link or an item logs its id, with its route and its caller" {
  with_album(album => {
    Album { ann, tax, c, .. } = album
    member = stored_rows("links")[0].key.split('"').list()[1]
    writes: List<(Text, Text, Text)> = [
      ("PATCH /items/:id", tax, `{"name":"taxes"}`),
      ("POST /items/:id/move", tax, `{"to":"root"}`),
      ("POST /items/:id/trash", tax, ""),
      ("POST /items/:id/restore", tax, `{}`),
      ("POST /items/:id/trash", tax, ""),
      ("DELETE /items/:id", tax, ""),
      ("POST /links/:id/exclude", c.id, json.object().put("items", [album.beach]).finish()),
      ("POST /links/:id/lift", c.id, json.object().put("item", album.beach).finish()),
      ("PATCH /links/:id", c.id, `{"expires_at":"2099-01-01T00:00:00Z"}`),
      ("POST /links/:id/withdraw", c.id, ""),
      ("DELETE /links/:id", c.id, ""),
    ]

    for (route, id, body) in writes {
      since = checkpoint()
      (method, pattern) = route.cut(' ')
      expect ann.call(method, (pattern else "").replace(":id", id), body).status() < 300
      expect becomes_true(5s, () => {
        since.log_lines().any(line => line.contains("{route} caller {member} on {id}"))
      })
    }

    // A new route has to be added above.
    for (method, pattern) in served_routes() {
      if method != "GET" and pattern.contains(":id") {
        expect writes.any(write => write.0 == "{method} {pattern}")
      }
    }
  })
}
