import server/scenarios { checkpoint, wait }
import ./helpers { Shared, open_link, patch_expiry, time_at, with_album }

with scenarios

test "a token that's sent in place of an id gets 404, and isn't logged" {
  with_album(album => {
    (ann, link) = (album.ann, album.b)
    since = checkpoint()
    replies = [
      ann.post("/links/{link.token}/withdraw", ""),
      ann.delete("/links/{link.token}"),
      ann.get("/links/{link.token}"),
      ann.post("/items/{link.token}/trash", ""),
      patch_expiry(ann, Shared { ..link, id: link.token }, time_at(72h)),
    ]

    expect replies.all(reply => reply.status() == 404) and open_link(link).status() == 200
    expect ann.post("/links/{link.id}/withdraw", "").status() == 200
    wait(10s)
    expect since.was_logged(link.id) and not since.was_logged(link.token)
  })
}
