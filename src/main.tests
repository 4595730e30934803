// Tests of the whole server, which find each route by themselves.
import server/access_test { Customer }
import server/request_search
import server/scenarios { TestClient, anonymous, as_user, day, move_clock, wait }
import server/two_worlds
import ./helpers {
  Shared, add_answering, add_file, add_folder, exclude_from, get_lift_preview, lift_from, names,
  open_link, patch_expiry, post_folder, post_link, put_in_trash, refusal, relocate, share, sign_up,
  time_at, with_server,
}

with scenarios

fn log_in(name: Str) -> TestClient {
  as_user(name)
    .with_login(anonymous().post("/login", "name={name}&password={name}+password", :form))
}

// The tests below copy these requests, so send one here for a route that they can't work out.
fn set_up_customer(name: Str) -> Customer {
  (owner, spare) = (sign_up(name), log_in(name))
  docs = add_folder(owner, "root", "{name} docs")
  plan = add_file(owner, "root", "{name} plan")
  put_in_trash(owner, plan)
  _ = relocate(owner, "restore", plan, "root")
  _ = relocate(owner, "move", plan, docs)

  links = [share(owner, docs, max_openings: 50), share(owner, docs, depth: 2, max_openings: 2)]
  _ = open_link(links[0])
  _ = add_answering(owner, docs, "{name} diary", confirm: links, exclude: links)

  taxes = add_folder(owner, "root", "{name} taxes")
  ids = [taxes, add_file(owner, taxes, "{name} return")]
  gains = links.flat_map(link => ids.map(id => (link, id)))
  _ = owner.get("/items/{taxes}/move-preview?to={docs}")
  _ = relocate(owner, "move", taxes, docs, confirm: gains, exclude: gains)

  old_work = add_folder(owner, "root", "{name} work")
  work_ids = [old_work, add_file(owner, old_work, "{name} draft")]
  work_gains = links.flat_map(link => work_ids.map(id => (link, id)))
  put_in_trash(owner, old_work)
  _ = owner.get("/items/{old_work}/restore-preview?to={docs}")
  _ = relocate(owner, "restore", old_work, docs, confirm: work_gains, exclude: work_gains)
  put_in_trash(owner, old_work)

  junk = add_file(owner, "root", "{name} junk")
  put_in_trash(owner, junk)
  _ = owner.delete("/items/{junk}")

  _ = exclude_from(owner, links[0], [plan, old_work])
  _ = share(owner, docs, exclude: [plan, taxes])
  _ = get_lift_preview(owner, links[0], taxes)
  _ = lift_from(owner, links[0], taxes, confirm: ids, exclude: ids)
  _ = lift_from(owner, links[0], old_work)
  _ = patch_expiry(owner, links[0], time_at(72h))
  Customer { people: [owner], leavers: [(spare, spare.new_request("POST", "/logout", ""))] }
}

test "each route keeps members apart" {
  set_time_limit(5m)
  access_test.run(with_server, set_up_customer, [
    // A link works for whoever has it, even after its owner has logged out.
    :shared_input("POST /open/:token", "token"),
    :outlives_removal("POST /open/:token"),
  ])
}

test "no sequence of requests breaks a rule" (seed: request_search.Seed) {
  set_time_limit(5m)
  request_search.run(with_server, seed, set_up_customer)
}

test "nobody else can tell that Ann has a folder" {
  set_time_limit(5m)
  two_worlds.run(with_server, worlds => {
    (ann, bo) = (set_up_customer("ann").people[0], set_up_customer("bo").people[0])
    _ = worlds.secretly(
      owner: ann,
      outsiders: [bo, anonymous()],
      () => post_folder(ann, "root", "diary"),
    )
    worlds.also_get(["/items/root/children"])
  })
}

// Ann shares "docs" to depth 2. It holds "work", which holds "drafts", and she has excluded
// "private".
data Sharing { ann: TestClient, link: Shared, docs: Text, drafts: Text, private: Text }

fn set_up_sharing() -> Sharing {
  ann = sign_up("ann")
  docs = add_folder(ann, "root", "docs")
  drafts = add_folder(ann, add_folder(ann, docs, "work"), "drafts")
  link = share(ann, docs, depth: 2, max_openings: 3)
  private = add_answering(ann, docs, "private", exclude: [link]).text_at("id")
  expect names(open_link(link)) == "work drafts"
  Sharing { ann, link, docs, drafts, private }
}

type Hiding = excluded | in_excluded_folder | too_deep | moved_and_excluded | barred | unanswered

test "a visitor with a link can't tell of an item that it hides" {
  set_time_limit(5m)
  hiding = each(Hiding.all)
  two_worlds.run(with_server, worlds => {
    Sharing { ann, link, docs, drafts, private } = set_up_sharing()
    taxes = add_file(ann, "root", "taxes")
    secret = worlds.secretly(owner: ann, outsiders: [anonymous()], () => match hiding {
      :excluded => add_answering(ann, docs, "diary", exclude: [link])
      :in_excluded_folder => post_folder(ann, private, "diary")
      :too_deep => post_folder(ann, drafts, "diary")
      :moved_and_excluded => relocate(ann, "move", taxes, docs, exclude: [(link, taxes)])
      :barred => {
        expect exclude_from(ann, link, [taxes]).status() == 200
        relocate(ann, "move", taxes, docs)
      }
      :unanswered => {
        expect post_folder(ann, docs, "diary").status() == 409
        post_folder(ann, "root", "diary")
      }
    })

    // The id of a later item mustn't count the hidden one.
    _ = add_answering(ann, docs, "later", confirm: [link])
    for _ in 0..2 { expect names(open_link(link)) == "later work drafts" }
    expect refusal(open_link(link)) == "410 used_up"
    worlds.also_get(["/items/{secret.text_at("id")}"])
  })
}

type LinkEvent = made | opened | extended | withdrawn | deleted

// Opening is left out, since it's meant to work for anyone who's given the token.
test "another member can't tell of Ann's links" {
  set_time_limit(5m)
  event = each(LinkEvent.all)
  two_worlds.run(
    with_server,
    worlds => {
      Sharing { ann, link, docs, .. } = set_up_sharing()
      bo = sign_up("bo")
      (photos, trip) = (add_folder(bo, "root", "photos"), add_folder(bo, "root", "trip"))
      put_in_trash(bo, trip)

      // The store's time now stands still, as it does for requests that arrive together. An id from
      // a counter would then show how many links others had made.
      move_clock(-30s)
      secret = worlds.secretly(owner: ann, outsiders: [bo], () => match event {
        :made => post_link(ann, docs)
        :opened => open_link(link)
        :extended => patch_expiry(ann, link, time_at(72h))
        :withdrawn => ann.post("/links/{link.id}/withdraw", "")
        :deleted => ann.delete("/links/{link.id}")
      })

      // Bo makes a link of his own, and then names hers wherever a link can be named.
      his = share(bo, photos)
      hers = if event is :made { Shared { id: secret.text_at("id"), token: "" } } else { link }
      _ = relocate(bo, "restore", trip, photos, confirm: [(his, trip), (hers, trip)])
      _ = relocate(bo, "restore", trip, "root")
      _ = relocate(bo, "move", trip, photos, confirm: [(his, trip), (hers, trip)])
      _ = relocate(bo, "move", trip, photos, exclude: [(his, trip), (hers, docs)])
      _ = exclude_from(bo, hers, [trip])
      _ = exclude_from(bo, his, [docs])
      _ = exclude_from(bo, his, [trip])
      _ = get_lift_preview(bo, hers, docs)
      _ = get_lift_preview(bo, his, trip)
      _ = lift_from(bo, hers, docs)
      _ = lift_from(bo, his, trip)
      _ = patch_expiry(bo, hers, time_at(48h))
      _ = patch_expiry(bo, his, time_at(48h))
      _ = bo.get("/links/{hers.id}")
      _ = bo.post("/links/{hers.id}/withdraw", "")
      _ = bo.delete("/links/{hers.id}")
      worlds.also_get(["/links?limit=1", "/links?from={hers.id}", "/items/root/links"])
    },
    except: ["POST /open/:token"],
  )
}

test "an old session needs the password to delete the account" {
  with_server(() => {
    ann = sign_up("ann")
    wait(day)
    expect ann.delete("/me").status() == 403
    expect ann.call("DELETE", "/me", `{"password":"ann password"}`).status() == 204
  })
}
