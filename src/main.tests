// Tests of the whole server, which find each route by themselves.
import server/access_test { Customer }
import server/request_search
import server/scenarios { TestClient, anonymous, as_user, day, wait }
import server/two_worlds
import ./helpers {
  add_answering, add_file, add_folder, open_link, post_folder, relocate, share, sign_up,
}

with scenarios

fn with_server(scene: fn()) { scenarios.run(main, scene) }

fn log_in(name: Str) -> TestClient {
  as_user(name)
    .with_login(anonymous().post("/login", "name={name}&password={name}+password", :form))
}

// The tests below copy these requests, so send one here for a route that they can't work out.
fn set_up_customer(name: Str) -> Customer {
  (owner, spare) = (sign_up(name), log_in(name))
  docs = add_folder(owner, "root", "{name} docs")
  plan = add_file(owner, "root", "{name} plan")
  _ = owner.post("/items/{plan}/trash", "")
  _ = relocate(owner, "restore", plan, "root")
  _ = relocate(owner, "move", plan, docs)

  links = [share(owner, docs, max_openings: 50), share(owner, docs, depth: 2, max_openings: 2)]
  _ = open_link(links[0])
  _ = add_answering(owner, docs, "{name} diary", confirm: links, exclude: links)

  taxes = add_folder(owner, "root", "{name} taxes")
  ids = [taxes, add_file(owner, taxes, "{name} return")]
  gains = links.flat_map(link => ids.map(id => (link, id)))
  _ = owner.get("/items/{taxes}/move-preview?to={docs}")
  _ = relocate(owner, "move", taxes, docs, confirm: gains, exclude: gains)

  old_work = add_folder(owner, "root", "{name} work")
  work_ids = [old_work, add_file(owner, old_work, "{name} draft")]
  work_gains = links.flat_map(link => work_ids.map(id => (link, id)))
  _ = owner.post("/items/{old_work}/trash", "")
  _ = owner.get("/items/{old_work}/restore-preview?to={docs}")
  _ = relocate(owner, "restore", old_work, docs, confirm: work_gains, exclude: work_gains)
  _ = owner.post("/items/{old_work}/trash", "")
  Customer { people: [owner], leavers: [(spare, spare.new_request("POST", "/logout", ""))] }
}

test "each route keeps members apart" {
  set_time_limit(5m)
  access_test.run(with_server, set_up_customer, [
    // A link works for whoever has it, even after its owner has logged out.
    :shared_input("POST /open/:token", "token"),
    :outlives_removal("POST /open/:token"),
  ])
}

test "no sequence of requests breaks a rule" (seed: request_search.Seed) {
  set_time_limit(5m)
  request_search.run(with_server, seed, set_up_customer)
}

test "nobody else can tell that Ann has a folder" {
  two_worlds.run(with_server, worlds => {
    (ann, bo) = (set_up_customer("ann").people[0], set_up_customer("bo").people[0])
    _ = worlds.secretly(
      owner: ann,
      outsiders: [bo, anonymous()],
      () => post_folder(ann, "root", "diary"),
    )
    worlds.also_get(["/items/root/children"])
  })
}

test "an old session needs the password to delete the account" {
  with_server(() => {
    ann = sign_up("ann")
    wait(day)
    expect ann.delete("/me").status() == 403
    expect ann.call("DELETE", "/me", `{"password":"ann password"}`).status() == 204
  })
}
