// Steps that the scenes share. Scenes run the real server on a simulated network, disk and clock.
import json
import server/scenarios { Reply, TestClient, anonymous, as_user }

pub fn sign_up(name: Str) -> TestClient {
  as_user(name).with_login(anonymous().post("/join", "name={name}&password={name}+password", :form))
}

pub fn post_folder(owner: TestClient, parent: Str, name: Str) -> Reply {
  body = json.object().put("parent", parent).put("name", name).put("kind", "folder")
  owner.post("/items", body.finish())
}

// These two return the new item's id.
pub fn add_folder(owner: TestClient, parent: Str, name: Str) -> Text {
  post_folder(owner, parent, name).text_at("id")
}

pub fn add_file(owner: TestClient, parent: Str, name: Str) -> Text {
  body = json.object().put("parent", parent).put("name", name).put("kind", "file")
  owner.post("/items", body.put("content", "blob:{name}").finish()).text_at("id")
}

// A refusal's status and code, as in "409 in_trash".
pub fn refusal(reply: Reply) -> Text { "{reply.status()} {reply.text_at("error")}" }

// The names in a reply's "items", in order, with spaces between them.
pub fn names(reply: Reply) -> Text {
  List.filled_by(Size(reply.int_at("items.size")), i => reply.text_at("items.{i}.name")).join(" ")
}
