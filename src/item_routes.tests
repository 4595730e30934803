import json
import server/scenarios
import ./helpers { add_file, add_folder, names, post_folder, refusal, sign_up, with_server }

with scenarios

test "an item can only be added to one of the member's own folders" {
  with_server(() => {
    (ann, bo) = (sign_up("ann"), sign_up("bo"))
    docs = add_folder(ann, "root", "docs")
    plan = add_file(ann, docs, "plan")
    expect post_folder(ann, docs, "old").text_at("parent") == docs
    expect refusal(post_folder(ann, plan, "old")) == "409 not_a_folder"
    expect post_folder(ann, "missing", "old").status() == 404
    expect post_folder(bo, docs, "old").status() == 404
  })
}

test "an item needs a plain name, and only a file has content" {
  with_server(() => {
    ann = sign_up("ann")
    for name in ["", " ", ".", "..", "a/b", "a\\b", "a\nb", "a".repeat(256)] {
      expect post_folder(ann, "root", name).status() == 400
    }

    expect post_folder(ann, "root", "Été 2027").status() == 201
    expect ann.post("/items", `{"parent":"root","name":"a","kind":"file"}`).status() == 400
    filled_folder = `{"parent":"root","name":"a","kind":"folder","content":"x"}`
    expect ann.post("/items", filled_folder).status() == 400
  })
}

test "a folder lists its own items by name, a page at a time" {
  with_server(() => {
    ann = sign_up("ann")
    docs = add_folder(ann, "root", "docs")
    for name in ["c", "a", "b", "a"] { _ = add_file(ann, docs, name) }
    expect names(ann.get("/items/root/children")) == "docs"
    first = ann.get("/items/{docs}/children?limit=3")
    expect names(first) == "a a b"
    expect names(ann.get("/items/{docs}/children?from={first.text_at("next")}")) == "c"
    expect ann.get("/items/missing/children").status() == 404
  })
}

test "renaming changes only the name" {
  with_server(() => {
    ann = sign_up("ann")
    plan = add_file(ann, "root", "plan")
    expect ann.patch("/items/{plan}", `{"name":"final"}`).status() == 200
    shown = ann.get("/items/{plan}")
    expect shown.text_at("name") == "final" and shown.text_at("content") == "blob:plan"
    expect ann.patch("/items/root", `{"name":"top"}`).status() == 404
  })
}

test "a file's reference is 1 to 1,024 bytes" {
  with_server(() => {
    ann = sign_up("ann")
    for (size, status) in [(1_024, 201), (0, 400), (1_025, 400)] {
      file = json.object().put("parent", "root").put("name", "plan").put("kind", "file")
      expect ann.post("/items", file.put("content", "c".repeat(size)).finish()).status() == status
    }
  })
}
