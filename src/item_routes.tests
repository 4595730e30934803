import server/scenarios
import ./helpers { add_file, add_folder, post_folder, refusal, sign_up }
import ./main

with scenarios

test "an item can only be added to one of the member's own folders" {
  scenarios.run(main.main, () => {
    (ann, bo) = (sign_up("ann"), sign_up("bo"))
    docs = add_folder(ann, "root", "docs")
    plan = add_file(ann, docs, "plan")
    expect post_folder(ann, docs, "old").text_at("parent") == docs
    expect refusal(post_folder(ann, plan, "old")) == "409 not_a_folder"
    expect post_folder(ann, "missing", "old").status() == 404
    expect post_folder(bo, docs, "old").status() == 404
  })
}

test "an item needs a plain name, and only a file has content" {
  scenarios.run(main.main, () => {
    ann = sign_up("ann")
    for name in ["", " ", ".", "..", "a/b", "a\\b", "a\nb", "a".repeat(256)] {
      expect post_folder(ann, "root", name).status() == 400
    }

    expect post_folder(ann, "root", "Été 2027").status() == 201
    expect ann.post("/items", `{"parent":"root","name":"a","kind":"file"}`).status() == 400
    filled_folder = `{"parent":"root","name":"a","kind":"folder","content":"x"}`
    expect ann.post("/items", filled_folder).status() == 400
  })
}
