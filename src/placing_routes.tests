import server/scenarios
import ./helpers {
  add_answering, add_file, add_folder, names, open_link, post_folder, refusal, share, shown,
  sign_up,
}
import ./main

with scenarios

test "adding to a shared folder asks about each link, and saves nothing until it's answered" {
  scenarios.run(main.main, () => {
    ann = sign_up("ann")
    docs = add_folder(ann, "root", "docs")
    (first, second) = (share(ann, docs), share(ann, docs))
    asked = post_folder(ann, docs, "taxes")
    expect refusal(asked) == "409 needs_confirmation"
    expect asked.int_at("preview.links.size") == 2
    expect asked.text_at("preview.links.0.recipient") == "ann's friend"
    expect asked.json_at("preview.links.0.gains") == `["new"]`
    expect asked.text_at("preview.items.0.name") == "taxes"
    expect add_answering(ann, docs, "taxes", confirm: [first]).status() == 409
    expect names(ann.get("/items/{docs}/children")) == ""

    expect add_answering(ann, docs, "taxes", confirm: [first], exclude: [second]).status() == 201
    expect names(open_link(first)) == "taxes" and names(open_link(second)) == ""
  })
}

test "an exclusion beats a confirmation, and hides what's added inside later" {
  scenarios.run(main.main, () => {
    ann = sign_up("ann")
    docs = add_folder(ann, "root", "docs")
    link = share(ann, docs)
    taxes = add_answering(ann, docs, "taxes", confirm: [link], exclude: [link]).text_at("id")
    _ = add_file(ann, taxes, "return")
    expect shown(ann, link) == "docs"
  })
}

test "adding doesn't ask about a link that's too shallow, or has ended" {
  scenarios.run(main.main, () => {
    ann = sign_up("ann")
    docs = add_folder(ann, "root", "docs")
    inner = add_folder(ann, docs, "inner")
    (shallow, used) = (share(ann, docs, depth: 1), share(ann, docs, max_openings: 1))
    expect open_link(used).status() == 200
    expect post_folder(ann, inner, "taxes").status() == 201
    expect shown(ann, shallow) == "docs inner"
  })
}
