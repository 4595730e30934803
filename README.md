# Expiring Share Links

People share a folder by link, forget about it, and later drop something private inside. This HTTP service stops that from exposing anything. Before you move, restore or add an item, it tells you which links would come to show what, and you confirm or exclude each item.

Each member has their own folder tree and their own links. A link has an expiry, a depth and a limit on how many times it can be opened, and whoever has its token can open it without an account. Its owner can exclude an item from it at any time, lift that exclusion later, change its expiry or withdraw it. A file's contents live elsewhere, and the service keeps only a reference to them.

## Try it
Build the server and start it:

    stet build && tmp/main

It serves http://127.0.0.1:8080 and saves its data in data/. Set HOST, PORT or DATA to change those.

Then run this in another shell, which needs curl and Python 3. It signs up `ann`, so it works once on each data folder.

```sh
url=http://127.0.0.1:8080
field() { python3 -c "import json, sys; print(json.load(sys.stdin)['$1'])"; }
session=$(curl -s $url/join --json '{"name":"ann","password":"a long password"}' | field token)
ann() { curl -s -w '\n' -H "Authorization: Bearer $session" "$url$1" ${2:+--json "$2"}; }

# Ann shares Photos with Bo. Her Trip folder is outside it.
photos=$(ann /items '{"parent":"root","name":"Photos","kind":"folder"}' | field id)
trip=$(ann /items '{"parent":"root","name":"Trip","kind":"folder"}' | field id)
passport=$(ann /items '{"parent":"'$trip'","name":"passport.pdf","kind":"file","content":"blob:17"}' | field id)
made=$(ann /links '{"folder":"'$photos'","recipient":"Bo","expires_at":"2099-01-01T00:00:00Z","depth":3,"max_openings":5}')
link=$(echo "$made" | field id) token=$(echo "$made" | field token)

# Moving Trip into Photos would show Bo both items. She confirms one, and excludes the other.
ann "/items/$trip/move-preview?to=$photos"
ann /items/$trip/move '{"to":"'$photos'","confirm":{"'$link'":["'$trip'"]},"exclude":{"'$link'":["'$passport'"]}}'

# Bo sees Trip, and not the passport.
curl -s -w '\n' -X POST $url/open/$token

# Later she lifts that exclusion, asks who can see the passport, and hides all of Trip.
ann /links/$link/lift '{"item":"'$passport'","confirm":{"'$link'":["'$passport'"]}}'
ann /items/$passport/links
ann /links/$link/exclude '{"items":["'$trip'"]}'

# Bo needs another week, and keeps the token that he has.
curl -s -w '\n' -X PATCH -H "Authorization: Bearer $session" $url/links/$link --json '{"expires_at":"2099-01-08T00:00:00Z"}'
```

It prints seven lines of JSON, whose ids differ from run to run:
1. The preview says that Bo's link `gains` Trip and passport.pdf, and `loses` nothing.
2. The move returns Trip, whose `parent` is now Photos.
3. Bo's listing has Trip and no passport:
   ```json
   {"id":"…","name":"Photos","expires_at":"2099-01-01T00:00:00.000Z","openings_left":4,"items":[{"id":"…","parent":"…","name":"Trip","kind":"folder"}]}
   ```
4. The lift returns the link, with `"openings":1` and `"status":"live"`.
5. The passport's links are just Bo's, with `"shows":1`.
6. Excluding Trip returns the link again.
7. So does the last request, now with `"expires_at":"2099-01-08T00:00:00.000Z"`.

## Routes
Bodies are JSON, and `?` marks a field that may be left out. All but `/join`, `/login`, `/open` and `/healthz` need a session's bearer token. Lists take `limit` and `from`, which is the previous page's `next`.

| Route | Takes | Does |
|-|-|-|
| `POST /join`, `POST /login` | `name`, `password` | Returns a session's `token`. `POST /logout` ends it, and `DELETE /me` deletes the account |
| `GET /items/:id`, `GET /items/:id/children` | | Shows an item, or lists a folder, `root` or `trash` |
| `POST /items` | `parent`, `name`, `kind`, a file's `content`, answers? | Adds a `folder` or a `file` |
| `PATCH /items/:id` | `name` | Renames |
| `POST /items/:id/move` | `to`, answers? | Moves |
| `POST /items/:id/trash` | | Puts in the trash |
| `POST /items/:id/restore` | `to`?, answers? | Restores, by default to where it was |
| `GET /items/:id/move-preview`, `…/trash-preview`, `…/restore-preview` | `to` in the query, as above | Previews that change |
| `DELETE /items/:id` | | Deletes from the trash for good |
| `POST /links` | `folder`, `recipient`, `expires_at`, `depth`, `max_openings`, `exclude`? | Makes a link that never shows the items in `exclude`, and returns its `token` just this once. At depth 1 it shows only the folder's own items |
| `GET /links`, `GET /links/:id` | | Lists links, or shows one with its `items` and what's itself `excluded`, without using an opening |
| `PATCH /links/:id` | `expires_at` | Changes when a live link expires, to any time in the future, and nothing else |
| `GET /items/:id/links` | | Lists the live links that show the item or anything inside it, each with `shows`, which is how many of those. The id may be `root` or `trash` |
| `POST /links/:id/exclude` | `items` | Hides those items, and all inside them, from the link. They may be anywhere, but can't be or hold its folder |
| `GET /links/:id/lift-preview` | `item` in the query | Previews lifting that one exclusion |
| `POST /links/:id/lift` | `item`, answers? | Lifts it |
| `POST /links/:id/withdraw`, `DELETE /links/:id` | | Ends a link. Deleting also removes its record |
| `POST /open/:token` | | Uses one opening, and returns the listing. Or gives 410 with `expired`, `used_up`, `withdrawn` or `unavailable` |

A preview has `links`, each with its `id`, its `recipient` and the item ids that it `gains` and `loses`, and `items`, which describes those items.

The answers are `confirm` and `exclude`, each an object from a link's id to a list of item ids. They have to cover every gain and name nothing else. Otherwise nothing changes, and the reply is 409 `needs_confirmation` with a fresh `preview`. A change that only takes sight away needs no answers. An exclusion beats a confirmation, and answers for everything inside a folder. An item that's being added has no id yet, so it's called `new`.

Excluding, lifting and changing the expiry return the link. Naming the link's folder, or one that now holds it, gives 409 `holds_link_folder`, and lifting an item that isn't itself excluded gives 409 `not_excluded`. Once a link has ended, these and the lift's preview give 409 `link_ended`, and its `items` and `excluded` are empty. So a link can only be extended before it expires.

## A full server
Once three quarters of the memory limit (`STET_MEMORY`) is in use, adding anything gets 507. Strangers can cause that, just by joining and adding files. These still work then, for any link or account within the quotas, and outlast a restart:
- An owner can withdraw a link, delete it, or move its expiry earlier.
- An expiry is saved, and a visitor is told that a link has ended.
- A member can delete their account. Its links give 404 at once, and its rows go within a minute.

Other changes, including trashing, excluding and extending a link, may get 507 and change nothing, and a large listing may get 503. Logging in may be refused too, so keep a session. So may checking a password, which `DELETE /me` does once a session is ten minutes old.

## Limits
- **Quotas.** A member may have 10,000 items and 1,000 links, and their live links may show or exclude 100,000 items in all. NOTES.md says how those are counted.
- **A restore may not fit.** A link shows nothing while its folder is in the trash, so other links can take its share of the quota. A restore can then be previewed, and still be refused with 409 `conflict`. It works once enough other links have ended.
- **A move may be too large to review.** One change may ask about 100,000 items, counted once for each link. Past that it gets 409 `too_much_to_review`, even if its answers exclude the item from every link. Excluding the item beforehand, by `POST /links/:id/exclude`, works.
- **A damaged journal.** If the store's journal is cut inside its last write after a crash, the server starts without that write, and logs that it dropped some bytes. That write may be a withdrawal, and the link then works again.
- **The clock.** An expiry is final only once it's saved, which normally takes about two seconds at most. If the machine's clock is set back before that, as while the server is down or its disk is full, the link works again, even if its owner has seen it listed as `expired` or been told `link_ended`.
- **A last-moment extension.** If the old time passes while a new one is still being saved, the owner's other reads treat the link as expired until it is. Visitors wait for the save, and get in.
- **Unread replies.** A listing is sent whole, and is kept until it's read or a minute has passed. So a client that asks for many and reads none can fill memory, and other large listings then get 503, which uses no opening. If the data already takes about half of the limit, the server may be full meanwhile. A proxy that buffers replies should help.
- **Floods.** Listings leave room for ending a link. But enough connections, or unread replies to a member's other reads, can take that room too, and any request may then be refused until they close.
- **Erasing.** Deleted rows can stay in the store's files for up to a day.
- **Reply times.** An opening takes longer for each excluded item that it passes over. So a visitor could tell a link that hides none from one that hides thousands, though no reply says so.

## What's proved, and what isn't
Some of what this service promises is proved, which means that the compiler has checked it for every possible input. The rest is tested, which covers only the cases that were tried.

These things are proved:
- Moving, restoring or adding an item, or lifting an exclusion, makes a link show only the new items that its owner confirmed.
- A preview names exactly the items that each link would gain or lose.
- The items picked for a visitor are in the shared folder now, within the link's depth, and not excluded. An exclusion from a working link lasts until its owner lifts it, or deletes the item for good.
- Each successful visit uses one opening, and a link that has none left is refused.
- Once the server has saved that a link expired, was used up or was withdrawn, no request or job makes it work again.
- Only its owner can change an item, or make, withdraw or delete a link.

These things are only tested:
- Each request reaches that proved code with the right member, link and items, and its reply says what the code decided.
- No reply gives away a hidden item or another member's data, and the log never holds a token.
- The promises hold through crashes, disk failures and many requests at once.
- Links can be ended, and accounts deleted, when the server's memory is full.

The proofs trust the library that stores the data, and some assume that only proved versions of this program have written it. `stet prove` checks them, and `stet test --scripts` runs the tests.

### The exact account
A link is *live* until it expires, is used up or is withdrawn. That ending is then *saved*, which for an expiry takes a moment (see Limits).

A link *ought to show* its folder and what's now in it, down to its depth, apart from each excluded item there and all inside that. It ought to show nothing while its folder is in the trash, or once its ending is saved. Each link also has a saved *list* of the items that it may show. The code calls a list's entries *sights*, and keeps the link's exclusions among them. The list is *right* if it has exactly what the link ought to show, and the rules marked † rest on that. Once a link's ending is saved, or it's deleted, its list is no longer used, and is right if it's empty or is waiting for a job to *sweep* it away.

**Proved of every route and job**
- A new server's lists are right, and every change keeps them right. So an item that leaves a link's reach leaves its list, and is asked about if it comes back.
- An exclusion lasts until its owner lifts that very one, its item is deleted for good, or its link ends or is deleted. The compiler lets only src/exclusion_routes.stet start a lift, apart from the modules that carry one out. Only a live link's list grows.
- Nothing changes a link's token or any term but its expiry, lowers its count or undoes a saved ending (expired, used up or withdrawn). So a restore can't revive one.
- A link's expiry changes only while it's live, and only to the time that its owner sets for it in that change. The compiler lets no module set one but src/expiry_routes.stet, which has just `PATCH /links/:id`, and the State's own module, which carries it out.
- Only its owner can change an item, make, withdraw or delete a link, or add to a link's list.
- No visitor's opening is counted once the link's owner has deleted their account.

**Proved of the functions that the routes call**
- A preview's gains and losses are exactly what each live link would come to show or cease to, each under that link's recipient.†
- A move, a restore or an addition goes ahead exactly when the answers confirm or exclude all of its preview's gains and name nothing else, unless there are over 100,000 gains. Otherwise it changes nothing. Excluding a folder answers for what's inside it.
- One that goes ahead saves the exclusions, adds the gains that they don't hide to the lists, and takes the losses off. A link whose own folder is excluded is withdrawn.
- None of them adds an item that isn't confirmed for that link, or that's excluded. The compiler lets no module add to a list but the ones that place items, lift exclusions and make links.
- Excluding succeeds exactly when the link is live, and each item is its owner's and neither is nor holds its folder. It then excludes just those, lifts none and shows nothing new. Excluding what the link already shows or excludes takes no more of the quota.
- A lift's preview gains exactly what the link ought to show without that one exclusion, and doesn't yet.† It's refused just if the link isn't live, or the item is unknown or isn't itself excluded.
- A lift goes ahead exactly when its answers cover that preview's gains and name nothing else, as for a move. It shows only items that are confirmed for that link in that call, and saves the answers' exclusions. Every other exclusion stays, and so does this one if the answers exclude the item.
- Excluding and lifting change no item, no link's record and no other link's list, and a refusal changes nothing.
- Changing an expiry succeeds exactly when the link is live and the time is in the future. The link is then live until just that time, unless something else ends it. No other term, count, exclusion, list, item or link changes, and a refusal changes nothing.
- A live link's `items` are those that would be picked for its visitor, and its `excluded` has just the items that are themselves excluded from it. From the instant that it ends, both are empty.
- In `GET /items/:id/links`, a link's `shows` counts the item and those inside it that would be picked for its visitor. A link is left out just if that's none or it isn't live. Finding what's inside and counting are each proved. Joining the two, and the paging, are only tested.
- The items picked for a visitor are all on the link's list, in its folder now and within its depth, and neither excluded nor in an excluded folder there. They're all that the link ought to show.† That the listing then has each of them is only tested.
- An opening succeeds exactly when the link hasn't ended or expired, has an opening left, and its folder isn't in the trash.† Each listing adds one to the count, and only the last one ends the link. A refused visit uses no opening, and ends no live link.
- A visit to a link that has expired saves its ending, so setting the clock back afterward can't revive it.
- A visitor's reply is made from the link and the listed items alone, and a refusal from the link's ending alone.†
- Withdrawing a link saves an ending, keeping any earlier one, and leaves its list empty or waiting to be swept. Deleting one removes its record, and does the same. However large the link is, ending or deleting it removes at most four items from its list in that change. Making, opening, withdrawing or deleting a link changes no item, and no other link or list.
- Each step of removing a deleted account removes at most 255 items, links and entries in lists, and none of anyone else's. It reports that it's done only when none of the account's is left.†
- `GET /links` lists only the caller's links. Their `GET /links/:id` doesn't depend on any other member's link records, and withdrawing or deleting someone else's link gets the same 404 as no link at all.

**Where the proofs stop**
- Nothing checks that the lists are right as the server runs. So the † rules aren't proved of data that was saved before that proof existed, or edited by hand.
- It isn't proved of every route and job that only a visit uses an opening, or that no link is marked expired or used up too early. Beyond the functions above, that's only tested.
- "Succeeds", "goes ahead" and "saves" assume that the change can be saved. A quota, a full disk or full memory can still refuse it.
- The proofs are about calls that return, and take the store's word for how its tables work. They say nothing of how long a reply takes.

**Checked on every change, which is refused if it fails**
- A link's count stays within its limit.
- No folder is put inside itself. That's checked whenever an item is placed.
- The member stays within their quotas.
- No list is swept unless its link's ending is saved, or the link is deleted.

**Only tested**
- Random histories are compared with a plain model, to check which moves and restores are possible, and where a restore goes without `to`.
- Replies describe an item or a link correctly, including its `status`, `expires_at` and `openings_left`. The same goes for a preview's `items` and the wording of refusals. `GET /links` leaves no link out, and nothing is listed twice.
- The routes pass on the right caller, link, answers, items and time, send what those functions return, and change nothing more. A token opens only its own link, only the lift's route lifts, and a new link's `exclude` is saved with it. The job that saves expiries ends only links that have expired.
- A new expiry outlasts a restart, the job goes by it, and each reply gives it. A bad request for one gets the right refusal.
- No reply at all, by its ids, order or refusal, tells a visitor of an item that's excluded or too deep, or tells one member of another's items or links. Each such test is played with and without the secret, and the replies are compared.
- The limit on openings holds with visitors at once, crashes and disk failures. A move or a lift is saved together with its answers.
- The built server works at each quota. A listing that it has no memory for gets 503, and uses no opening.
- A full server does all that "A full server" says. Sweeping and removing an account come to an end, even across a crash, and an ended link frees its quota at once. The largest cases are the scripts in slow/, which `stet test` doesn't run.
- No route logs a token, and each write to a link or an item logs its id.

## Reading the code
Start at src/placing.stet, which changes the tree, and src/review.stet, which previews. src/sharing.stet makes, opens and ends links, and src/exclusions.stet and src/lifting.stet change what a link hides. src/state.stet has the data, and src/rules.stet has the rules on every change. src/reach.stet says what a link ought to show, and the lemmas are in src/proofs/. AGENTS.md has advice for changing the code.
