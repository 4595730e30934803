# Notes

## Open questions
- **Are the links in the tidying ticket's case 2 meant to be at depth 2?** The ticket has them at depth 1, and expects `too_much_to_review`. But at depth 1 each link would gain only Trip, so the first move gets 200, as it did before the tidying. At depth 2, every answer is as the case says. I kept the behavior, and both depths are tested.

## What must always hold
1. Moving, restoring or adding an item, or lifting an exclusion, never exposes an item through an existing link unless I confirm it for that link in that request.
2. What I've excluded from a link never shows through it until I lift that very exclusion. Nothing else lifts one.
3. A link that allows five openings succeeds at most five times.
4. A link that has expired, been withdrawn or been used up never works again, even if I restore its folder from the trash.
5. A visitor sees only what's in the shared folder now, down to the link's depth.
6. A preview tells me exactly who would gain or lose sight of what, and a link's `shows` counts exactly what its visitor would see of that item and what's inside it.
7. No other member can see or change my items or my links.
8. Only I can change when my link expires, and only by asking for that. It changes nothing else: no other term, no count, no exclusion and no other link.
9. However full other members make the server's memory, I can end my link.
10. My links stop working the moment that I delete my account. All of my rows, and nobody else's, then go within a minute, even on a full server. Their bytes may stay in the store's files for up to a day.
11. The log never holds a link's token.

## Other rules
**Items**
- Items in one folder may share a name. A name is 1 to 255 bytes, isn't blank, `.` or `..`, and has no slash, backslash or ASCII control character. A file's reference is 1 to 1,024 bytes.
- Renaming doesn't ask. Links that show the item show its new name.
- Nothing can be added to, moved within or shared from the trash, and it never empties by itself. Restoring an item needs `to` if its old folder is gone or in the trash, or if it's inside a trashed folder.

**Links**
- A new link shows what's in its folder at that time, apart from its `exclude`, without asking. The root can't be shared. A recipient is 1 to 255 bytes, and isn't blank.
- Links are listed oldest first, by the machine's clock.
- A link follows its folder when that moves, even into a folder that's excluded from it. The excluded folder, and all else in it, stay hidden.
- While its folder is in the trash, a link's status is still `live`, its time runs on and I may change its expiry. Visitors get `unavailable`. A restore asks about all that the link would show again.
- Excluding a link's own folder in a restore, or deleting that folder from the trash, withdraws the link.
- A link ends at the instant of `expires_at`, and keeps its first ending, so withdrawing an expired link leaves it expired. A visit, or a move or restore that goes ahead, saves that expiry at once.
- I may change a live link's expiry as often as I like. The refusals come in this order: 400, 404, and then `link_ended`.

**Exclusions**
- An excluded item isn't asked about, even after it has left the link's reach and come back. One that's hidden only by an excluded folder is asked about if it moves to where the link reaches.
- A folder that has come to hold the link's gets `holds_link_folder` even if it's already excluded, and it then stays excluded.
- Lifting an exclusion asks about all that would then show, even what the link showed before. If nothing would show, it takes no answers, and the item is asked about when it next comes into reach.
- The refusals to exclude, to lift and to preview a lift come in this order: 404 for the link, `link_ended`, 404 for any item, and then `holds_link_folder` or `not_excluded`.

**Visits**
- An opening is one request that gets a link's whole listing. A visitor whose reply is lost on its way, or whose opening is saved just before a crash, has still used one.
- One address may call `/open` 120 times a minute, and then gets 429.
- A listing gives the visitor each file's reference. Ending the link or excluding the file can't take that back, so whatever stores the contents has to limit its use.

**Repeats, quotas and the log**
- A write that's repeated under its idempotency key isn't done again, and gets its first reply, with the `expires_at` that the link had then. There are three exceptions:
  - A repeated `POST /links` gets 409 `already_done`, with no token, and makes no second link.
  - `/open` ignores the key, so each listing uses an opening.
  - A full server may withdraw a link, delete it or move its expiry earlier without keeping the key. A repeat is then done again, so it may get 404 for a deleted link, or set that expiry again.
- A member may have 10,000 items, counting the trash, and 1,000 links, counting ended ones until they're deleted. Their live links may show or exclude 100,000 items in all, counted once for each link. A link's items stop counting once its ending is saved. Every exclusion counts, even of an item that's out of reach. Past a quota, the reply is 409, but never for excluding only items that the link shows.
- Before a write to one of my items or links, the log gets an `audit: target` line with its id. Any other id that I send is left out.
