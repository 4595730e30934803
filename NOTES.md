# Notes

## Open questions
- **Must a deleted account's data also be erased from the store's files within the minute?** I took "go" to mean that its rows are deleted and their memory is freed. Their old bytes can stay in the journal until it's next rewritten, which is within a day. Erasing them sooner means rewriting everyone's data, which any stranger could then set off by joining and leaving.

## What must always hold
1. Moving, restoring or adding an item never exposes it through an existing link unless I confirm that item for that link.
2. What I've excluded from a link never shows through it until I lift that very exclusion. Nothing else lifts one.
3. A link that allows five openings succeeds at most five times.
4. A link that has expired, been withdrawn or been used up never works again, even if I restore its folder from the trash.
5. A visitor sees only what's in the shared folder now, down to the link's depth.
6. A preview tells me exactly who would gain or lose sight of what.
7. No other member can see or change my items or my links.
8. My links stop working the moment that I delete my account.
9. Lifting an exclusion never shows an item unless I confirm it for that link in that request.
10. A link's `shows` counts exactly what its visitor would see of that item and what's inside it.
11. Only I can change when my link expires, and only by asking for that.
12. Changing when a link expires changes nothing else: no other term, no count, no exclusion and no other link.
13. However full other members make the server's memory, I can end my link, and it then never opens again.
14. Once I delete my account, all of my data goes, and nobody else's. That takes under a minute, even on a full server.
15. The log never holds a link's token.

## Other rules
- Each member has their own tree, so an item's owner and its links' owner are the same person.
- A new link shows what's in its folder at that time, apart from its `exclude`, without asking. The root can't be shared, and of a link's terms only `expires_at` can be edited.
- I may set a live link's expiry to any time in the future, as often as I like, even while its folder is in the trash. The old time then no longer matters. The refusals come in this order: 400, 404, and then `link_ended`.
- An ended link's expiry can't change, even if it expired a moment ago, and gets 409 `link_ended`.
- A write that's repeated under its idempotency key isn't done again, and gets its first reply, with the `expires_at` that the link had then. But a repeated `POST /links` gets 409 `already_done`, with no token, and makes no second link.
- A full server may withdraw a link, delete it or move its expiry earlier without keeping the request's idempotency key. A repeat is then done again, so it may get 404 for a deleted link, or set that expiry again.
- Links are listed oldest first, by the machine's clock.
- A link stops at the instant of `expires_at`. It keeps its first ending, so withdrawing an expired link leaves it expired.
- An expiry is final once it's saved, which a job does within about two seconds, and a visit, or a move or restore that goes ahead, does at once. Until then, setting the machine's clock back undoes it.
- A link follows its folder when that moves, even into a folder that's excluded from it. The excluded folder, and all else in it, stay hidden.
- Adding an item asks, as a move does.
- A change that only takes sight away needs no answers. An item that leaves a link's reach is asked about again if it comes back.
- I may exclude any of my items from a live link, wherever it is, except the link's folder or one that now holds it. That gets 409 `holds_link_folder` even if it's already excluded, and it then stays excluded. An excluded item isn't asked about, even after it has left and come back.
- Lifting an exclusion asks about all that would then show, even what the link showed before. Other exclusions stay, and so does this one if the answers exclude the item. If nothing would show, it takes no answers, and the item is asked about when it next comes into reach.
- Excluding and lifting use no opening, and change no item and no other link. Their refusals come in this order: 404 for the link, `link_ended`, 404 for any item, and then `holds_link_folder` or `not_excluded`. A lift's preview is refused as the lift would be.
- An item that's hidden only by an excluded folder is asked about if it moves to where the link reaches.
- While its folder is in the trash, a link's status is still `live` and its time runs on. Visitors get `unavailable`, which uses no opening. A restore asks about all that it would show again.
- Excluding a link's own folder in a restore, or deleting that folder from the trash, withdraws the link.
- Nothing can be added to, moved within or shared from the trash, and it never empties by itself. Restoring an item needs `to` if its old folder is gone or in the trash, or if it's inside a trashed folder.
- Renaming doesn't ask. Links that show the item show its new name.
- Items in one folder may share a name. A name is 1 to 255 bytes, isn't blank, `.` or `..`, and has no slash, backslash or ASCII control character. A file's reference is 1 to 1,024 bytes, and a recipient 1 to 255.
- An opening is one request that gets a link's whole listing. A visitor whose reply is lost on its way, or whose opening is saved just before a crash, has still used one.
- A listing gives the visitor each file's reference. Ending the link or excluding the file can't take that back, so whatever stores the contents has to limit its use.
- A listing is sent whole, so one client's unread replies may crowd out other large listings. A listing that there's no memory for gets 503, which uses no opening.
- Before a write to one of my items or links, the log gets an `audit: target` line with its id. Any other id that I send is left out.
- No reply says that a link hides something, but how long an opening takes may.
- `/open` ignores idempotency keys, so each listing uses an opening. One address may call it 120 times a minute.
- A member may have 10,000 items, counting the trash, and 1,000 links, counting ended ones until they're deleted. Their live links may show or exclude 100,000 items in all, counted once for each link, and one change may ask about that many. A link stops counting once its ending is saved. Every exclusion counts, even of an item that's out of reach. Past a quota, the reply is 409, but never for excluding only items that the link shows.
