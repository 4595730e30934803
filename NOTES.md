# Notes

## Open questions
- **Does adding an item count as a move?** SPEC.md names moves and restores, but also says that the service "asks before existing links reach anything new". So adding asks too.
- **Can several people work in one tree?** SPEC.md doesn't say. Each member has their own, so an item's owner and its links' owner are the same person.
- **What is an opening?** Here it's one request that gets a link's whole listing. A visitor whose reply is lost on its way, or whose opening is saved just before a crash, has still used one. The alternative is to let them fetch that listing again for a short time.
- **Who guards a file's contents?** A listing gives the visitor each file's reference. Ending a link can't take that back, so whatever stores the contents has to limit its use.
- **What if I move a shared folder into one that I've excluded from its link?** The link follows its folder and goes on working. The excluded folder, and all else in it, stay hidden.
- **What if the machine's clock is set back past an expiry?** An expiry is final once it's saved, which a job does within about two seconds, and a visit, or a move or restore that goes ahead, does at once. If the clock goes back before that, as while the server is down or its disk is full, the link works again, even if its owner has seen it listed as `expired`. The alternative is to stop every link whenever the clock goes back.
- **May one client's unread replies crowd out other large listings?** A listing is sent whole, and is kept until it's read or a minute has passed. So a client that asks for many and reads none can fill memory, and other large listings then get 503, which uses no opening. The alternatives are a proxy that buffers replies, a limit on bytes for each address, or listings in pages.
- **Is it a secret that a link hides something?** No reply says so, but an opening takes longer for each excluded item that it passes over, so a visitor could tell none from thousands. Hiding that would take a separate index of what each link shows.

## What must always hold
1. Moving, restoring or adding an item never exposes it through an existing link unless I confirm that item for that link.
2. What I've excluded from a link never shows through it.
3. A link that allows five openings succeeds at most five times.
4. A link that has expired, been withdrawn or been used up never works again, even if I restore its folder from the trash.
5. A visitor sees only what's in the shared folder now, down to the link's depth.
6. A preview tells me exactly who would gain or lose sight of what.
7. No other member can see or change my items or my links.
8. My links stop working the moment that I delete my account.

## Other rules
- A new link shows what's in its folder at that time, without asking. The root can't be shared, and a link's terms can't be edited.
- Links are listed oldest first, by the machine's clock.
- A link stops at the instant of `expires_at`. It keeps its first ending, so withdrawing an expired link leaves it expired.
- A link follows its folder when that moves.
- A change that only takes sight away needs no answers. An item that leaves a link's reach is asked about again if it comes back.
- An exclusion can't be lifted, and isn't asked about again, even after the item has left and come back. To share that item, make a new link.
- An item that's hidden only by an excluded folder is asked about if it moves to where the link reaches.
- While its folder is in the trash, a link's status is still `live` and its time runs on. Visitors get `unavailable`, which uses no opening. A restore asks about all that it would show again.
- Excluding a link's own folder in a restore, or deleting that folder from the trash, withdraws the link.
- Nothing can be added to, moved within or shared from the trash, and it never empties by itself. Restoring an item needs `to` if its old folder is gone or in the trash, or if it's inside a trashed folder.
- Renaming doesn't ask. Links that show the item show its new name.
- Items in one folder may share a name. A name is 1 to 255 bytes, isn't blank, `.` or `..`, and has no slash, backslash or ASCII control character. A file's reference is 1 to 1,024 bytes, and a recipient 1 to 255.
- `/open` ignores idempotency keys, so each listing uses an opening. One address may call it 120 times a minute.
- A member may have 10,000 items, counting the trash, and 1,000 links, counting ended ones until they're deleted. Their live links may show or exclude 100,000 items in all, counted once for each link, and one change may ask about that many. Past a quota, the reply is 409.
