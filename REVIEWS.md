# Reviews

## 2027-01-06, at 639abce
One minor bug. I found no way to expose an item, revive a saved ending, pass a limit on openings or lose data.

### Bug: a listing that's crowded out can get 500, where 503 is promised
- **Input.** Start the built server with `STET_MEMORY=256M`. Ann and Eve each share a folder of 9,000 files, with 255-byte names and 1,024-byte references. Open Eve's link, which allows 999 openings, on 40 connections, 0.15 s apart, and read no reply. Then open Ann's link.
- **Right answer.** 503, and no opening used. README.md ("Unread replies") and NOTES.md both say so.
- **What it did.** Five times out of five, 500 `unsure`: "the service is low on memory right now: it may have been done, so check before you try again". No opening was used, but the visitor is told that one may have been, and can't check without using one. It's 500 at `128M` too, and the promised 503 at `1G`, with 100 connections.

### Gaps for the owner to decide
I saw each of these. README.md or NOTES.md already names the first six.
1. **A link that was listed as expired can work again.** With the disk full, a link passed its expiry. Its owner was told `expired` and `link_ended`, and its visitor got 507. Once the clock was set back and the disk had room, the visitor got in.
2. **Anyone can block other members' large listings.** Eve, above, only had to join. At `1G`, 64 unread replies were enough. An empty folder's link still opened, and so did Ann's once Eve hung up.
3. **A retry can report an expiry that's no longer true.** Set 2030 under an idempotency key, set 2090, and repeat the first request. The reply is 200 with 2030, and the link's expiry stays 2090. The ticket says that every reply gives the new time.
4. **A last-moment extension reads as expired.** While a slow disk saved one, `GET /links/:id` said `expired`. The link opened afterward.
5. **An opening's time tells of hidden items.** An empty listing took about 9 ms with 9,000 items excluded, and about 1 ms for a folder that's really empty.
6. **A visitor keeps each file's reference.** A listing has it just as it's stored, so ending or shortening the link doesn't take it back.
7. **A full server won't shorten a link.** At `64M`, three new members filled memory within their quotas. Making Ann's link expire earlier then got 507, while its visitor still got in. Excluding, trashing and withdrawing still worked.
8. **An expired link lists its `items` until its ending is saved.** `GET /links/:id` gives its owner `expired` and an empty `excluded` beside them. That lasts a moment, or as long as the disk is full.

### What I tried
Gaps 1 and 4 ran on the simulated disk and clock, and the rest on the built server. These found nothing:
- 18,000 random steps by 60 members, with kills and restarts, against a model written apart from the project's. It compared previews, answers, listings, exclusions, lifts, `shows` and changes of expiry.
- Extending 1,000 links just as they expired, four times over, and then a kill. Every link that got 200 was live, and every one that got 409 was expired.
- 40 visitors at once on a link that allows five, a stranger on a member's links and items, repeated keys, and joining under a deleted member's name. I also looked for a token in the log.
- Odd times (offsets, leap seconds, nanoseconds, past the year 9999), ids, names and cursors, fields sent twice, and the largest depth and limit.
- Previewing, moving, trashing, restoring and deleting near the quotas, as 1,000 links of 100 items and as 10 links of 9,900. Each took under a second. Paging through 9,898 long names, most of them equal, gave each item once.
