# Reviews

## 2027-01-06, at 639abce
One minor bug. I found no way to expose an item, revive a saved ending, pass a limit on openings or lose data.

### Bug: a listing that's crowded out can get 500, where 503 is promised
- **Input.** Start the built server with `STET_MEMORY=256M`. Ann and Eve each share a folder of 9,000 files, with 255-byte names and 1,024-byte references. Open Eve's link, which allows 999 openings, on 40 connections, 0.15 s apart, and read no reply. Then open Ann's link.
- **Right answer.** 503, and no opening used. README.md ("Unread replies") and NOTES.md both say so.
- **What it did.** Five times out of five, 500 `unsure`: "the service is low on memory right now: it may have been done, so check before you try again". No opening was used, but the visitor is told that one may have been, and can't check without using one. It's 500 at `128M` too, and the promised 503 at `1G`, with 100 connections.

### Gaps for the owner to decide
I saw each of these. README.md or NOTES.md already names the first six.
1. **A link that was listed as expired can work again.** With the disk full, a link passed its expiry. Its owner was told `expired` and `link_ended`, and its visitor got 507. Once the clock was set back and the disk had room, the visitor got in.
2. **Anyone can block other members' large listings.** Eve, above, only had to join. At `1G`, 64 unread replies were enough. An empty folder's link still opened, and so did Ann's once Eve hung up.
3. **A retry can report an expiry that's no longer true.** Set 2030 under an idempotency key, set 2090, and repeat the first request. The reply is 200 with 2030, and the link's expiry stays 2090. The ticket says that every reply gives the new time.
4. **A last-moment extension reads as expired.** While a slow disk saved one, `GET /links/:id` said `expired`. The link opened afterward.
5. **An opening's time tells of hidden items.** An empty listing took about 9 ms with 9,000 items excluded, and about 1 ms for a folder that's really empty.
6. **A visitor keeps each file's reference.** A listing has it just as it's stored, so ending or shortening the link doesn't take it back.
7. **A full server won't shorten a link.** At `64M`, three new members filled memory within their quotas. Making Ann's link expire earlier then got 507, while its visitor still got in. Excluding, trashing and withdrawing still worked.
8. **An expired link lists its `items` until its ending is saved.** `GET /links/:id` gives its owner `expired` and an empty `excluded` beside them. That lasts a moment, or as long as the disk is full.

### What I tried
Gaps 1 and 4 ran on the simulated disk and clock, and the rest on the built server. These found nothing:
- 18,000 random steps by 60 members, with kills and restarts, against a model written apart from the project's. It compared previews, answers, listings, exclusions, lifts, `shows` and changes of expiry.
- Extending 1,000 links just as they expired, four times over, and then a kill. Every link that got 200 was live, and every one that got 409 was expired.
- 40 visitors at once on a link that allows five, a stranger on a member's links and items, repeated keys, and joining under a deleted member's name. I also looked for a token in the log.
- Odd times (offsets, leap seconds, nanoseconds, past the year 9999), ids, names and cursors, fields sent twice, and the largest depth and limit.
- Previewing, moving, trashing, restoring and deleting near the quotas, as 1,000 links of 100 items and as 10 links of 9,900. Each took under a second. Paging through 9,898 long names, most of them equal, gave each item once.

## 2027-01-06, a second review, at 9f40ae7
Two bugs that need memory to be short, and one minor one. I found no request that exposes an item, revives a link or passes a limit on openings.

### Bug 1: a full server won't withdraw a large link, but still lets its visitors in
- **Input.** Start the built server with `STET_MEMORY=256M`, and have Ann and 16 others join. Ann puts 9,000 files in a folder, each named `photo.jpg` with the reference `blob:17`. She makes ten links to it, one of which excludes all but ten files. The others add files with 255-byte names and 1,024-byte references, within their quotas, until one gets 507, which takes about 112,000. Ann then withdraws a link, and its visitor opens it.
- **Right answer.** 200, and then 410 `withdrawn`. README.md warns that full memory can refuse a change. But this one frees memory, and no owner would want strangers, who only have to join, to keep her link open against her will.
- **What it did.** Withdrawing got 507 nine times out of nine, and the visitor got the listing nine times out of nine, with a wait of 20 s and a restart among them. That was so with and without the exclusions. Deleting the link, shortening it and trashing its folder got 507 too.
- **At other sizes.** At `128M`, neither link could be withdrawn, and the one with exclusions still opened. At `1G`, withdrawing worked, and trashing got 507. Links of up to 500 items could be withdrawn even at `64M`. So the last sentence of gap 7, above, doesn't always hold.

### Bug 2: a deleted account's data can stay, and keep the server full
- **Input.** At `64M`, have Bo and three others join. Each of the three in turn makes 1,000 links to a folder of 99 files, and then adds 9,900 files with 255-byte names and 1,024-byte references, until the third gets 507. All three send `DELETE /me`, and get 204. A minute later, Bo adds a folder, and someone new joins.
- **Right answer.** 201 and 200. The accounts are deleted, and no member has a single item.
- **What it did.** Bo got 507 and the newcomer 503, and the same after a restart. The log keeps saying `members.clean_up_removed is stuck … it ran out of memory`. Nobody can sign in to delete those items now. Restarting at `1G` cleared it. A deleted member's links do get 404 meanwhile.
- **At other sizes.** The removal also stuck when Ann left bug 1's full server, at `128M`, `256M` and `1G`. The server needn't be full: at `128M`, it stuck for a member with 10,000 items of that size and ten links to them, while another could still add items. At `256M`, that one finished.

### Bug 3, minor: a repeated `POST /links` doesn't get its first reply
- **Input.** Send the same `POST /links` twice, with the same `Idempotency-Key`.
- **Right answer.** NOTES.md says that a repeated write "gets its first reply", which was 201 with the link. README.md says that the token is sent just once, so it may be NOTES.md that's wrong.
- **What it did.** 409 `already_done`, which neither page mentions, with no token and no id. Just one link was made. An owner whose first reply was lost has a live link that she can't send to anyone.

### Gaps for the owner to decide
I saw each of these. They're numbered on from the first review's.

9. **A trashed folder may not fit back.** Trash a folder of 4,000 files that has 20 links, and then share another like it 20 times. The first one's restore can be previewed, but confirming that preview gets 409 for the quota.
10. **A move that would show nothing can be too large.** Moving a folder of 4,000 files under 25 links gets 409 `too_much_to_review`, even if the answers exclude it from all 25. Excluding it from each link beforehand works.
11. **A journal that's cut short after a crash can revive a link.** Withdraw a link, kill the server, and cut its journal inside that last write. The server starts, logs that it dropped some bytes, and opens the link. After a clean stop, it refuses to start.

### What I tried
All of it ran on the built server. These found nothing:
- Data saved by the first release, 19efafd, with a trashed folder, an exclusion and ended links. I restored, extended, lifted and listed on it, and then went back to that release.
- A second server on the same data, data behind a symbolic link, and a journal that's missing, corrupted, halved or replaced while in use.
- Previews, questions and listings of up to 68 MB, with quotes, Chinese and control characters, and 30 such listings at once.
- Withdrawing and extending while another member kept 600 of the largest restores waiting. Each took about 0.1 s.
- Trashing, restoring and deleting 10,000 nested folders under ten links. Killing the server at seven points in a restore of 100,000 gains, which left all or none.
- 30,000 links that expire at once, after which another member's expiry was still saved in about two seconds. Paging through an item's links when 3, or 997, of 1,000 show it.
- One idempotency key used for different items, links and members, or again after `needs_confirmation`. Saving 100,000 keys didn't crowd out another member.
- Opening by other methods, with odd paths and headers, from another site and past the rate limit. Only listings were counted, and the log had no token. A link's token as a session and the reverse, and a logged-out session after a restart.
