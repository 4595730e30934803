# Notes

## Open questions
- **Does adding an item count as a move?** SPEC.md names moves and restores, but also says that the service "asks before existing links reach anything new". So adding asks too.
- **Can several people work in one tree?** SPEC.md doesn't say. Each member has their own, so an item's owner and its links' owner are the same person.
- **What is an opening?** Here it's one request that gets a link's whole listing. A visitor whose reply is lost has still used one.

## What must always hold
1. Moving, restoring or adding an item never exposes it through an existing link unless I confirm that item for that link.
2. What I've excluded from a link never shows through it.
3. A link that allows five openings succeeds at most five times.
4. A link that has expired, been withdrawn or been used up never works again, even if I restore its folder from the trash.
5. A visitor sees only what's in the shared folder now, down to the link's depth.
6. A preview tells me exactly who would gain or lose sight of what.
7. No other member can see or change my items or my links.
