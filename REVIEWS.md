# Reviews

## 2027-01-07, of cd372fa

**No bug was found.** All of this was tried through the built program:
- Odd filters, sorts, colours, names, numbers and JSON, and pages sorted by very long merged names.
- 5,000 random saves, copies and releases across two servers. Conflicts, impacts, changes and the tables after each release agreed with a model that was written for this review.
- Nine shapes of the largest list, each saved, looked up, copied, tried and released. An impact near the limit took 19 s.
- Strangers, another plant's staff, and repeated copies and releases sent to both servers at once.
- Ending the token, or changing the draft, the master list, options or lines, during a release. Also killing the server or its connections then, and restoring a backup under a running server.

### For the owner to decide
Each was seen, and could hurt a user. None is counted as a bug. The lists are README.md's example, unless they're described.
1. **A restore brings back ended tokens.** Back up, remove an engineer, and restore: their token goes from 401 to 200. Rule 8 has no exception for that, and nothing tells an admin to end such tokens again. A lost draft's id is also given to the next new one.
2. **Getting past a conflict can bring back a mistake.** A save sets W1 to 999 mm. A draft that conflicts puts 999 in too, as README.md advises. Another save puts W1 back, and the draft's release makes it 999 again. That's the settled rule about an item that's changed back, but here the draft's author never wanted the change.
3. **A copy that's behind looks current** (the open question in NOTES.md). Make a draft, change W1 in the master list, and copy the draft. The copy has the current `base_revision`, yet changing its W1 gets `edit_conflict`. Left alone, it shows the old W1 and releases the new one.
4. **A large enough site can't release anything.** With 1,000 tables, and a list of 2,000 wires, 2,000 connectors and 500 splices, an impact gets 422 `too_much_to_check`. What's left is `PUT /master`, which tries no table: a save that left Base with a loose end got 200.
5. **Two wires on the same side of a splice merge.** With W1 and W2 both between X1 and S1, Base gets one wire from X1 back to X1, with no warning. SPEC.md speaks of one wire on each side.
6. **A list's order can rename and move a row.** Saving the wires in reverse turns W1+W2 at X1 into W2+W1 at X2. The same edit in a draft has an empty impact, since a draft's order is ignored.
7. **A bad edit by hand can't be mended through the routes alone.** After SQL sets a length of 2,000,000 mm, tables get 500, and so does `GET /master`. So the stamp that a save needs has to be read in SQL too.
8. **Other engineers' writes can keep a large save out.** With a list of 8 MB and one small write a second, a release or a `PUT /master` took 6 to 8 s, and not about 2. With a write every 20 ms, they got 503 after 20 s.

### What's called proved
Three slips were made together in a scratch copy, and all 108 claims were still proved. An impact called a loose end a loop, a draft's two lists were swapped before its changes were made, and a release skipped its trial. The committed code has none of them. README.md now says that those steps are only tested.
