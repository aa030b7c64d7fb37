# Reviews

## 2027-01-07, of cd372fa

**No bug was found.** All of this was tried through the built program:
- Odd filters, sorts, colours, names, numbers and JSON, and pages sorted by very long merged names.
- 5,000 random saves, copies and releases across two servers. Conflicts, impacts, changes and the tables after each release agreed with a model that was written for this review.
- Nine shapes of the largest list, each saved, looked up, copied, tried and released. An impact near the limit took 19 s.
- Strangers, another plant's staff, and repeated copies and releases sent to both servers at once.
- Ending the token, or changing the draft, the master list, options or lines, during a release. Also killing the server or its connections then, and restoring a backup under a running server.

### For the owner to decide
Each was seen, and could hurt a user. None is counted as a bug. The lists are README.md's example, unless they're described.
1. **A restore brings back ended tokens.** Back up, remove an engineer, and restore: their token goes from 401 to 200. Rule 8 has no exception for that, and nothing tells an admin to end such tokens again. A lost draft's id is also given to the next new one.
2. **Getting past a conflict can bring back a mistake.** A save sets W1 to 999 mm. A draft that conflicts puts 999 in too, as README.md advises. Another save puts W1 back, and the draft's release makes it 999 again. That's the settled rule about an item that's changed back, but here the draft's author never wanted the change.
3. **A copy that's behind looks current** (the open question in NOTES.md). Make a draft, change W1 in the master list, and copy the draft. The copy has the current `base_revision`, yet changing its W1 gets `edit_conflict`. Left alone, it shows the old W1 and releases the new one.
4. **A large enough site can't release anything.** With 1,000 tables, and a list of 2,000 wires, 2,000 connectors and 500 splices, an impact gets 422 `too_much_to_check`. What's left is `PUT /master`, which tries no table: a save that left Base with a loose end got 200.
5. **Two wires on the same side of a splice merge.** With W1 and W2 both between X1 and S1, Base gets one wire from X1 back to X1, with no warning. SPEC.md speaks of one wire on each side.
6. **A list's order can rename and move a row.** Saving the wires in reverse turns W1+W2 at X1 into W2+W1 at X2. The same edit in a draft has an empty impact, since a draft's order is ignored.
7. **A bad edit by hand can't be mended through the routes alone.** After SQL sets a length of 2,000,000 mm, tables get 500, and so does `GET /master`. So the stamp that a save needs has to be read in SQL too.
8. **Other engineers' writes can keep a large save out.** With a list of 8 MB and one small write a second, a release or a `PUT /master` took 6 to 8 s, and not about 2. With a write every 20 ms, they got 503 after 20 s.

### What's called proved
Three slips were made together in a scratch copy, and all 108 claims were still proved. An impact called a loose end a loop, a draft's two lists were swapped before its changes were made, and a release skipped its trial. The committed code has none of them. README.md now says that those steps are only tested.

## 2027-01-07, of 94b4a54

**Two bugs were found.** In both, line staff get an empty table with 200. Both need work on the database while the server runs, and none was found through the routes alone. This review looked where the last one didn't, through the built program:
- Lookups *during* a restore (plain, parallel and in one transaction), and during edits by hand.
- 5,360 colour filters, and pages and sheets of 1,800 drawn colours in awkward Unicode, against a model written for this review.
- Idempotency keys that are reused by another account, on another route, or after a discard or the account's removal.
- 60 stations at once on uncached tables of 20,000 rows, a caller who hangs up while a table is derived, 30 impacts at once, and several accounts' slow filters.
- Large saves after Postgres has analysed a small list, 105 large drafts, drafts that rename a wire, two servers starting on an empty database, and a database that goes away and comes back.

### Bugs
**1. After a parallel restore, a table stays empty.**
- *Input:* Save a list with 500 connectors, 3,000 splices and 9,000 wires, where wire `i` runs from connector `i % 500` to splice `i % 3000`. Run `pg_dump -Fc`, and save the list again. While line staff look up a table in a loop, with 20 ms between lookups, run `pg_restore --clean --if-exists -j 4`. When that has ended without an error, look the table up again.
- *Right answer:* Revision 1, with 9,000 rows. Rules 3 and 6 say that every included wire is built, and that a table comes from the master list as it is now. README.md says that a cached table can't be stale, and that a restore doesn't mislead the cache.
- *What it did:* 200, with revision 1 and `count` 0, and the sheet said `Rows: 0 of 0`. `GET /master` had all 9,000 wires, and another variant's table had all its rows. The table was still empty three minutes later, and was right after a restart.
- *How often:* In 6 of 10 such restores. It takes a lookup at the wrong moment, and wasn't seen without `-j`, with 1,200 wires, or with each station pausing for half a second or more.

**2. A lookup during an edit by hand gets a table from half of the edit.**
- *Input:* Start from README.md's example, before any lookup. Reload the wires in one transaction that begins as NOTES.md says, and look up Comfort and Base during its pause:
  ```sql
  begin;
  update master set revision = revision + 1;
  create temp table w as select * from master_wire;
  update w set length_mm = 410 where name = 'W1';
  truncate master_wire;
  select pg_sleep(1);
  insert into master_wire select * from w;
  commit;
  ```
- *Right answer:* Comfort's three rows, at revision 1 or 2, or else a refusal. Rule 6 says that a table never comes from half of an edit, and no revision was ever without wires. With `delete from` in place of `truncate`, the answers are right.
- *What it did:* Comfort got 200, with revision 1 and `count` 0. Base's sheet said `Master list revision: 1` and `Rows: 0 of 0`. `GET /master` gave revision 1 with no wires. A draft that was made in the pause got 201, and still had no wires afterwards. Later lookups were right.

### For the owner to decide
Each was seen, and could hurt a user. None is counted as a bug. They follow on from the last review's eight.

9. **Renaming a wire gets past the check for conflicts.** A draft renames W3 to W3A, and a save then removes W3. The draft's release gets 200, and the wire is back. If two drafts rename W3 differently, both are released, and Comfort builds the wire twice. The impact counts the added rows, but names no conflict.
10. **One engineer's change of options silently undoes another's.** Comfort has `mirror`. One engineer adds `heater`, and another, who hasn't seen that, adds `tow`. Both get 204, and `heater` is gone. Rule 7 only covers the master list and drafts.
11. **A change of options goes live untried.** Give Base `mirror`, and release a draft in which W2 needs it. Taking `mirror` from Base again gets 204, and its table then gets 409 `loose_end`.
12. **Five accounts can hold up another plant.** On a table of 20,000 rows and 10,000 colours, a filter of 200 `colour contains` tests takes over 4 s. With five accounts each sending three, another plant's lookup took 21 s. With four, it took 2 s.
13. **A misspelled option in an edit by hand drops a wire.** After SQL sets W3's `all_of` to `{miror}`, Comfort gets 200 with just W1+W2. A save would have refused that list, and an impact does.
14. **A search under the wrong name is ignored.** `?colour=red` and `?filtr=…` get 200 with every row, though an unknown name in a body gets 400. Only a sheet says `Filter: none`.
