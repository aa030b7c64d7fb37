# Notes

There are no open questions about the spec.

## Rules that must always hold
1. No splice in my table joins fewer than three wires.
2. A merged wire is exactly as long as its parts together, and as thick as the thickest of them.
3. I never see a wire that my variant's options or my line exclude, alone or in a merged wire. Every other wire is built exactly once.
4. Both ends of every wire are in exactly one splice or connector, and merging never changes what's connected to what.
5. I never see another plant's variants or lines, not even in a count, a page or a sheet.
6. What I'm sent is current and whole. My table comes from the master list and the options as they are now, and its pages are all of one table. No table or master list comes from half of an edit, even one by hand, and no list lacks rows because of a restore. A restore of the rows alone isn't covered.
7. No save of the master list or of a draft, no release and no change of options silently undoes another's edit, even after a backup is restored. Renaming a wire doesn't get round that, within the limit that README.md gives.
8. Once an account is removed or its token is replaced, that token starts no more work, even in a request that was already being sent. Only a restore can bring it back.
9. A filter by colour treats two wires alike if their colours differ only in case, in white space at either end, or in whether an accent is a character of its own.
10. Any master list that I can save, I can read and save again unchanged.
11. Neither a release nor a change of options takes a working table from a line.
12. A release changes exactly the tables that its impact listed, just as it said.
13. Until a draft is released, making, copying, saving or discarding it changes nothing that line staff see, and no other draft or its seal.

## Other rules that a user would notice
- A variant has no table on a line if its options leave a splice with one wire in all, or leave wires that would merge into a ring or into a loop from a splice back to itself. It gets 409 there, with the code `loose_end` or `closed_loop` and the first splice at fault.
- A splice's sides aren't recorded, so any two wires that are left in it merge, even if they're on the same side.
- A merged wire's name, and the direction of a row with no splice, follow the order of the master list. So saving the wires in reverse can turn W1+W2 at X1 into W2+W1 at X2.
- A merged wire has its thickest part's colour. Among equally thick parts, that's the one whose name sorts first.
- A gauge is a cross-section in mm², so the larger gauge is the thicker wire.
- A variant belongs to one plant, and any of that plant's lines can build it. Two plants may each have a variant of the same name.
- Ids and the master list's revision are shared across plants. So line staff can tell how many lines or variants other plants have added, and that an engineer has saved, but not what.
- Another plant's variant or line gets 404, and so does a variant with a line of a different plant.
- The name of an option, connector, splice or wire is 1 to 40 ASCII letters, digits or `-_./`, and its case matters. A splice can't have a connector's name.
- A wire may have both ends in one connector, but not in one splice.
- A variant or a condition can only name options that the master list has, and the master list can't drop one that a variant has.
- A master list has at most 10,000 each of options, connectors, splices and wires, in 8 MiB. It also gets 413 if it would read back as more than that, with a revision of 19 digits. A draft's list has the same limits. Any other request has at most 64 KiB, except that a change of options has as much again for its `was`.
- A save with more than 10,000 entries in one list of a `when` gets 400, with the code `long_condition`. A stored list that's over that limit or the one above still opens, but has to be shortened to be saved again.
- A length is 1 to 1,000,000 whole millimetres, a coordinate is within 1,000,000 mm of zero, and a gauge is 0.01 to 1,000 mm², with at most two decimals.
- A page has at most 500 rows of a table, or 100 of another list. If a table's rows have changed since the last page, the next gets 409 with the code `table_changed`, so start again.
- A server works on three of an account's pages or sheets at a time. The others wait, and get 429 after 20 s.
- Turns are counted for each account, so several accounts' slow filters can hold up other plants. Other engineers' writes can delay a large save or release, or make it fail with 503.
- An unknown query parameter is ignored, so `?colour=red` gets every row.
- Rows that a sort leaves tied are ordered by `from` and then by wire, in the direction of the sort's last field.
- A sheet is CSV. It begins with its variant, options, line, revision, filter and how many of the table's rows it has. A cell that a spreadsheet could take for a formula gets a `'` in front.
- A server works on three of an account's impacts, changes, releases or changes of options at a time, apart from its pages and sheets. The others wait, and get 429 after 20 s.
- If a save or a new line overtakes a change of options while its tables are being tried, they're tried again, for up to two minutes. If that comes in its last moment, and they take over 3 s to try, it gets a 5xx and changes nothing.
- Any engineer may edit, release or discard any draft. Its name is free again once it's gone.
- A copy's `base_revision` is the master list's revision when the copy was made, even if it lacks some of that list's edits.
- A `from` that doesn't fit in 64 bits gets a plain 400, and not `unknown_draft`.
- An item that was changed in the master list and then changed back isn't a conflict. So if two drafts make the same change, one is released and a save takes it back, the other makes it again. Its impact shows that.
- So getting past a conflict with the master list's version can bring back a value that a later save took out. The draft still counts that value as its own change.
- The order of a condition's entries is part of its wire, so changing it is a change, and can conflict.
- A seal is good again if the variants' options go back to what they were. Any save ends it, even one that changes nothing.
- Releasing a draft that changes nothing still makes a new revision.
- A release with a conflict gets `stale_impact`, since no impact can have sealed it.
- Plants and lines can't be renamed or removed.
