# Notes

There are no open questions about the spec.

## Rules that must always hold
1. No splice in my table joins fewer than three wires.
2. A merged wire is exactly as long as its parts together, and as thick as the thickest of them.
3. I never see a wire that my variant's options or my line exclude, alone or in a merged wire. Every other wire is built exactly once.
4. Both ends of every wire are in exactly one splice or connector, and merging never changes what's connected to what.
5. I never see another plant's variants or lines, not even in a count, a page or a sheet.
6. What I'm sent is current and whole. My table comes from the master list and the options as they are now, and its pages are all of one table. No table or master list comes from half of an edit, even one by hand, and no list lacks rows because of a restore. A restore of the rows alone isn't covered.
7. No save of the master list or of a draft, no release and no change of options silently undoes another's edit, even after a backup is restored. Renaming a wire doesn't get round that, within the limit that's given below.
8. Once an account is removed or its token is replaced, that token starts no more work, even in a request that was already being sent. Only a restore can bring it back.
9. A filter by colour treats two wires alike if their colours differ only in case, in white space at either end, or in whether an accent is a character of its own.
10. Any master list that I can save, I can read and save again unchanged.
11. Neither a release nor a change of options takes a working table from a line.
12. A release changes exactly the tables that its impact listed, just as it said.
13. Until a draft is released, making, copying, saving or discarding it changes nothing that line staff see, and no other draft or its seal.

## Other rules that a user would notice
### Plants and variants
- A variant belongs to one plant, and any of that plant's lines can build it. Two plants may each have a variant of the same name.
- Another plant's variant or line gets 404, and so does a variant with a line of a different plant.
- Ids and the master list's revision are shared across plants. So line staff can tell how many lines or variants other plants have added, and that an engineer has saved, but not what.
- Plants and lines can't be renamed or removed.
- A variant or a condition can only name options that the master list has. The master list can't drop one that a variant has, though a draft's list can.
- A change of options gets 400 without `was`, which may have any order and any repeats. A table that's refused already doesn't stop the change, and a new variant's tables aren't tried.
- If a save or a new line overtakes a change of options while its tables are being tried, they're tried again, for up to two minutes. If that comes in its last moment, and they take over 3 s to try, it gets a 5xx and changes nothing.

### The master list
- The name of an option, connector, splice or wire is 1 to 40 ASCII letters, digits or `-_./`, and its case matters. A splice can't have a connector's name.
- A wire may have both ends in one connector, but not in one splice.
- A length is 1 to 1,000,000 whole millimetres, and a coordinate is within 1,000,000 mm of zero. A gauge is a cross-section of 0.01 to 1,000 mm², with at most two decimals, so the larger gauge is the thicker wire.
- A list is read with no empty `when`, and with no empty list in one.
- Each save or release returns a new revision and a new stamp, even if it changes nothing. A save with no stamp gets 400, unless it sends revision 0, the empty list.

### Tables
- A lookup gets `loose_end` if a splice is left with one wire in all. It gets `closed_loop` if wires would merge into a ring, or into a loop from a splice back to itself. The refusal names the first splice at fault.
- A splice's sides aren't recorded, so any two wires that are left in it merge, even if they're on the same side.
- A merged wire's name, and the direction of a row with no splice, follow the order of the master list. So saving the wires in reverse can turn W1+W2 at X1 into W2+W1 at X2.
- Among a merged wire's equally thick parts, the one whose name sorts first gives the colour.
- A colour is free text, and is shown as it was saved. Rule 9 also applies to sorts, and to the colour that is typed in a filter. Case goes by Unicode's full folding, so `weiß` is `WEISS`, and an accent still counts. No language's own rules apply, so the Turkish `SARI` isn't `sarı`, and `grün` sorts after `gruz`.
- Rows that a sort leaves tied are ordered by `from` and then by wire, in the direction of the sort's last field.
- An unknown query parameter is ignored, so `?colour=red` gets every row.
- If a table's rows have changed since the last page, the next gets 409 `table_changed`, so start again.
- A sheet is CSV. It begins with its variant, options, line, revision, filter and how many of the table's rows it has. A cell that a spreadsheet could take for a formula gets a `'` in front.

### Drafts
- Any engineer may edit, release or discard any draft. Its name is free again once it's gone. It has revisions and stamps of its own, and its `base_revision` is the master list's when it was made.
- Items are matched by kind and name, and compared whole, including the order of a condition's entries. In a release the master list keeps its order, and new items follow in the draft's.
- An impact's items are ordered by `variant_id` and then `line_id`. An impact or a table's changes get any conflict, or the refusal that a save of the resulting list would. A release with a conflict gets `stale_impact`, since no impact can have sealed it.
- An item that was changed and then changed back counts as unchanged. So if two drafts make the same change, one is released and a save takes it back, the other makes it again. Likewise, getting past a conflict with the master list's version can bring back a value that a later save took out. The impact shows both.
- A rename's conflict is a wire that both the draft and the master list have removed, where the draft has added one between the same two points, either way round, under a name that the master list doesn't have. The refusal names the removed wire, once there's no other conflict. To get past it, take the new wire out of the draft, or put the old one back as it was copied.
- That misses a rename that also moves an end, or renames that end's connector or splice. It also stops an unrelated new wire that happens to join the same points.
- A copy starts with its original's list as it was last saved, even one that couldn't be released. If there's no such draft, it gets 400 `unknown_draft`, even if the name is taken too. A `from` that doesn't fit in 64 bits gets a plain 400.
- A copy's changes are counted from the master list as it is when the copy is made, unless the original lacks one of that list's edits or has a conflict. Then they're counted from the same list as the original's, whatever its `base_revision` says. So it has the original's conflicts, and its release doesn't take that edit back.
- Any save of the draft or of the master list ends a seal, even one that changes nothing. A seal is good again if the variants' options go back to what they were.

### Limits
- A master list, or a draft's, has at most 10,000 each of options, connectors, splices and wires, in 8 MiB. It also gets 413 if it would read back as more than that, with a revision of 19 digits. Any other request has at most 64 KiB, except that a change of options has as much again for its `was`.
- A save with more than 10,000 entries in one list of a `when` gets 400 `long_condition`. A stored list that's over that limit or the one above still opens, but has to be shortened to be saved again.
- A page has at most 500 rows of a table, or 100 of another list.
- An impact, a release or a change of options tries at most 20,000 tables and 2,000,000 wires, and otherwise gets 422 `too_much_to_check`. The wires are the number of tables times the size of the master list, or of the resulting list if that's larger. In that size, ten connectors or splices count as a wire, and so do a hundred options or entries of conditions. So that's about 1,500 tables of 1,200 wires, or 190 of 10,000.
- An impact, a release or a table's changes also get that 422 if the variants have over 2,000,000 options between them.
- A server works on three of an account's pages or sheets at a time, and apart from those on three of its impacts, changes, releases or changes of options. The others wait, and get 429 after 20 s.
- Several accounts' slow filters can hold up other plants. Other engineers' writes can delay a large save or release, or make it fail with 503.
