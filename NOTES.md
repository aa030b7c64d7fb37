# Notes

## Open questions about the spec
- **What if the options leave a splice with one wire in all?** That wire has no partner to merge with. Building it would leave a loose end, and dropping it would hide a wire that the options call for. So that variant has no table on that line until an engineer mends the master list, and the reply names the splice. The same goes for wires that would merge into a ring, or into a loop from a splice back to itself.
- **Do a splice's sides matter?** No splice may join fewer than three wires, so any two that are left merge, even if they lie on the same side. Sides aren't recorded.
- **What colour is a merged wire?** That of its thickest part, and among equally thick parts, that of the one whose name sorts first.
- **What is a gauge?** A cross-section in mm², so the larger gauge is the thicker wire. With AWG numbers it would be the other way round.
- **Can two plants share a variant?** No. A variant belongs to one plant, and any of that plant's lines can build it. Two plants may each have a variant of the same name.

## Rules that must always hold
1. No splice in my table joins fewer than three wires.
2. A merged wire is exactly as long as its parts together, and as thick as the thickest of them.
3. I never see a wire that my variant's options or my line exclude, alone or in a merged wire. Every other wire is built exactly once.
4. Both ends of every wire are in exactly one splice or connector, and merging never changes what's connected to what.
5. I never see another plant's variants or lines, not even in a count, a page or a sheet.
6. My table always comes from the master list and the options as they are now, and never from half of an edit.
7. An engineer's save never silently undoes another's edit to the master list.
