# Notes

## Open questions about the spec
- **Which neighbor is a hidden column's "old neighbor"?** It has two, and they can be moved apart. We take the one that shares more of its groups, or else the left one. The hidden column goes wherever that neighbor goes, even into or out of a frozen side.
- **What is "too little room to scroll"?** The caller says, in `Options.min_scroll_width`.
- **May a group that isn't inseparable be split?** We say yes. It then has one header cell for each run of its columns, and dragging any of them moves the whole group.

## Rules that must always hold
1. A group's header spans exactly its visible columns.
2. An inseparable group stays together, on one side of a freeze line.
3. Resizing or moving a column never sorts the table.
4. A hidden column comes back beside its old neighbor.
5. Frozen columns never take the room that I need to scroll.
6. No column is ever lost, doubled, or given a width outside its limits.
7. My widths, order, hidden and frozen columns and sorting survive a change to the table's columns.
