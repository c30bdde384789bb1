# Reviews

## 2027-01-08, at 8fd0762
Three bugs were found, all in keeping the user's choices while columns come and go.

I drove the package from a program of its own. I tried freeze lines among hidden, folded, immovable and absent columns, narrow viewports, two pointers, and a report whose months roll forward. About 380,000 short random sessions checked rules 7, 11, 12 and 14, with some groups split by the user. Another 7 million random steps, with empty groups, ids that change between column and group, extreme numbers and tangled preferences, gave no panic and no breach of rule 17. The project's own tests passed a 12-minute random run. On ten shapes of table with 40,000 columns, no call took a second.

Below, `Sales(Jan Feb)` is a group, and everything else is a default unless it's named. Columns are 100 wide, and the viewport is 2000. Results have a bar at each freeze line.

### Bugs
**1. Columns that the user never froze become frozen.** Describe `Store Sales(Jan Feb Total)`, and roll the months forward.

| Call | Result |
|-|-|
| `freeze("Total", :right)` | `\| Store Jan Feb \| Total` |
| `set_columns` with `Store Sales(Feb Mar Total)` | `\| Store Feb Mar \| Total` |
| `set_columns` with `Store Sales(Mar Apr Total)` | `\| Store \| Mar Apr Total` |

The last should be `| Store Mar Apr | Total`. Mar was in the table and scrolling, and by rule 7 what's frozen survives a change of columns. Apr's group has old columns in two regions, so Apr should start where it's described. The wrong regions are saved as the user's own, and the next month is frozen too. If the user unfreezes the months, it happens again two months later. It also happens after `freeze_up_to("Total", :right)`, across a restore, and if the last call only takes Feb out.

**2. A move is undone when old columns leave.** Describe `Store Sales(Jan Feb) Notes`.

| Call | Result |
|-|-|
| `move("Notes", :before("Sales"))` | `\| Store Notes Jan Feb \|` |
| `set_columns` with `Store Sales(Feb Mar) Notes` | `\| Store Notes Feb Mar \|` |
| `set_columns` with `Store Sales(Mar Apr) Notes` | `\| Store Mar Apr Notes \|` |

The last should be `| Store Notes Mar Apr |`. By rule 7 the order survives, and gives way only to keep a group whole. Here Notes and Mar both stayed in the table and swapped places, with no group at risk. NOTES.md does say that a new column's place "stays open" while another is out, but rule 7 makes no exception for that, and it loses the user's only move.

**3. A move is undone when two columns leave and return together.** Describe `Store Q1(Jan Feb Mar T1) Notes`. Freeze Store left, and take T1 out.

| Call | Result |
|-|-|
| `move("Mar", :after("Notes"))` | `Store \| Jan Feb Notes Mar \|` |
| `set_columns` with every column | `Store \| Jan Feb Notes Mar T1 \|` |
| `set_columns` without Mar and Notes | `Store \| Jan Feb T1 \|` |
| `set_columns` with every column | `Store \| Jan Feb Mar T1 Notes \|` |

The last should be the same as the second, since the user did nothing in between. They split Q1 themselves, so rule 11 doesn't apply, and NOTES.md says that "a split that the user made stays". A restore doesn't bring their order back.

### For the owner to decide
NOTES.md allows each of these, or leaves it open, but a user could be hurt by it. Unless it's given, the table is `Store Q1(Jan Feb T1) Q2(Apr May T2) Notes`, with the summaries T1 and T2.

1. **Should new columns follow one that was frozen apart?** In bug 1's table, freeze Total right, and replace both months at once. The new months are frozen: `| Store | Mar Apr Total`. Yet if a whole group is frozen and all of its columns are replaced, the new ones scroll.
2. **Should moving the line forget an absent column's place?** Move Notes first, take it out, freeze left up to Store, and put it back: it's last. Or take Jan out, freeze left up to Feb, and put it back: `Store Feb | Jan T1 …`. Adding a sort key with Shift likewise forgets an absent column's sort.
3. **Should pulling the line back unfreeze absent columns?** Freeze left up to Q2, take Q2 out, freeze left up to Store, and put Q2 back: `Store Apr May T2 | Jan Feb T1 Notes |`. The same with Feb gives `Store Feb | Jan T1 …`, which splits Q1.
4. **Should a line strand a hidden column that can't move?** In `Store Q1(Jan Feb T1) Q2(Apr May) Notes`, Feb can't move. Hide it, freeze left up to Q2 and then up to Store, and show it: `Store | Jan T1 Apr May Feb Notes |`. Only the line was moved, but Q1 is split, and moving Feb back is refused. A column that can't move also splits its group if it returns after the group was frozen.
5. **Should a slipped click freeze or unfreeze columns?** Freeze left up to Feb. Press Q1's scrolling cell at (350, 5), to collapse it, and release at (355, 5). That's a move, which gathers Q1 there: `Store | Jan Feb T1 …`.
6. **Is the line "where it already is" if it only looks so?** Freeze left up to Jan, and collapse Q1, so that the line is drawn after Store. Freezing left up to Store now unfreezes the folded Jan, unseen. If Jan is described as frozen and unable to move, that call is refused.
7. **Should a hidden column stay outside a group that a line cuts?** Hide Store, move Feb before Jan, freeze left up to Feb, and show Store. It was first, and returns between Q1's pieces: `Feb | Store Jan T1 …`.
8. **Should a freeze stop later descriptions from regrouping columns?** Freeze Store, and then describe Notes as Q1's last column. It stays at the end, so Q1 has two headers, though the user never split it.
