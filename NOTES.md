# Notes

## Open questions
The brief is silent on these. Each says what the app does today.

- **May an editor accept their own claim?** Yes, since many projects have one editor, who is also their busiest scholar. The record names both the author and the editor.
- **Who may read the work?** Everyone who is signed in, and anyone can join. For a closed project, set `anyone_may_join` to false in share/joining.stet.
- **Is a leaf's manuscript itself open to claims?** No. A leaf is listed under one manuscript. To reattribute it, remove it there and list it under the other.

## Rules that always hold

### The order of the leaves
1. Accepted claims never put two leaves in one position, or one leaf in two.
2. A contradiction names the accepted claims behind it, and those really do rule the new claim out.
3. Two conflicting claims can't both be accepted, even at the same moment.
4. Leaves are only drawn in one run if the accepted claims fix the distance between them.
5. Unconnected runs are never shown in a definite order. They have no numbers and no common scale, and are shuffled at each visit.
6. No leaf is listed twice, under one manuscript or two. A leaf is known by its collection and shelfmark.

### The record
7. Only an editor accepts, rejects or retires a claim, and the record says who did.
8. Nobody makes a claim or a remark, or lists a leaf, in someone else's name.
9. A claim is never reworded or deleted, so an editor decides on just what they read.
10. An open claim is accepted, rejected or withdrawn, once. An accepted one can be retired, once. Nothing else changes its standing.
11. A claim that's open or accepted is about two different leaves that are listed under its manuscript.

### Who may do what
| | Visitor | Scholar | Editor | Admin |
|-|-|-|-|-|
| Read manuscripts, leaves, claims and remarks | | yes | yes | yes |
| Add a manuscript, a leaf, a claim or a remark | | yes | yes | yes |
| Edit or remove a manuscript or a leaf, or remove a remark | | their own | any | any |
| Withdraw an open claim | | their own | their own | their own |
| Accept, reject or retire a claim | | | yes | yes |
| See email addresses, and invite or disable scholars | | | yes | yes |
| Give roles | | | | yes |

## Other rules
- A claim that contradicts accepted ones can still be proposed, since that's how a mistake is challenged.
- An editor can accept a claim and retire those in its way in one step. Either all of that happens or none of it.
- Rejecting or retiring a claim takes a reason.
- A claim that already follows from the accepted ones can be accepted too, and keeps the run together if they're retired.
