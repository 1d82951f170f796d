# Notes

## Open questions
- **Should a piece that's bounded on only one side be shuffled into a run's gaps too?** If X is only known to come after A, and B is 4 after A, then some books have X between them. The spreadsheet has always kept such a piece out of the gap, so that runs aren't broken up without evidence, and it still does. Its row says "order open".

## Rules that always hold

### The order of the leaves
1. Some book always obeys all of a manuscript's accepted claims, both the distances and those that say "somewhere after". So they never put two leaves in one position, or one leaf in two.
2. A contradiction names the accepted claims behind it, and those really do rule the new claim out. Each belongs to a set of named claims that rules it out, and wouldn't without that one.
3. Two conflicting claims can't both be accepted, even at the same moment.
4. Leaves are only drawn in one run if the accepted claims fix the distance between them.
5. One piece, which is a run or a loose leaf, is only shown as preceding another if every book that the accepted claims allow has it so. Pieces have no numbers and no common scale, and wherever their order is open they're shuffled at each visit, and in each download.
6. A leaf is known by its collection and shelfmark. Nobody can list one again, under one manuscript or two, or edit one into another, just by changing case, spacing or invisible marks. Shelfmarks whose numbers differ, as written in digits, are never taken for one leaf.

### The record
7. Only an editor accepts, rejects or retires a claim, and the record says who did.
8. Nobody makes a claim or a remark, or lists a leaf, in someone else's name. A remark is never reworded, and nothing changes hands.
9. A claim is never reworded or deleted, and is shown the way round that it was made, whatever its leaves are called. So an editor decides on just what they read.
10. An open claim is accepted, rejected or withdrawn, once. An accepted one can be retired, once. Nothing else changes its standing.
11. A claim that's open or accepted is about two different leaves that are listed under its manuscript.
12. Two accounts never read the same, wherever the app says who did something. Each has a number that never changes and is never reused.
13. Once a claim is about a leaf, its short name, collection, shelfmark, first and last words and photographs never change off the record. Nobody can alter or remove an entry.

### The leaves spreadsheet
14. Every listed leaf of the manuscript is in it exactly once.
15. Some book that obeys all the accepted claims has the leaves in its order. So a leaf never comes above one that the steps forward put before it, or in a gap that has no room for it.

### Who may do what
| | Visitor | Scholar | Editor | Admin |
|-|-|-|-|-|
| Read manuscripts, leaves, claims and remarks | | yes | yes | yes |
| Add a manuscript, a leaf, a claim or a remark | | yes | yes | yes |
| Edit or remove a manuscript or a leaf, or remove a remark | | their own | any | any |
| Withdraw an open claim | | their own | their own | their own |
| Accept, reject or retire a claim | | | yes | yes |
| See email addresses, and invite or disable scholars | | | yes | yes |
| Give roles | | | | yes |

## Other rules
- An editor may accept their own claim. The record names both the author and the editor.
- Anyone may join, and can then read all the work. For a closed project, set `anyone_may_join` to false in share/joining.stet.
- A leaf belongs to one manuscript. To reattribute it, remove it there and list it under the other.
- A claim that contradicts accepted ones can still be proposed, since that's how a mistake is challenged.
- An editor can accept a claim and retire those in its way in one step. Either all of that happens or none of it. A claim is in its way if the contradiction names it, or does once the chosen claims that it named are gone, and so on. If any other is chosen, the page drops its tick, and the server refuses the whole step.
- An editor may retire more of the named claims than it takes, since several may be wrong. So in the sample, #15 can replace #6, #7 or both.
- Rejecting or retiring a claim takes a reason.
- A claim that already follows from the accepted ones can be accepted too, and keeps the run together if they're retired.
- Where accepted distances alone rule out a new distance, and several chains of them lead to the same clash, a shortest one is named. If a smaller part of that chain rules the new claim out, the part is named and drawn in its place, and if several do, each is. If the editor ticks one of its claims to retire, the next chain is shown.
- Any other contradiction names one set of accepted claims, with none to spare, and says why in a sentence. If the editor ticks one of them, the next set is shown.
- A "somewhere after" claim already follows if no book could have it otherwise, and names one such set. A distance only already follows from distances, and only distances make a run.
- A claim that's too tangled to test can be proposed, rejected or withdrawn, but not accepted, and nothing can be retired in its favor. The limit never stops a plain retirement, a screen or the server's start.
- The queue and the table of claims share one allowance of effort among their claims. Any that it doesn't cover say "Open it to test it". The list of claims that a new one would rule out has a smaller allowance, and says when some weren't compared.
- A sentence names at most eight claims or leaves. The claim's own screen lists them all.
- The field for a claim's leaf offers at most 100. One whose name or shelfmark has been typed in full comes first.
- Typing a leaf's whole short name or label there chooses it, in any case, and without its accents if no other leaf then matches. Enter or leaving the field fills in its label, and an Enter that does so doesn't propose the claim. While a field names no single leaf, there's no verdict.
- A claim's leaves can be from 1 to 5,000 apart, where 1 is directly after. "Somewhere after" is one or more leaves later, with no upper limit, and the claims spreadsheet has "somewhere" for it.
- A rejected, retired or withdrawn claim can be proposed again, as a new claim with a new number.
- Claims are numbered across all manuscripts, so that "#12" is enough to cite one.
- Collections, shelfmarks and leaves' short names are compared without regard to case or spacing. A character that shows nothing and has no width never counts, even between digits, and even if it's called a space. Those are the ones that Unicode calls default ignorable, U+FFF9 to U+FFFC, and the control characters. Spacing that has width, which includes tabs, line breaks and the blank of Braille, only counts between two digits, of any script, where it keeps two numbers apart. Turkish ı and İ count as i, since their other cases are I and i. What was typed is what's saved.
- On a screen, a leaf's short name is shown without its direction marks, and with a space for any tab or line break. One that has right-to-left text reads in the direction of its first letter, and moves nothing around it. The field that edits it and the spreadsheets have it just as it was typed.
- A leaf can't be given a short name that another leaf of its manuscript has.
- Saved leaves that count as the same, or whose short names do, all stay, with their claims. Either can be corrected or removed by the usual rules. The label that they share can be left just as it is, or changed to one that's free, but not respaced. A refusal names the first of them to be listed.
- Once any claim is about a leaf, only an editor can change its name, collection or shelfmark.
- From then on, whatever becomes of that claim, the leaf's screen lists who changed what, and when. Each changed field is one entry, with its old and new text. So is each photograph that's added or removed, even along with the leaf, and the leaf's removal. Its contents and notes aren't recorded, and removed photographs aren't kept.
- A claim's Record has what happened to its two leaves after it was proposed, even once it's been rejected, retired or withdrawn. That's in the order that things were saved, whatever the clock said. The manuscript's history only has its claims.
- A leaf can't be removed while an open or accepted claim is about it. A removed leaf loses its photographs, and can still be read, but not changed.
- A manuscript can only be deleted if it has no leaves listed, and no claim has been made about it. Its removed leaves go with it, so it takes an editor if any of those are other people's.
- Each side of a leaf can have one JPEG or PNG of up to 12 MB, from whoever may edit the leaf. Its location and other notes are removed, apart from which way up it is.
- On the Runs screen, a box is "In order" if each of its parts wholly precedes the next, and "Order open" if none precedes another. Where neither is true, or boxes would nest over six deep, it's "Order partly open": the pieces come in an order that the claims allow, and each says which it comes after. Which it's open with is only shown on request. An arrow joins two neighbors there if one precedes the other.
- A loose leaf that an accepted "somewhere after" claim is about is drawn by itself, and not under "Loose leaves", though it's still counted as loose. "Show claims" hides the links to those claims too.
- The Runs screen names a piece at a gap if the claims lead forward from the leaf before the gap to the piece's first leaf, and from its last to the leaf after. Each piece links to the accepted "somewhere after" claims about its leaves.
- The table of leaves gives each one's run, but is never in order of run.
- The leaves spreadsheet is in the order of the book, and has no row for a missing leaf. It's never refused, however tangled the manuscript is.
- What's open in it is shuffled at each download, including which gap a piece lies in. So two downloads are only sure to match once the whole order is known. Past the limit in README.md, it's only partly shuffled.
- Its "After the leaf above" is empty in the first row. It has the distance if the two are in one run, "somewhere" if the steps otherwise lead from one to the other, and "order open" if they don't. The last column, "Known to come after", names each leaf that's one step back, so it shows how far an open row could move. Both columns go by the steps alone, so an order that only lack of room forces still says "order open".
- However the spreadsheet is shuffled, pieces that claims connect stay together, and nothing parts a leaf from the one that's directly after it. A piece is only put in a run's gap if claims tie it to that run on both sides.
- Escape, or a click outside a dialog, asks before it discards what's been typed there. Cancel and Close don't ask.
- The sample is invented, and is put in the name of the editor who loads it.
- People can change their own names, and their past work then shows the new one. Namesakes are allowed, and so is a name that has another's number or role typed into it.
- Wherever a screen says who did something, the name is followed by a badge such as "account 7", and by another with a shield for whoever is an editor or an admin today, even if they're disabled. Where only text fits, as in the Author filter, those come before the name.
- People see their own number on their account screen, and the People screen shows everyone's. The last column of the claims spreadsheet is the author's number.
- An account is numbered when it joins or is invited. Those that an earlier release saved are numbered when the server starts.
