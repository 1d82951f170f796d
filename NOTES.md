# Notes

A *piece* is a run or a loose leaf. A *step* goes forward from a leaf to a later one of the same run, or along an accepted "somewhere after" claim.

## Rules that always hold

### The order of the leaves
1. Some book always obeys all of a manuscript's accepted claims, both the distances and those that say "somewhere after". So they never put two leaves in one position or one leaf in two, and two that conflict can't both be accepted, even at the same moment.
2. A contradiction names the accepted claims behind it, and those really do rule the new claim out. Each belongs to a set of named claims that rules it out, and wouldn't without that one.
3. Leaves are only drawn in one run if accepted distances fix how far apart they are.
4. One piece is only shown as preceding another if every book that the accepted claims allow has it so. Pieces have no numbers and no common scale, and wherever their order is open they're shuffled at each visit, and in each download.
5. The leaves spreadsheet has one row for each listed leaf, and no others. Some book that obeys all the accepted claims has the leaves in its order, however tangled the manuscript is. So a leaf never comes above one that steps put before it, or in a gap that has no room for it.

### Telling leaves apart
6. A leaf is known by its collection and shelfmark, and within its manuscript by its short name too. Nobody can list a leaf with the same label as another, or edit one into another. These don't tell two labels apart:
   - Case. Turkish ı and İ count as i, since their other cases are I and i.
   - A character that shows nothing and has no width, even between digits, and even if it's called a space. Those are the ones that Unicode calls default ignorable, U+FFF9 to U+FFFC, and the control characters.
   - Spacing that has width, which includes tabs, line breaks and the blank of Braille. But it does count between two digits of any script, so shelfmarks whose numbers differ are never taken for one leaf.

### The record
7. Only an editor accepts, rejects or retires a claim, and the record says who did.
8. Nobody makes a claim or a remark, or lists a leaf, in someone else's name. A remark is never reworded, and nothing changes hands.
9. A claim is never reworded or deleted, and is shown the way round that it was made, whatever its leaves are called. So an editor decides on just what they read.
10. An open claim is accepted, rejected or withdrawn, once. An accepted one can be retired, once. Nothing else changes its standing.
11. A claim that's open or accepted is about two different leaves that are listed under its manuscript, so neither can be removed.
12. Two accounts never read the same, wherever the app says who did something. Each has a number that never changes and is never reused.
13. Once a claim is about a leaf, whatever becomes of that claim, the leaf's short name, collection, shelfmark, first and last words and photographs never change off the record. Nobody can alter or remove an entry.

### Who may do what
| | Visitor | Scholar | Editor | Admin |
|-|-|-|-|-|
| Read manuscripts, leaves, claims and remarks | | yes | yes | yes |
| Add a manuscript, a leaf, a claim or a remark | | yes | yes | yes |
| Edit or remove a manuscript or a leaf, or remove a remark | | their own | any | any |
| Change the short name, collection or shelfmark of a leaf that has claims | | | yes | yes |
| Withdraw an open claim | | their own | their own | their own |
| Accept, reject or retire a claim, even their own | | | yes | yes |
| See email addresses, and invite or disable scholars | | | yes | yes |
| Give roles, and demote or disable another admin | | | | yes |

## Other rules

### Making a claim
- A claim's leaves can be from 1 to 5,000 apart, where 1 is directly after. "Somewhere after" is one or more leaves later, with no upper limit.
- Claims are numbered across all manuscripts. One that was rejected, retired or withdrawn can be proposed again, with a new number.
- Typing a leaf's whole short name or label in the form chooses it, in any case, and without its accents if no other leaf then matches. Enter or leaving the field fills in its label, and an Enter that does so doesn't propose the claim. While a field names no single leaf, there's no verdict.
- That field offers at most 100 leaves. One whose name or shelfmark has been typed in full comes first.

### Verdicts and rulings
- Where accepted distances alone rule out a new distance, and several chains of them lead to the same clash, a shortest one is named. If a smaller part of that chain rules the new claim out, the part is named and drawn in its place, and if several do, each is. Any other contradiction names one set of claims, and says why in a sentence.
- A distance only already follows from distances. A "somewhere after" claim already follows if no book could have it otherwise, and names one such set. Either can be accepted, and then holds if those are retired.
- An editor can accept a claim and retire those in its way, and either all of that happens or none of it. A claim is in its way if the contradiction names it, or does once the ticked claims that it named are gone, and so on. Each tick shows the next contradiction. If any other claim is chosen, the page drops its tick, and the server refuses the whole ruling.
- An editor may retire more of the named claims than it takes, since several may be wrong. So in the sample, #15 can replace #6, #7 or both.
- A claim that's too tangled to test can be rejected or withdrawn, but nothing can be retired in its favor. The limit never stops a plain retirement, a screen or the server's start.
- The list of open claims that a new one would rule out has a smaller allowance of effort than the queue, and says when some weren't compared.
- A sentence names at most eight claims or leaves. The claim's own screen lists them all.

### The Runs screen
- One piece precedes another if steps lead from its last leaf to the other's first. A piece is named at a gap if they lead from the leaf before the gap to its first leaf, and from its last to the leaf after.
- A box is "In order" if each of its parts wholly precedes the next, and "Order open" if none precedes another. Where neither is true, or boxes would nest over six deep, it's "Order partly open": the pieces come in an order that the claims allow, and each says which it comes after. Which it's open with is only shown on request. An arrow joins two neighbors there if one precedes the other.
- Each piece links to the accepted "somewhere after" claims about its leaves, unless "Show claims" is off. A loose leaf that has any is counted as loose, but is drawn by itself, and not under "Loose leaves".

### Tables and spreadsheets
- The table of leaves gives each one's run, but is never in order of run.
- In the leaves spreadsheet, "After the leaf above" is empty in the first row. It has the distance if the two are in one run, "somewhere" if steps otherwise lead from one to the other, and "order open" if they don't. "Known to come after" names each leaf that's one step back.
- Its shuffling includes which gap a piece lies in, but pieces that claims connect stay together, and nothing parts a leaf from the one that's directly after it. A piece is only put in a run's gap if claims tie it to that run on both sides, so one that's bounded on only one side stays out.
- The claims spreadsheet has "somewhere" for a claim with no distance, and its last column is the author's number.

### Leaves and manuscripts
- A leaf belongs to one manuscript. To reattribute it, remove it there and list it under the other. A removed leaf can still be read.
- Leaves that an earlier release saved with the same label all stay, with their claims, and can be corrected or removed by the usual rules. The label that they share can be left just as it is, or changed to one that's free, but not respaced. A refusal names the first of them to be listed.
- A label is saved and downloaded as it was typed. On a screen, outside the field that edits it, a short name is shown without its direction marks, and with a space for any tab or line break. One that has right-to-left text reads in the direction of its first letter.
- A leaf's screen lists its recorded changes. Each changed field is one entry. So is each photograph that's added or removed, even along with the leaf, and the leaf's removal. Removed photographs aren't kept.
- A claim's Record has what happened to its two leaves after it was proposed, even once it's been rejected, retired or withdrawn. That's in the order that things were saved, whatever the clock said.
- Each side of a leaf can have one JPEG or PNG of up to 12 MB, from whoever may edit the leaf. Its location and other notes are removed, apart from which way up it is.
- A manuscript can only be deleted if it has no leaves listed, and no claim has been made about it. Its removed leaves go with it, so it takes an editor if any of those are other people's.
- The sample is put in the name of the editor who loads it.

### People and dialogs
- People can change their own names, and their past work then shows the new one. Namesakes are allowed, and so is a name that has another's number or role typed into it.
- Wherever a screen says who did something, the name is followed by a badge such as "account 7", and by another with a shield for whoever is an editor or an admin today, even if they're disabled. Where only text fits, as in the Author filter, those come before the name.
- An account is numbered when it joins or is invited, or when the server starts if an earlier release saved it. People see their own number on their account screen, and the People screen shows everyone's.
- Escape, or a click outside a dialog, asks before it discards what's been typed there. Cancel and Close don't ask.
