# Reviews

## 2027-01-09, at 0ceec4f

### What I tried
I read all the code, and ran the built server, scenes and Chromium. Apart from the two bugs below, all of this went as it should.
- 160,000 drawn claims about 3 to 7 leaves, with replacements and retirements. Each verdict, the claims that it named and the leaves spreadsheet were compared with a solver of my own.
- 10,000 manuscripts of up to 300 leaves, each built from a known book, so that every claim was true. Then gaps that are just full, or one leaf over.
- Three manuscripts of 1,000 leaves, with up to 2,200 claims. The slowest screen took 2 s, and a download under 10 ms.
- A stranger, a scholar out of their rights, a disabled account, repeated invitations, 100 races to close a circle of three claims, a lost reply, and a kill while accepting.
- Odd names and shelfmarks, formulas in the spreadsheets, cut and annotated PNGs, stale screens and abandoned drafts. I only read the code for JPEGs.

### Bugs

#### 1. A true claim about a book of 18 leaves is "too tangled", and can't be accepted
**Input.** Propose and accept these 28 claims, in this order:
- B is 6 leaves after A, C 9 after B, and D 2 after C. That leaves gaps of 5, 8 and 1.
- Q1 is directly after P1, P1 somewhere after A, and D somewhere after Q1. Then the same for P2 and Q2, and for P3 and Q3.
- X1 is somewhere after A, and D somewhere after X1. Then the same for X2 to X8.

**Right answer.** All are accepted, since this book obeys them: A P1 Q1 P2 Q2 X1 B P3 Q3 X2 X3 X4 X5 X6 X7 C X8 D. README.md says that reaching the limit "takes something like a dozen joined pairs that could each lie in any of a dozen tight gaps, or an overfull gap with over 200 leaves in it". This has three pairs and three gaps.

**What it did.** "Claim #28 can't be accepted, since it's too tangled to test", and the claim's screen says the same. It goes through if the editor first accepts "X8 directly after C", for which there may be no evidence.

It isn't only this input. Of about 10,500 drawn books of 16 to 40 leaves, 23 had a true claim refused like this. Nearly all their leaves survived. These are also short of what README.md gives:
- B is 8 after A, and C 8 after B. Seven joined pairs are each put between A and C, as above. Only six fit, so the last claim should name what it contradicts. It's too tangled, and names nothing.
- One gap of 120 has 60 joined pairs put in it, and then one more leaf. That's too tangled as well, though it's overfull with 121 leaves.

#### 2. The leaves spreadsheet never shuffles which gap a piece is in, and can keep to an impossible order
**Input.** B is accepted 3 leaves after A, and C 3 after B. X is accepted somewhere after A, and C somewhere after X. Download the leaves many times.

**Right answer.** X is sometimes above B, and sometimes below it, since either gap has room. Rule 5 of NOTES.md says that whatever is open is shuffled in each download, and README.md says so of each row that has "order open".

**What it did.** All 500 downloads were A, X (somewhere), B (order open), C (3). The row is marked, but X is always in the first gap.

The same happens when that gap is too small. Accept B 2 after A, C 3 after B, Q directly after P, P somewhere after A, and C somewhere after Q. The only possible book is A, B, P, Q, C, and the queue says that "B somewhere after Q" contradicts those claims. Yet all 500 downloads were A, P (somewhere), Q (1), B (order open), C (3). NOTES.md warns that the gap shown may have no room, but here no download ever gives the true order.

### For the owner to decide
These are known gaps, and I saw each happen.
- **May the spreadsheet give an order that no book could have?** Even if it were shuffled, the second input of bug 2 would often put two leaves in a gap of one. The only sign is "order open" in a later row, which doesn't say that the order is impossible. This is the list that gets published.
- **Should it say "somewhere" where only lack of room forces the order?** If B is directly after A, and X somewhere after A, then X says "order open", though the queue says that "X somewhere after B" already follows. The ticket asks for "somewhere" wherever the accepted claims put the leaf later. NOTES.md asks this too.
- **Should a change to a leaf's contents be recorded?** After a claim has been accepted, its leaf's contents can be changed with no entry. They're shown on the leaf in every run, and are often what a claim about the text rests on.

## 2027-01-09, a second look, at f1bbb6e

### What I tried
I read the code, and drove the built server from Chromium, looking where the review above didn't. Apart from what's below, all of this went as it should.
- 413 drawn manuscripts of 5 to 9 leaves, read off the screens and compared with a solver of my own. That covered the boxes, arrows and gaps on the Runs screen, and for 2,696 open claims, the verdict, the sentence that explains a contradiction and the claims that would be ruled out. I also ticked and saved 401 replacements.
- 102 uploads, with their pixels compared before and after. They included progressive, CMYK and interlaced pictures, every Exif orientation, notes of several kinds, and files of 12 MB and a byte more.
- Back while a dialog is open, leaving a half-typed remark, reason or claim, a slow save, two people editing one leaf, odd distances and addresses, long names, and a phone's width.
- Two admins demoting each other at once, and restarts with ADMIN_EMAIL blank, new, invited or demoted.
- 200 manuscripts with 20,000 claims, and then a kill. The list, the queue and the restart each took well under a second.

I didn't try a backup or the Dockerfile, since the toolchain here lacks the tool for `stet deploy docker`.

### Bugs

#### 1. Invisible marks in leaves' names make a claim read as its opposite
**Input.** As a scholar, list two leaves. One's short name is U+202B, "Hale" and U+200F, and the other's is U+200F and "Ward". The form takes both, and they're shown as plain "Hale" and "Ward". Propose that Hale comes somewhere after Ward, and have an editor open the claim.

**Right answer.** The editor reads "Hale comes somewhere after Ward", or the names are refused. Rule 9 of NOTES.md has an editor decide on just what they read.

**What it did.** The queue and the claim's heading both read **"Ward comes somewhere after Hale"**, and nothing else on the claim's screen gave the order. The editor accepted it. The history then read the same way, while the leaves spreadsheet had Ward first, with Hale "somewhere" after. It only shows in a real browser, since the page's text has the words in the right order.

With names in Hebrew, one stray mark is enough, as pasted text could bring. If "גניזה 2" begins with U+202B, a claim that it comes after a plain "גניזה 1" is shown with the two names swapped.

#### 2. A leaf can be listed twice by an invisible mark between two digits
**Input.** In the sample, list "Ashby first" of Ashby College Library as "MS 41, f. 1", with a zero-width joiner (U+200D) between the 4 and the 1.

**Right answer.** It's refused, naming "Ashby 1", as it is with a soft hyphen there. Rule 6 says that nobody can list a leaf again by invisible marks. NOTES.md adds that they "never count, even between digits", and are those that Unicode calls default ignorable, as this one is. README.md says the same.

**What it did.** It was listed, and the Leaves screen showed two rows with the same collection and shelfmark. A claim that it comes directly after Marlow 8 was accepted, so one leaf stood both first and seventh in a run.

U+200C, U+2060, U+200B, U+FEFF and U+180E get in too. The tests count all six as spaces, and NOTES.md says that a space with no width keeps two numbers apart. So its two rules disagree about the last three, but the joiners and the non-joiner aren't spaces.

### For the owner to decide
I saw each of these happen. None breaks a stated rule.
- **Should a slightly irregular JPEG be taken?** One with two stray bytes between its segments is shown perfectly by Chromium, but is refused with "Choose a JPEG or a PNG picture", which doesn't say what's wrong with it.
- **Should a PNG always keep its colors?** One that gives its color space only by a cICP chunk, here Display P3, loses that with its notes. It's then shown in other colors, with no warning, and the original isn't kept.
- **Should a leaf's name count once it's typed in full?** On "Make a claim", type "Tolland" over a chosen "Ashby 1", and press Tab or Enter. The field says "Tolland", but the verdict beside it is still for Ashby 1. Nothing wrong is saved, since proposing it is refused with "Choose one of the listed leaves".
