# Disiecta

A scholars' workbench that pieces loose manuscript leaves back into order. Scholars list the leaves and claim, with their evidence, that one came a known number of leaves after another, or just somewhere after it. The app draws the runs that follow from the accepted claims, gaps included, in as much of an order as is known, and tests each new claim as it's typed. If it contradicts accepted claims, they're named, and the clash is drawn or explained. Editors accept, reject and retire claims. Every account has a number, which is shown beside its name, and changes to a leaf that has claims are recorded. [NOTES.md](NOTES.md) has the rules, and who may do what.

A leaf is known by its collection and shelfmark, whatever their case or spacing, so "MS 41, f.1" is refused if "MS 41, f. 1" is listed. Spacing that has width only counts between two digits, as in "MS 4 11". A character that shows nothing and has no width never does, even if it's called a space. **Punctuation and spelling still count,** since the app can't know what was meant. So "MS 41 f. 1", or "Saint Osyth's" for "St Osyth's", is listed as another leaf. Duplicates that an earlier release let in stay until someone corrects or removes them.

Only distances make a run. A run or a loose leaf is a *piece*, and **one piece precedes another when the accepted claims lead forward, leaf by leaf, from its last leaf to the other's first.** A step forward is to a later leaf of the same run, or along a "somewhere after" claim. The same steps put a piece in a gap. This rule may miss an order that only lack of room forces, so the Runs screen can show an order as open although a claim of it "Already follows".

The leaves spreadsheet lists the leaves from first to last, in the order of some book that the accepted claims allow. Its columns go by the same steps: "After the leaf above" has a distance, "somewhere" or "order open", and "Known to come after" names the leaves that are one step back. **Where a row says "order open", the order may be only one of several,** and whatever is open is shuffled at each download, including which gap a piece lies in. So look for those before you publish it. A piece is only put in a run's gap if claims tie it to that run on both sides. An order that only lack of room forces never changes, but says "order open" too.

## Limits
- **Testing one claim is limited to 6,000,000 steps,** where a step is about one look at a leaf or a claim. They're counted and not timed, so it's the same on every machine. The limit covers finding a book, seeing whether the claim already follows, and paring down the claims that are named. Past it, the verdict is "Too tangled to test", and the claim can be proposed but not accepted. It never happens among distances alone. The limit is in share/effort.stet. No size is proved to be safe, and this is what has been measured:
  - **The smallest manuscript that's known to reach it has 15 leaves,** in several runs that interleave, and some 60 claims. A program that hunted for such claims found it. A plainer one has 22 leaves: ten pairs, each another distance apart, in a gap of 20.
  - Pieces that are alike take much longer to reach it. A gap can be overfilled by 64 joined pairs and one leaf, or by 300 loose leaves, and still have every claim named, as can 45 gaps of three by one pair too many. It's reached soon after those. If most of the pairs also have to come before a leaf of their own, it's reached at 12 gaps, or 49 leaves.
  - Of about 100,000 drawn manuscripts of 16 to 40 leaves, most with little room to spare, two had a claim that reached it, and the smaller had 36 leaves. Of 500 that had 100 to 300 leaves, 21 did, mostly where many runs with gaps overlapped.
- So that a screen always opens, the queue and the table of claims each have 35 times that limit for all their claims, of which one claim may take a tenth of what's left. After about 25 tangled claims, or a thousand or more others, the rest may say "Open it to test it". With that many, the table takes several seconds to open.
- **A tangled manuscript's spreadsheet may be only partly shuffled.** Its order is still that of a possible book. If pieces that share a run's gaps can't all be placed afresh within a few hundred thousand steps, or more if there are many, then half of them are moved at a time, and so on. So some orders may never come up. That has been seen from 150 leaves, with 60 pairs in 30 gaps of five. A download stops shuffling after 30,000,000 steps, which is under a second, and what's left stays as the saved book has it. The limit is in src/shuffling.stet.
- Nothing limits what a scholar adds, apart from the room for their photographs, and no claim is ever erased. So a project that fears abuse should close joining, by setting `anyone_may_join` to false in share/joining.stet.
- Spacing doesn't keep Roman numerals apart, so "B. I II" is refused if "B. III" is listed, and has to be typed as "B. I.II". Lookalike characters, such as full-width digits, still make a different shelfmark.
- An upload is only checked for its framing, so a file that's laid out as a JPEG or a PNG is taken even if it shows nothing. A JPEG with stray bytes between its segments is refused, though a browser may show it. A PNG loses a color space that only its cICP chunk gives, and is then shown in other colors.

## Starting it
It's written in Stet, and needs Node 22.15 or later.

    ADMIN_EMAIL=you@example.com ADMIN_PASSWORD=a-long-password stet run --watch

Open http://127.0.0.1:8081, sign in with those, and press "Load a sample". Anyone else can join as a scholar, with a mailed code that `stet run` prints. An admin makes editors on the People screen, and can demote or disable any other admin. The server also starts with no settings, but then has nobody to rule on claims.

    stet prove              # proves the claims in the code
    stet test --scripts     # runs the tests, and the scripts in test/, which need Python 3 and Chromium
    stet accept             # records the saved types, after they change
    stet release            # writes the server, with the page in it, to out/

## What's proved
A *book* here is any way to give each leaf one position, and no two the same. A *possible* book is one that obeys all the accepted claims. The proofs are about calls that don't panic, and take Stet's word for its store, which saves changes one at a time, and for who is signed in. Those about saved data cover every mutation, including the sample's.

They're about what's saved and what's worked out. **How an answer then reaches a screen or a spreadsheet, and how it's worded or drawn there, is only tested.**

### The order of the leaves
- **Accepted claims never conflict.** After any change, each manuscript has a possible book, and a release doesn't start on data that has none. If any accepted claim says "somewhere after", one such book is kept, so neither a start nor a retirement has to search for one.
- **A claim that fits is accepted, unless it's too tangled.** That's when an editor accepts an open claim and retires nothing. It's never too tangled if it and the accepted claims are all distances. Otherwise nothing is proved about how soon the limit is reached.
- **A replacement changes just the claims that were chosen.** The new claim is accepted, those are retired in its favor, and no other claim changes. Among distances alone, it goes through if the new claim then fits, each chosen claim had to go, and a reason is given. With "somewhere after" claims, that's only tested.
- **Nothing is retired for a claim that fits,** or from another manuscript. Among distances alone, nothing is retired from a run that it doesn't touch. That each retired claim has to be one that the contradiction names is only tested.
- **The claims that a contradiction names really rule the new one out.** They're accepted claims, and no book obeys both them and it. Likewise, the claims that one "already follows from" leave no other possibility, and a distance is only said to join two runs if they're separate.
  - "Somewhere after" claims need a search. A book that it finds is checked on every call, and so is a contradiction that it finds by guessing or counting. Those checks are proved. Where it finds a contradiction by packing whole pieces, it's proved to have missed no book.
  - It's only tested that an answer is always found, that every claim that's named is needed, that a chain of distances is a shortest one, and that a claim which follows is said to. So are the leaves and numbers in the sentence that says why, and the list of open claims that a new one would rule out.
- **No run or order is made up.** The runs come from just the saved accepted distances. A leaf is in one run, at a position of its own. An accepted distance's two leaves are in the same run, and every possible book has a run's leaves just as far apart as it says. A piece is only found to precede another, or to lie in a gap, if every possible book has it so. Finding all such orders, finding a manuscript's listed leaves, and grouping the pieces are only tested.
- **What a row of the leaves spreadsheet says of the order is true.** Every possible book has its distance from the leaf above, its "somewhere", and the leaves that it's known to come after. **That some possible book has the rows in just their order is checked on every call,** as is that each leaf has just one row, below every leaf that a step puts before it. Those checks are proved. That the sorting always passes them, how well it shuffles, and that "order open" is only said where no steps lead, are only tested.

### The record
- **No leaf is newly listed twice.** No change makes two listed leaves count as the same, or gives a leaf a short name that's taken in its manuscript. A new leaf that's properly filled in is only refused for one of those reasons, or if its manuscript has gone. Which ways of typing a label count as the same is only tested.
- **A claim's leaves are its manuscript's,** and stay listed while it's open or accepted. Any claim about two of a manuscript's listed leaves can be proposed. A leaf never moves to another manuscript. It loses its photographs when it's removed, and never changes after that.
- **Nobody tampers with a claim or a ruling.** Only an editor accepts, rejects or retires a claim, in their own name, and only its author withdraws it. Rejecting or retiring takes a reason. A claim is never reopened, reworded or deleted.
- **Nobody writes in another's name.** No manuscript, leaf, claim or remark is added under someone else's account or moved to another. A remark is never reworded, though its author or an editor can remove it.
- **No two accounts share a number.** No change alters or frees one, and the number that's looked up for an account is its own. That every account gets one, and that the saved copy of its role is true, are checked on every save.
- **Changes to a leaf that has claims are recorded,** apart from its contents and notes. Each change to its short name, collection, shelfmark, first or last words or photographs, and its removal, is saved with who made it, when, and any old and new text. No entry is made up, altered or removed, and each proposal, ruling or withdrawal notes which entries came before it. What changed before this record was kept isn't known.
- **A scholar only changes what's theirs,** even by deleting a manuscript. Only an editor changes the name, collection or shelfmark of a leaf that has claims.

## What's checked as it runs
The rules about saved data are also tested on every save, and a change that broke one would be refused. When a release with new invariants starts, all the saved rows are tested for conflicting claims, and for missing leaves and manuscripts. The other rules are only about changes. So duplicates that an earlier release saved stay, and so do retirements that it let through.

## What's only tested
Apart from what's named above: editors who act at the same moment, crashes and lost replies, that the other valid requests succeed, who may read what, and that only editors can learn an email address. So is all that the page draws, including that no leaf's name moves the words around it, which leaf a typed name chooses, the shuffling of runs, the order of a claim's Record, and badges that no typed name can imitate. So are signing in, managing people, the rest of the spreadsheets, and removing locations from photographs. The placing code, the chains, the search, the order of the pieces and of the spreadsheet's rows, the rulings, the records and the listing of leaves are also compared with slow models, and a script runs the built server with 800 leaves and 200 open claims that clash at almost every leaf. Another has 300 leaves in order within a run's gaps, 200 pairs that could lie in any of 100 gaps, and a queue of 1,000 tangled claims. Both time the leaves spreadsheet. A third measures where Chromium draws a claim's words, for names with direction marks and in Hebrew and Arabic.

## Finding your way
- share/ is the reasoning, which the server and the page both use. For distances, read link, placing, finding and runs.stet in that order. The code calls a "somewhere after" claim an *order*. For those, go on with book, impasse, graph, search and room.stet, and then packing and puzzle.stet, which take turns with the search's guesses. accepted.stet tests a claim of either kind, retiring.stet says what's in its way, and precedence.stet orders the pieces. A leaf's name goes through names.stet on its way to any screen.
- src/ is the server. records.stet has the rows, state.stet and integrity.stet have their rules, and access.stet says who may do what. agreement, accepting, labels and references.stet only say what the proofs mean. sorting, shuffling and lineup.stet order the leaves spreadsheet. No table is private, since everyone who is signed in may read all the work.
- site/src/ is the page, with a file for each screen.

The page uses Stet's look, data table, combobox, dialogs, toasts, tooltips, uploads and zoomable. A claim's leaf is chosen with a plain Combobox, since a SelectField keeps its old choice under newly typed words. The page leaves out widgets/tabs, since a manuscript's sections are links with addresses of their own. The runs scroll and aren't in a zoomable, so that their names stay readable.

## Putting it online
For a hosting service, run `stet release --verify --target x86_64-linux-gnu` and then `stet deploy docker`, which adds a Dockerfile and out/backup. Ship everything in out/, and give it these settings. `stet doc DEPLOY BACKUPS` has the rest.
- HOST=0.0.0.0 serves other machines, and PORT is 8080 by default. HOSTS lists the names that people call it by, separated by commas, such as notes.example.com or a router's nas.lan or nas.fritz.box. The server refuses any other, apart from an address or a local name such as localhost.
- STET_BEHIND_PROXY=https says that a proxy in front of it handles TLS. With no proxy, as on a local network, set it to `none`. Passwords and cookies then travel unencrypted.
- DATA is the folder that it saves in, which has to be on a disk that lasts. After the first start, set DATA_THERE=1, so that it won't start empty if that disk is missing. Back it up with `out/backup --from FOLDER --to NEW_FOLDER`, and never with cp.
- ADMIN_EMAIL and ADMIN_PASSWORD add an admin. Use an address that's yours, since its mail can reset the password, and that hasn't already joined. If no admin can sign in, a new address adds another.
- SMTP is the mail relay's HOST:PORT, and SMTP_LOGIN is user:password@HOST if it needs a login. MAIL_FROM is the sender's address, and SITE_URL is where a mail's links lead.
- A release from before accounts had numbers won't start on data that this one has opened, and nor will one from before "somewhere after" once such a claim has been made. So take a backup first.
- Photographs are kept in DATA too. src/state.stet limits them to 4 GB for each person, and 40 GB in all.
