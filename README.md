# Disiecta

Many medieval books survive only as loose leaves in scattered collections. Disiecta is a web app in which scholars piece those leaves back into order.

Scholars list the leaves, and make claims about them with their evidence. A claim says that one leaf came a known distance after another, or just somewhere after it. The app tests each new claim against the accepted ones, and names any that it contradicts. Editors then accept or reject it, and can retire an older one. Leaves whose distances are known form a *run*, and the app draws the runs with their gaps, in as much of an order as is known. [NOTES.md](NOTES.md) has the rules, and says who may do what.

## Trying it
You need Stet, and Node 22.15 or later.

1. **Start the server** from this folder. It saves its data in data/.

       ADMIN_EMAIL=you@example.com ADMIN_PASSWORD=a-long-password stet run --watch

2. **Load the sample.** Open http://127.0.0.1:8081, sign in with that address and password, and press "Load a sample". You'll see an invented psalter of 16 leaves, in three runs.
3. **Make a claim.** Press "Make a claim". Type `Ashby 2` as the earlier leaf, `Ashby 1` as the later leaf, and `2` under "How many leaves later".
4. **Read the contradiction.** Beside the form, it says "Contradicts #1", and "It would put Ashby 1 in two positions, since the accepted claims have it directly before Ashby 2." You can still give some evidence and press "Propose it", since that's how a mistake is challenged. But it can't be accepted unless #1 is retired.
5. **Accept a claim.** Press "Open claims", and choose "#11 Verhaegen comes directly after Tolland". It says "Fits the accepted claims", so press "Accept". Verhaegen now fills the gap in its run.
6. **Download the leaves.** Follow the link to "The Wendlebury Psalter", and press "Leaves" and then "CSV". Among its rows are these, of which three columns are shown here:

   | Leaf | Leaves after that | After the leaf above |
   |-|-|-|
   | Ashby 2 | 1 | 1 |
   | Tolland | 2 | 1 |
   | Verhaegen | 3 | 1 |
   | Marlow 7 | 4 | 1 |

The spreadsheet lists the leaves from first to last. **Where a row says "order open", the order may be only one of several,** and is shuffled at each download. So look for those rows before you publish it.

Other people can join as scholars, with a mailed code that `stet run` prints. An admin makes editors on the People screen. The server also starts with no settings, but then has nobody to rule on claims.

## What's proved, and what's only tested
What's proved holds for every input, unless the request ends in an internal error. The proofs trust Stet to save changes one at a time, and to know who is signed in. They're about what's saved and what's worked out, so **how an answer is worded or drawn, on a screen or in a spreadsheet, is only tested.**

A *possible book* here gives each leaf a position of its own, and obeys all the accepted claims.

### The order of the leaves
- **Accepted claims never conflict.** After any change, each manuscript has a possible book, and a new release won't start on data that has none.
- **A claim that fits can be accepted,** unless it's too tangled to test. That never happens if it and the accepted claims are all distances.
- **The claims that a contradiction names are accepted ones, and really rule the new claim out.** Likewise, those that a claim "already follows from" leave no other possibility, and a distance is only said to join two runs if they're separate. With "somewhere after" claims the app has to search, and what it finds is checked on every call, or else it's proved to have missed no book. It's only tested that it reaches an answer, that it names no more claims than it needs, and that it notices each claim that follows.
- **Accepting a claim retires just the claims that the editor chose,** and changes no others. Nothing is retired for a claim that fits, or from another manuscript. Among distances alone, nothing is retired from a run that the new claim doesn't touch, and the replacement goes through if the new claim then fits, each chosen one had to go, and a reason is given. It's only tested that it goes through with "somewhere after" claims, and that the contradiction has to name each retired claim.
- **No run or order is made up.** Each leaf is in one run or is loose, and an accepted distance's two leaves are in the same run. Every possible book has a run's leaves just as far apart as it says. A run or a loose leaf is only put before another, or in a gap, if every possible book has it so. Finding all such orders, finding a manuscript's leaves, and grouping them on the screen are only tested.
- **What a row of the leaves spreadsheet says of the order is true of every possible book.** It's checked on every download that each leaf has just one row, and that some possible book has the rows in just that order. It's only tested that those checks always pass, that the rows are well shuffled, and that "order open" is said just where it should be.

### The record
- **No leaf is newly listed twice,** or given a short name that's taken in its manuscript. A new leaf that's properly filled in is only refused for those reasons, or if its manuscript has gone. Which ways of typing a label count as the same is only tested.
- **A claim's leaves are its manuscript's,** and stay listed while it's open or accepted. Any claim about two of those leaves can be proposed. A leaf never moves to another manuscript. It loses its photographs when it's removed, and never changes after that.
- **Nobody tampers with a claim or a ruling.** Only an editor accepts, rejects or retires a claim, in their own name, and only its author withdraws it. Rejecting or retiring takes a reason. A claim is never reopened, reworded or deleted.
- **Nobody writes in another's name,** and a scholar only changes what's theirs. A remark is never reworded. Only an editor changes the short name, collection or shelfmark of a leaf that has claims.
- **No two accounts share a number,** and a number is never changed or reused. That every account has one, and that its saved role is true, are checked on every save.
- **Changes to a leaf that has claims are recorded,** apart from its contents and notes. An entry says who made the change and when, has any old and new text, and keeps its place among the proposals and rulings. No entry is made up, altered or removed.

These rules are also checked on every save. They're about changes, so whatever an earlier release let in stays, such as a leaf that's listed twice.

### Everything else is only tested
That includes signing in, who may read what, editors who act at the same moment, crashes and lost replies, and removing locations from photographs. It also includes the sentence that explains a contradiction, and the list of open claims that a new one would rule out. The reasoning, the rulings and the records are compared with slow, plain models. Scripts run the built server on a book of 800 leaves, on a queue of 1,000 tangled claims, and on data from earlier releases.

## Limits
- **Testing one claim is limited to 6,000,000 looks at a leaf or a claim.** They're counted and not timed, so it's the same on every machine. Past the limit, the verdict is "Too tangled to test", and the claim can be proposed but not accepted. No size is proved to be safe, and this is what has been measured:
  - The smallest manuscript that's known to reach it has 15 leaves and some 60 claims, and was found by a program that hunted for one. A plainer one has ten pairs, each another distance apart, in a gap of 20.
  - Leaves that are alike take much longer to reach it. A gap can be overfilled by 64 joined pairs and one leaf, or by 300 loose leaves, and still have every claim named, as can 45 gaps of three by one pair too many. If most of the pairs also have to come before a leaf of their own, it's reached at 12 gaps.
  - Two of about 100,000 random manuscripts of 16 to 40 leaves, most with little room to spare, had a claim that reached it. So did 21 of 500 that had 100 to 300 leaves.
- **The queue and the table of claims each have 35 times that limit for all their claims,** of which one claim may take a tenth of what's left. After about 25 tangled claims, or a thousand or more others, the rest may say "Open it to test it". The table then takes several seconds to open.
- **A tangled manuscript's spreadsheet may be only partly shuffled,** so some orders may never come up. That has been seen from 150 leaves. A download stops shuffling after 30,000,000 looks, which is under a second.
- **An order that only lack of room forces is still shown as open,** on the Runs screen and in the spreadsheet, although a claim of it "Already follows".
- **Punctuation and spelling make a different shelfmark,** and so do lookalike characters such as full-width digits. So "MS 41 f. 1" is listed as another leaf than "MS 41, f. 1". Spacing doesn't keep Roman numerals apart, so "B. I II" is refused if "B. III" is listed, and has to be typed as "B. I.II".
- Nothing limits what a scholar adds, apart from the room for their photographs, and no claim is ever erased. So a project that fears abuse should close joining, by setting `anyone_may_join` to false in share/joining.stet.
- An upload is only checked for its framing, so a file that's laid out as a JPEG or a PNG is taken even if it shows nothing. A JPEG with stray bytes between its segments is refused, though a browser may show it. A PNG loses a color space that only its cICP chunk gives.

## Finding your way
    stet prove              # proves the claims in the code
    stet test --scripts     # runs the tests, and the scripts in test/, which need Python 3 and Chromium
    stet accept             # records the saved types, after they change
    stet release            # writes the server, with the page in it, to out/

The code calls what a claim says a *link*, which is a *distance* or, for "somewhere after", an *order*. A *piece* is a run or a loose leaf. A *step* goes forward between two leaves, a *leg* is a link that some reasoning follows, and effort is counted in *looks*.

- share/ is the reasoning, which the server and the page both use.
  - Begin with link, accepted and finding.stet. trial.stet tests a claim, and verdict.stet words the result. rivals.stet says what else it would rule out, and retiring.stet says what's in its way.
  - Distances alone need only placing, chains and runs.stet.
  - Orders need search.stet, in which guessing, room and puzzle.stet take turns to find a book or an impasse. packing.stet solves the puzzles, effort.stet has the limit, and precedence.stet puts the pieces in order.
- src/ is the server. records.stet has the rows, state and integrity.stet have their rules, and access.stet says who may do what. agreement, accepting, labels and references.stet only say what the proofs mean. binder, shuffling and lineup.stet order the leaves spreadsheet. No table is private, since everyone who is signed in may read all the work.
- site/src/ is the page, with a file for each screen. A leaf's name goes through share/names.stet on its way to any of them.
- The tests' helpers are in share/examples.tests, share/models.tests and src/fixtures.tests, and the scripts' are in test/built_server.py. The models, the spec functions and integrity.stet look like the code that they check, and are kept apart from it so that one slip can't change both.

The page uses Stet's look, data table, combobox, dialogs, toasts, tooltips, uploads and zoomable. A claim's leaf is chosen with a plain Combobox, since a SelectField keeps its old choice under newly typed words. The page leaves out widgets/tabs, since a manuscript's sections are links with addresses of their own. The runs scroll and aren't in a zoomable, so that their names stay readable.

## Putting it online
For a hosting service, run `stet release --verify --target x86_64-linux-gnu` and then `stet deploy docker`, which adds a Dockerfile and out/backup. Ship everything in out/, and give it these settings. `stet doc DEPLOY BACKUPS` has the rest.
- HOST=0.0.0.0 serves other machines, and PORT is 8080 by default. HOSTS lists the names that people call it by, separated by commas, such as notes.example.com or a router's nas.lan or nas.fritz.box. The server refuses any other, apart from an address or a local name such as localhost.
- STET_BEHIND_PROXY=https says that a proxy in front of it handles TLS. With no proxy, as on a local network, set it to `none`. Passwords and cookies then travel unencrypted.
- DATA is the folder that it saves in, which has to be on a disk that lasts. After the first start, set DATA_THERE=1, so that it won't start empty if that disk is missing. Back it up with `out/backup --from FOLDER --to NEW_FOLDER`, and never with cp.
- ADMIN_EMAIL and ADMIN_PASSWORD add an admin. Use an address that's yours, since its mail can reset the password, and that hasn't already joined. If no admin can sign in, a new address adds another.
- SMTP is the mail relay's HOST:PORT, and SMTP_LOGIN is user:password@HOST if it needs a login. MAIL_FROM is the sender's address, and SITE_URL is where a mail's links lead.
- A release from before accounts had numbers won't start on data that this one has opened, and nor will one from before "somewhere after" once such a claim has been made. So take a backup first.
- Photographs are kept in DATA too. src/state.stet limits them to 4 GB for each person, and 40 GB in all.
