# Disiecta

A scholars' workbench that pieces loose manuscript leaves back into order. Scholars list the leaves and claim, with their evidence, that one came a known number of leaves after another. The app draws the runs that follow from the accepted claims, gaps included, and tests each new claim as it's typed. If it contradicts accepted claims, they're named and the clash is drawn. Editors accept, reject and retire claims. [NOTES.md](NOTES.md) has the rules, and who may do what.

A leaf is known by its collection and shelfmark, whatever their case or spacing, so "MS 41, f.1" is refused if "MS 41, f. 1" is listed. Spacing only counts between two digits, as in "MS 4 11". **Punctuation and spelling still count,** since the app can't know what was meant. So "MS 41 f. 1", or "Saint Osyth's" for "St Osyth's", is listed as another leaf. Duplicates that an earlier release let in stay until someone corrects or removes them.

## Starting it
It's written in Stet, and needs Node 22.15 or later.

    ADMIN_EMAIL=you@example.com ADMIN_PASSWORD=a-long-password stet run --watch

Open http://127.0.0.1:8081, sign in with those, and press "Load a sample". Anyone else can join as a scholar, with a mailed code that `stet run` prints. An admin makes editors on the People screen, and can demote or disable any other admin. The server also starts with no settings, but then has nobody to rule on claims.

    stet prove              # proves the claims in the code
    stet test --scripts     # runs the tests, and the scripts in test/, which need Python 3 and Chromium
    stet accept             # records the saved types, after they change
    stet release            # writes the server, with the page in it, to out/

## What's proved
- **Leaves never clash.** Given any list of claims, the code either places the leaves so that every claim holds and no two share a position, or reports a contradiction. It only reports one if no book could have been bound as the claims say.
- **A contradiction's reasons are real.** Each chain that's given for one holds only accepted claims and the new one, and no book could satisfy that chain. That a chain is always found, that it's a shortest one, and that its claims' numbers are the ones printed are only tested.
- **No order is made up.** Two leaves are only in one run if every possible book has them just that far apart.
- **No mutation tampers with the record.** Only an editor accepts, rejects or retires a claim, in their own name, and only its author withdraws it. A claim is never reopened, reworded or deleted. No manuscript, leaf, claim or remark is added under someone else's account.

## What's checked on every save
A change is refused if it would leave a manuscript's accepted claims in contradiction, as judged by the proved code above. Changes are saved one at a time, which is why two conflicting claims can't both be accepted. It's also checked that no leaf is given another's collection and shelfmark, or a short name that's taken in its manuscript, that a claim's leaves are its manuscript's, and that a scholar changes only what they added.

## What's only tested
Gathering a manuscript's accepted claims for that code, editors who act at the same moment, crashes and lost replies, which claims another "already follows from", and which ways of typing a shelfmark, a collection or a name count as the same. So is all that the page draws, including the shuffling of runs, and so are signing in, the spreadsheets, and removing locations from photographs. The placing code is also compared with a slow model, and a script runs the built server with 800 leaves.

## Finding your way
- share/ is the reasoning, which the server and the page both use. Read link, placing, finding and runs.stet in that order.
- src/ is the server. records.stet has the rows, state.stet and integrity.stet have their rules, and access.stet says who may do what. No table is private, since everyone who is signed in may read all the work.
- site/src/ is the page, with a file for each screen.

The page uses Stet's look, data table, combobox, dialogs, toasts, tooltips, uploads and zoomable. It leaves out widgets/tabs, since a manuscript's sections are links with addresses of their own. The runs scroll and aren't in a zoomable, so that their names stay readable.

## Putting it online
For a hosting service, run `stet release --verify --target x86_64-linux-gnu` and then `stet deploy docker`, which adds a Dockerfile and out/backup. Ship everything in out/, and give it these settings. `stet doc DEPLOY BACKUPS` has the rest.
- HOST=0.0.0.0 serves other machines, and PORT is 8080 by default. HOSTS lists the names that people call it by, separated by commas, such as notes.example.com or a router's nas.lan or nas.fritz.box. The server refuses any other, apart from an address or a local name such as localhost.
- STET_BEHIND_PROXY=https says that a proxy in front of it handles TLS. With no proxy, as on a local network, set it to `none`. Passwords and cookies then travel unencrypted.
- DATA is the folder that it saves in, which has to be on a disk that lasts. After the first start, set DATA_THERE=1, so that it won't start empty if that disk is missing. Back it up with `out/backup --from FOLDER --to NEW_FOLDER`, and never with cp.
- ADMIN_EMAIL and ADMIN_PASSWORD add an admin. Use an address that's yours, since its mail can reset the password. If no admin can sign in, a new address adds another.
- SMTP is the mail relay's HOST:PORT, and SMTP_LOGIN is user:password@HOST if it needs a login. MAIL_FROM is the sender's address, and SITE_URL is where a mail's links lead.
- Photographs are kept in DATA too. src/state.stet limits them to 4 GB for each person, and 40 GB in all.
