# Right for Your Chassis Number

This web app is a vintage car club's technical desk. Factories changed parts in mid-production, and owners
have swapped engines and axles since, so advice that's right for one car can be wrong for the next.

Members record the chassis, engine and axle numbers of their cars, and ask questions. Volunteer experts answer,
and say which of those three assemblies their advice goes by, and for what range of numbers. An answer *fits* a
car whose number is in that range, and in the same *series*, or run of numbers. Every answer goes in a library,
where it can be filed under a part, such as the coil. The desk offers experts the earlier answers that fit an
asker's car. Its Review screen has the answers that overlap, and members' reports of advice that didn't fit.

## Trying it
You need Stet, and Node 22.15 or later. In a fresh checkout, this starts an empty club with one admin:

    ADMIN_EMAIL=admin@example.com ADMIN_PASSWORD=tin-lizzie-1908 stet run

It saves in the folder data/, and prints any mail instead of sending it. Once it prints `ready 8080`, you can
play three people in one browser. Use the password `tin-lizzie-1908` for all of them.

1. **The admin invites the others.** Open http://127.0.0.1:8080, sign in as `admin@example.com`, and choose
   People. Invite `Eve`, at `eve@example.com`, with the role of expert. Then invite `Ann`, at
   `ann@example.com`, as a member. For each, the terminal prints a link in quotes, with `/reset#` in it.
2. **Eve lists a series.** Open her link, type the password, and press "Set password" and "Sign in with it".
   Sign in as `eve@example.com`. Follow "list the number series", and press "Add a series". Choose the assembly
   Engine, give the name `Kestrel` and the prefix `KE`, and press "Add".
3. **Ann records her car.** Open her link, set her password in the same way, and sign in as `ann@example.com`.
   Press "Add a car". Give the model `Kestrel Tourer`, the engine series Kestrel (KE) and the engine number
   `12345`, and press "Add this car".
4. **Ann asks.** Press "Ask about this car". Choose the topic Ignition, type `What should the points gap be?`
   as the question and `It misfires when hot.` as the details, and press "Ask".
5. **Eve answers.** Sign out, and sign in as Eve. Choose Desk, open the question, and press "Write a new
   answer". Give the summary `Points gap` and the advice `Set the points to 12 thou.` Choose Kestrel engine (KE),
   with the first number `10000` and the last `15999`, and press "Send the answer".
6. **Ann reads it.** Sign out, and sign in as Ann. Choose Garage, and open the question. Eve's advice is there,
   for "Kestrel engine KE 10000–15999", and is marked "Fits this car".

Press Ctrl-C to stop the server. To start afresh, delete data/.

## What's proved, and what's only tested
`stet prove` checks the statements below for every input. They're about what this build's server saves and
replies. They say nothing of the page, of a call that panics or of rows that an earlier build saved, and they
assume that Stet's store and sign-in work as documented.

**Advice goes to the right cars.**
- An answer fits a car exactly when the assembly that it names has a known number in its series and range.
  That series is always a listed one, of the same assembly.
- A car's numbers are saved as they were given. A correction or a swap changes just one, and undoing a swap
  puts the old one back. An engine or an axle that was taken out never matches.
- An expert is offered exactly the answers on the question's topic that fit, and haven't been withdrawn or sent
  already. A car's page has exactly those that fit and aren't withdrawn. Each has its own text, range and part.
- An answer is only sent if it fits and isn't withdrawn, the question is open, and the sender is an expert other
  than the asker. One from the library is then accepted, unless it was sent already or has changed unseen.
- A thread or an answer's page only says that an answer fits a car if it does. That page counts, and can list,
  exactly the cars that its reader can tell that it fits.
- Offers, a car's page and an answer's page flag exactly the answers that overlap, until an expert says that
  both are right as they're worded. Review has only such pairs, and all of them if there are 20 or fewer.

**Numbers and questions stay private.**
- What the server shows to anyone but a car's owner and the experts doesn't depend on its numbers, notes or
  swaps, apart from the series and thousands of a car that its owner has listed. This covers every query but the
  admin's list of people. It doesn't hide that a car exists, or how long a reply takes.
- Only the owner and the experts can open a car, a question, a post or a report. A member's list of questions
  and their badges have only their own, and the experts' screens tell nobody else anything.
- An answer that's written for a question is never added with a range of just one of that car's numbers, past
  or present. Nor does a revision give it one, for any car that it has been sent to.

**Only the right person changes things.**
- Only its owner changes a car or asks about it. Only the asker closes or reopens a question, says that an
  answer solved it, or reports that one didn't fit. Only experts change answers, parts and series, settle
  overlaps and deal with reports.
- Answers, revisions, posts, settled overlaps and reviews record who made them, and when. Nothing that was said
  in a question is rewritten. An account only comes from an invitation, or from setting up an admin.

**What a member says isn't missed.**
- A new answer is only sent if the call names every message and report that the asker has added, and the server
  only gives out those names along with their words.
- A report stays saved until an expert has dealt with it, or its asker deletes the question by removing the
  car. Until then it's on one of Review's pages, with its words. "Dealt with" is refused if another report has
  joined it since the expert looked.
- A report only counts against the wording and the number that it was saved with. That's proved of the function
  that decides it. That the right number is saved, and later passed to that function, is only tested.

**Filing does no harm.**
- An answer's part always exists and belongs to its topic, and no part is given the name "No part".
- Filing changes nothing but answers' parts. The Library files all the ticked answers or none, and files them
  exactly when an expert has ticked up to 100 that are unchanged since, and are on the chosen part's topic.

**These are checked on every call, but aren't proved.** A range doesn't end before it starts, a number has up to
nine digits, only an admin sets someone else's name, the desk's list of who is disabled only changes to agree
with their accounts, and a member stores no more than their allowance.

**Everything else is only tested,** by `stet test --scripts`. That includes:
- all that the screens draw, and the order, names and marks in every list;
- that an allowed change is accepted and saved as typed, unless that's said above, and the reason for a refusal;
- which questions go back to the desk, and that an asker can only judge an answer that they were sent;
- the check on quoting an asker's number, and that no change, refusal or report gives away a number or a question;
- that visitors see nothing, that only an admin invites, and all of mail, searching and a swap's date;
- what happens with stale screens, races, lost replies, restarts and an earlier release's data.

The tests compare the server with a plain model, and play scenes twice with different secrets to see whether an
outsider can tell. They also send the built server the most that a member can, and check that its main replies
come within a second with 3,000 answers or 1,000 cars. The access test prints two "Not tested" notes, about
replies that are only counts. What those tell a member is proved instead.

## Known limits
- An expert can still put an asker's number in the library. The check on quoting can't tell what digits mean.
  It misses "kc 321" and "chassis 321" for chassis KC 321, and "12 345" with a non-breaking space. It refuses
  the year 1934 for chassis 1934, and "KC 11000" for chassis KC 1.
- A range may begin or end at an asker's number, since production may have changed there. An answer isn't checked
  at all if it's written from the Library, or revised before it's sent.
- A withdrawn answer's form warns of an overlap that won't be flagged.
- An answer's page, or a second question, says that it fits a car whose report still counts. A thread shows no flag.
- The chart of ranges is slow with hundreds of answers on one topic and series.
- Reporting one answer reopens the question, which takes away another's credit for solving it.
- A member's name can't be corrected once they've joined, and a disabled member's cars stay listed.
- Two series may share a prefix, and Club cars then doesn't tell them apart.
- The Library's search skips an answer's topic, series and range, and opening an answer drops the ticks.
- Nothing limits what many members can store together.

## Working on it
NOTES.md has the rules, and AGENTS.md says how to make a change. Start with share/matching.stet, which decides
what fits and what overlaps. src/state.stet has the saved data, src/rules.stet the rules for changing it, and
src/access.stet who may see what. src/privacy.stet and the two files of facts are only for proofs. The rest of
src/ is one file for each feature, with its tests beside it, and site/src/ has the screens.

    stet run --watch          # serves each edit at http://127.0.0.1:8081
    stet prove                # proves the claims
    stet test --scripts       # runs the tests, and the scripts in test/, which need Python 3.10
    stet accept               # records the saved types, after they change

With `--watch`, change the port in a mailed link from 8080 to 8081. slow/fullest_page.py opens the fullest page
that Review can have, and is run by hand.

The page uses Stet's data table, dialogs, menus, tabs, toasts, pagination and icons. It leaves out the combobox,
since a club's series, topics and parts fit in a plain select, the range slider, since a range has to be exact,
and tooltips, since every hint is written out. The chart of ranges is a drawing, so it isn't a data table.
Nor are the cars that an answer fits, which have one order and grow from 20 to all, where the table has
pages or a box that scrolls. The Library keeps its ticks in a data_table/selection of its own, since the
table's `selectable` drops a row that leaves the page, as one does when another expert files it out of the filter.

## Putting it online
Stet's pages are experimental. Take a backup before an upgrade, since an earlier release may refuse the
data once this one has saved to it.

For a hosting service, run `stet release --verify --target x86_64-linux-gnu` and then `stet deploy docker`, which adds a Dockerfile and out/backup. Ship everything in out/, and give it these settings. `stet doc DEPLOY BACKUPS` has the rest.
- HOST=0.0.0.0 serves other machines, and PORT is 8080 by default. HOSTS lists the names that people call it by, separated by commas, such as notes.example.com or a router's nas.lan or nas.fritz.box. The server refuses any other, apart from an address or a local name such as localhost.
- STET_BEHIND_PROXY=https says that a proxy in front of it handles TLS. With no proxy, as on a local network, set it to `none`. Passwords and cookies then travel unencrypted.
- DATA is the folder that it saves in, which has to be on a disk that lasts. After the first start, set DATA_THERE=1, so that it won't start empty if that disk is missing. Back it up with `out/backup --from FOLDER --to NEW_FOLDER`, and never with cp.
- ADMIN_EMAIL and ADMIN_PASSWORD add an admin. Use an address that's yours, since its mail can reset the password. If no admin can sign in, a new address adds another. Any admin can demote or disable the others.
- SMTP is the mail relay's HOST:PORT, and SMTP_LOGIN is user:password@HOST if it needs a login. MAIL_FROM is the sender's address, and SITE_URL is where a mail's links lead.
