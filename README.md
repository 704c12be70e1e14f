# Right for Your Chassis Number

A vintage car club's technical desk. Members record the chassis, engine and axle numbers of their
cars, including later swaps, and ask questions. Experts answer, and say which assembly and range of
numbers the advice holds for. They can file each answer under a part, such as the coil. The desk offers
them the earlier answers that fit the asker's car, flags answers that overlap, and collects members'
reports of advice that didn't fit. An answer's page lists the club's cars that it's known to fit.
NOTES.md has the rules.

In each question, the latest report of an answer counts just while the answer is unrevised since then,
and the car's assembly has the series and number that were reported. It makes no difference whether a
swap, an undo or a correction changed the number, and its note plays no part.

## Starting it

    ADMIN_EMAIL=you@example.com ADMIN_PASSWORD=… stet run --watch    # http://127.0.0.1:8081

This needs Node 22.15 or later, and prints any mail instead of sending it. Sign in as the admin, and
invite an expert under People. The expert then lists the club's number series, and the desk is open.
Members are invited in the same way, since nobody can join by themselves. The list of parts starts
empty, and is reached from the Library.

    stet prove                # proves the claims
    stet test --scripts       # runs the tests, and opens the built page in Chromium
    stet accept               # records the saved types, after they change

## What's proved
The proofs assume that Stet's store and sign-in work as documented, and say nothing of a call that
panics. They end at what the server saves or replies, so nothing about the page is proved. The numbers
are those of the rules in NOTES.md.

| Rules | Proved | Only tested |
|-|-|-|
| 1, 2 | An answer fits a car exactly when the assembly that it names has a known number, in its series and within its range. | |
| 3 | Adding a car saves the numbers that were given. Correcting or swapping one replaces it, even with an unknown one, and leaves the other two and every other car alone. A swap adds the old one to the history, and undoing puts the latest back. | That a correction is the one that was typed, the limits on a swap's date, that undoing shortens the history, and that an owner's correction or swap is accepted. |
| 1–4 | An expert is offered exactly the current answers on the question's topic that fit the asker's car as it's saved now, less those already sent. A car's page gets exactly the current answers that fit it. Each comes with its own saved text, range and part. A thread or an answer's page only says that an answer holds for a car if it does. | Their order and headings, the name that's shown for a part, the queue's count of offers, the count of those held back, and that an answer's page lists all of the reader's cars. |
| 1, 4, 12 | No mutation sends an answer unless an expert other than the asker does so, the answer is current, it fits the car as that is then, and the question is open. One from the library that meets all that is accepted, unless it's been sent already or has changed since the expert saw it. | That an accepted answer appears in the thread, and that a newly written one is accepted. |
| 5 | No mutation gives an answer a series of another assembly, or one that isn't listed, and none removes a series. | That the text and range that are typed are the ones saved. |
| 6 | An offer, a car's page and an answer's page flag exactly the current answers on one topic that overlap as rule 6 says, unless the pair was settled at its present revisions. So two about one part that could both fit one car are flagged until then. The review screen lists only such pairs, and all of them unless its list of 20 is full. A revision goes up whenever the advice changes, and otherwise stays. A pair can only be settled at the revisions that it has. | The number of flagged pairs, that none is listed twice, the marks in the library's table, the numbers that are shown as shared, and the form's warning. |
| 7 | No query's reply or refusal to anyone but the owner and the experts depends on a car's numbers, notes or swaps, beyond the series and thousands of a listed car's present numbers. No index of the private rows holds a number. Adding a car refuses nothing but a wrong series, before the limits on what a member stores are checked. | That the other mutations, and a refusal by a rule, give nothing away. That no reply depends on the number that a report keeps. |
| 7, 8 | A car, a question, a post or a report opens only for its owner or an expert. The only other ways to read one are a listed car's masked glimpse, the indexes and the rules. A member's list of questions and their badges have only their own, and the experts' queries tell nobody else anything. | That nothing else gives away that a question was asked, or how it went. Scenes are played twice with different secrets, and outsiders' replies are compared. |
| 9–11 | Only its owner changes a car or asks about it. Only experts change answers, parts and series, settle overlaps and review reports. Only the asker closes or reopens a question, credits an answer or reports a misfit, and only they can add a post that says so. What they reported stays saved until an expert has dealt with it, or they remove the question. | That each of them can do these things, and is told why when they can't. That Review lists each waiting report, and that only an answer which was sent can be credited or reported. |
| 13 | An answer, a revision, a post, an agreement and a review each carry the account and the time of the change that made them. Withdrawing an answer or putting it back leaves its signatures alone. A question's words and its posts are never rewritten. | That the right name is shown for each account. |
| 14 | | All of it: which questions go back to the desk, and when their wait starts. |
| 15 | For the asker or an expert, the function that decides whether a report counts says so exactly when the latest one has the answer's revision, and the series and number that it's given for that assembly. "Dealt with" changes one card, and is refused if a report has been added to that since the version that it names. | That each mark and refusal asks that function about the car's present numbers, that a report is saved with the car's number, and that Review shows every report on a card. |
| 16 | The compiler checks that no code calls Stet's functions for signing up, and that only inviting someone or setting up an admin calls the one that adds an account. | That only an admin can invite, that a request to join mails nothing, and that invitations and resets work. |
| 17 | No mutation leaves an answer, even a withdrawn one, with a part that doesn't exist or is on another topic, and none moves a part. | The rules for a part's name, and that one which no answer names can be removed. |
| 18 | Filing from the Library, or a save of the revision form that leaves the advice as it was, changes nothing in the club's tables but answers' parts, and mails nobody. So the same answers fit each car, and every question, post, report and settled pair is as it was. The Library's filing is accepted exactly when an expert sends up to 100 answers, each with the revision and part that were ticked, and all on the chosen part's topic if there is one. It then files those and no others, and otherwise none. | That the page sends each answer as it was ticked, that a form saves the part that was chosen, and the reasons that are given for a refusal. |
| 19, 20 | An answer's page never lists a car that the answer doesn't fit, and a withdrawn answer has no list. An expert's whole list has exactly the cars that fit. Anyone else's has exactly their own that fit, and the listed cars whose whole thousand does. The count is the number of those cars, and the reply has that many lines, or up to 20 unless all were asked for. | The order, that the 20 are the first of the whole list, each line's words, number and link, and that an open page follows changes. |

The proofs of rule 7 cover the queries that src/privacy.stet lists, which today is all but the admin's
list of people. They don't hide that a car exists, or how long a reply takes. The rules about changes are
proved for this build's mutations, and not for rows that an earlier build saved.

Five things are checked at run time: a range doesn't end before it starts, a number has up to nine
digits, only an admin sets someone else's name, a change to the desk's list of who is disabled agrees with
their account, and a member stores no more than src/allowances.stet allows.
test/largest.py, which needs Python 3.10, sends the built server the most that one member can.
It also checks that Review, the Library, a car's page and filing 100 answers each reply within a second,
with 3,000 answers, and that an answer's list of cars does when 1,000 fit.
Nothing limits what many accounts can store together.

That visitors see nothing, mail, accounts and roles, leaving out a disabled member's questions, the chart,
the Library's search and filters, and what happens with stale screens, races, lost replies and restarts
are only tested. src/model.tests compares the server with a plain model, both step by step and in races.
Nothing stops an owner or an expert from typing a number where others can read it, beyond one tested
check on an answer that's written for a question or revised after it was sent.

The access test prints two "Not tested" notes, since the header's badges and an answer's track record are
only counts, with no name in them for it to follow. What they tell a member is proved instead.

## Reading the code
Start with share/matching.stet, which decides what fits and what overlaps. src/state.stet has the saved data,
src/rules.stet the rules for changing it, and src/access.stet who may see what. src/privacy.stet and the two
files of facts are only for proofs. The rest of src/ is one file for each feature, with its tests beside
it, and site/src/ has the screens.

The page uses Stet's data table, dialogs, menus, tabs, toasts and icons. It leaves out the combobox,
since a club's series, topics and parts fit in a plain select, the range slider, since a range has to be exact,
and tooltips, since every hint is written out. The chart of ranges is a drawing, so it isn't a data table.
Nor are the cars that an answer fits, which have one order and grow from 20 to all, where the table has
pages or a box that scrolls.
The Library keeps its ticks in a data_table/selection of its own, since the table's `selectable` drops a
row that leaves the page, as one does when another expert files it out of the filter.

## Putting it online
Stet's pages are experimental. Take a backup before an upgrade, since an earlier release may refuse the
data once this one has saved to it.

For a hosting service, run `stet release --verify --target x86_64-linux-gnu` and then `stet deploy docker`, which adds a Dockerfile and out/backup. Ship everything in out/, and give it these settings. `stet doc DEPLOY BACKUPS` has the rest.
- HOST=0.0.0.0 serves other machines, and PORT is 8080 by default. HOSTS lists the names that people call it by, separated by commas, such as notes.example.com or a router's nas.lan or nas.fritz.box. The server refuses any other, apart from an address or a local name such as localhost.
- STET_BEHIND_PROXY=https says that a proxy in front of it handles TLS. With no proxy, as on a local network, set it to `none`. Passwords and cookies then travel unencrypted.
- DATA is the folder that it saves in, which has to be on a disk that lasts. After the first start, set DATA_THERE=1, so that it won't start empty if that disk is missing. Back it up with `out/backup --from FOLDER --to NEW_FOLDER`, and never with cp.
- ADMIN_EMAIL and ADMIN_PASSWORD add an admin. Use an address that's yours, since its mail can reset the password. If no admin can sign in, a new address adds another. Any admin can demote or disable the others.
- SMTP is the mail relay's HOST:PORT, and SMTP_LOGIN is user:password@HOST if it needs a login. MAIL_FROM is the sender's address, and SITE_URL is where a mail's links lead.
