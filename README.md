# Right for Your Chassis Number

A vintage car club's technical desk. Members record the chassis, engine and axle numbers of their
cars, including later swaps, and ask questions. Experts answer, and say which assembly and range of
numbers the advice holds for. They can file each answer under a part, such as the coil. The desk offers
them the earlier answers that fit the asker's car, flags answers that overlap, and collects members'
reports of advice that didn't fit. An answer's page lists the club's cars that it's known to fit.
NOTES.md has the rules.

## Starting it

    ADMIN_EMAIL=you@example.com ADMIN_PASSWORD=… stet run --watch    # http://127.0.0.1:8081

This needs Node 22.15 or later, and prints any mail instead of sending it. Sign in as the admin, and
invite an expert under People. The expert then lists the club's number series, and the desk is open.
Members are invited in the same way, since nobody can join by themselves. The list of parts starts
empty, and is reached from the Library.

    stet prove                # proves the claims
    stet test --scripts       # runs the tests, and opens the built page in Chromium
    stet accept               # records the saved types, after they change

## What's proved
The proofs are about what this build's server saves and replies. They say nothing of the page, of a call
that panics or of rows that an earlier build saved, and they assume that Stet's store and sign-in work as
documented. The numbers are those of the rules in NOTES.md.

Three things are only tested throughout, unless a rule below says otherwise: that a change which is allowed
is accepted and saved as it was typed, the reason that's given for a refusal, and the order, names, counts
and marks in a list.

**Matching**
- An answer fits a car exactly when the assembly that it names has a known number, in the answer's series
  and range (8).
- A new car is saved with the numbers that were given. Correcting or swapping a number leaves the other two
  and every other car alone. A swap saves the new number, even if it's unknown, and keeps the old one as
  history. Undoing it puts the old one back (8). The limits on a swap's date, and that undoing shortens the
  history, are only tested.
- An expert is offered exactly the current answers on the question's topic that fit the car now and haven't
  been sent. A car's page gets exactly the current answers that fit it. Each has its own text, range and
  part. A thread or an answer's page only says that an answer holds for a car if it does (8, 9).
- An answer is only sent if it's current and fits the car, the question is open, and the sender is an
  expert other than the asker. One from the library is then always accepted, unless it's been sent already
  or has changed since the expert saw it (8, 9, 15).
- An answer's series is always a listed one, of the answer's own assembly. No series is ever removed (7).
- Offers, a car's page and an answer's page flag exactly the answers that overlap and haven't been settled.
  Review lists only such pairs, and all of them if there are 20 or fewer. A pair is settled only for its
  present advice, so revising either answer ends that (10). The Library's marks, the form's warning and
  the numbers that are shown as shared are only tested.

**Privacy**
- What the server shows to anyone but a car's owner and the experts doesn't depend on its numbers, notes or
  swaps, apart from the series and thousands of a listed car's present numbers (11). This covers every query
  but the admin's list of people. It doesn't hide that a car exists, or how long a reply takes. That the
  number kept in a report stays secret is only tested. So is that saving a change, or being refused,
  gives no number away.
- **That doesn't stop someone from typing a number where others can read it.** A tested check refuses an
  answer that's written for a question and quotes the car's number, or a revision that quotes it more often
  than before. It can't tell what digits mean, so it errs both ways: it misses "kc 321" for chassis KC 321,
  and refuses the year 1934 for chassis 1934. It also misses "chassis 321", and "12 345" with a non-breaking
  space.
- An answer that's written for a question is never added with a range of just one of that car's numbers, in any
  series or assembly. Nor does a revision gain one, for any car that the answer has been sent to (14). That covers
  numbers that were swapped out, and those in reports. A range may still begin or end at one, and an answer
  isn't checked if it's written from the Library, or revised before it's sent.
- Only the owner and the experts can open a car, a question, a post or a report. A member's list of
  questions and their badges have only their own, and the experts' screens tell nobody else anything
  (11, 13). That nothing else reveals that a question was asked, or how it went, is only tested.

**Changes**
- Only its owner changes a car or asks about it. Only experts change answers, parts and series, settle
  overlaps and deal with reports. Only the asker closes or reopens a question, credits an answer or reports
  that one didn't fit (2, 3, 5). That the answer has to be one that they were sent is only tested.
- Answers, revisions, posts, settled overlaps and reviews each record who made them, and when. Withdrawing
  an answer or putting it back doesn't change that. A question's words and posts are never rewritten (6).
- Stet's functions for signing up are never called, and an account is only added by inviting someone or
  setting up an admin (1). That only an admin can invite is only tested.

**Questions and reports**
- Which questions go back to the desk, and when their wait starts, is only tested (17).
- A new answer is only sent if its call names every message and report that the asker has added, and a thread
  only gives those names along with their words (16). That the screen draws them, stops once for a new one, and
  lets the next try through, is only tested.
- A report stays saved until an expert has dealt with it, or its asker deletes the question, as they do by
  removing the car. "Dealt with" changes one card, and is refused if a report has been added to that card
  since the expert saw it (18).
- Every waiting report is on one of Review's pages, with its words, and no page has more than 20 cards (18).
  Their order and count, the numbers on them, and that a page fits in the server's memory are only tested.
- A report counts only at the answer's revision and the number that were reported (18). That's proved of
  the function that decides it. That a report is saved with the car's number, and that each mark and
  refusal gives that function the car's present numbers, is only tested.

**Parts**
- An answer's part always exists and belongs to its topic, even if the answer is withdrawn. No part is ever
  moved (19), or given the name "No part", whatever its capitals. The other rules for its name are only tested.
- Filing changes nothing but answers' parts, so the same answers fit each car, and every question, post,
  report and settled pair stays as it was (20). That it mails nobody is only tested, though the revision
  form is proved to send no notice of a revision.
- The Library files all the ticked answers or none. It files them exactly when an expert has ticked up to
  100, each still has the revision and part that were ticked, and all are on the topic of the chosen part,
  if there is one.

**Club cars that an answer fits**
- An answer's page never lists a car that the answer doesn't fit, and a withdrawn answer has no list (12).
- An expert's whole list has exactly the cars that fit. Anyone else's has exactly their own that fit, and
  the listed cars whose whole thousand fits. The count is the number of those cars (12). The reply has up
  to 20 of them unless all were asked for. That they're the first 20, and each line's number and link, are
  only tested.

### What's checked or tested instead
Five things are checked at run time: a range doesn't end before it starts, a number has up to nine
digits, only an admin sets someone else's name, a change to the desk's list of who is disabled agrees with
their account, and a member stores no more than src/allowances.stet allows. Nothing limits what many
accounts can store together.

That visitors see nothing, mail, accounts and roles, leaving out a disabled member's questions, the chart,
the Library's search and filters, and what happens with stale screens, races, lost replies and restarts
are only tested. src/model.tests compares the server with a plain model, both step by step and in races.
src/secrets.tests plays scenes twice with different secrets, and compares the replies that outsiders get.

test/largest.py, which needs Python 3.10, sends the built server the most that one member can, and turns
every page of Review after three have sent their longest reports. slow/fullest_page.py, which is run by hand,
does that for the 20 fullest cards that there can be. test/largest.py also checks that Review, the Library, a
car's page and filing 100 answers each reply within a second, with 3,000 answers, and that an answer's list of
cars does when 1,000 fit. Neither script draws the page.

The access test prints two "Not tested" notes, since the header's badges and an answer's track record are
only counts, with no name in them for it to follow. What they tell a member is proved instead.

## Reading the code
Start with share/matching.stet, which decides what fits and what overlaps. src/state.stet has the saved data,
src/rules.stet the rules for changing it, and src/access.stet who may see what. src/privacy.stet and the two
files of facts are only for proofs. The rest of src/ is one file for each feature, with its tests beside
it, and site/src/ has the screens.

The page uses Stet's data table, dialogs, menus, tabs, toasts, pagination and icons. It leaves out the combobox,
since a club's series, topics and parts fit in a plain select, the range slider, since a range has to be exact,
and tooltips, since every hint is written out. The chart of ranges is a drawing, so it isn't a data table.
Nor are the cars that an answer fits, which have one order and grow from 20 to all, where the table has
pages or a box that scrolls.
The Library keeps its ticks in a data_table/selection of its own, since the table's `selectable` drops a
row that leaves the page, as one does when another expert files it out of the filter.

## Putting it online
Stet's pages are experimental. Take a backup before an upgrade, since an earlier release may refuse the
data once this one has saved to it.

For a hosting service, run `stet release --verify --target x86_64-linux-gnu` and then `stet deploy docker`, which adds a Dockerfile and out/backup. Ship everything in out/, and give it these settings. `stet doc DEPLOY BACKUPS` has the rest.
- HOST=0.0.0.0 serves other machines, and PORT is 8080 by default. HOSTS lists the names that people call it by, separated by commas, such as notes.example.com or a router's nas.lan or nas.fritz.box. The server refuses any other, apart from an address or a local name such as localhost.
- STET_BEHIND_PROXY=https says that a proxy in front of it handles TLS. With no proxy, as on a local network, set it to `none`. Passwords and cookies then travel unencrypted.
- DATA is the folder that it saves in, which has to be on a disk that lasts. After the first start, set DATA_THERE=1, so that it won't start empty if that disk is missing. Back it up with `out/backup --from FOLDER --to NEW_FOLDER`, and never with cp.
- ADMIN_EMAIL and ADMIN_PASSWORD add an admin. Use an address that's yours, since its mail can reset the password. If no admin can sign in, a new address adds another. Any admin can demote or disable the others.
- SMTP is the mail relay's HOST:PORT, and SMTP_LOGIN is user:password@HOST if it needs a login. MAIL_FROM is the sender's address, and SITE_URL is where a mail's links lead.
