# Right for Your Chassis Number

A vintage car club's technical desk. Members record the chassis, engine and axle numbers of their
cars, including later swaps, and ask questions. Experts answer, and say which assembly and range of
numbers the advice holds for. The desk offers them the earlier answers that fit the asker's car, flags
answers that overlap, and collects members' reports of advice that didn't fit. NOTES.md has the rules.

## Starting it

    ADMIN_EMAIL=you@example.com ADMIN_PASSWORD=… stet run --watch    # http://127.0.0.1:8081

This needs Node 22.15 or later, and prints any mail instead of sending it. Sign in as the admin, and
invite an expert under People. The expert then lists the club's number series, and the desk is open.

    stet prove                # proves the claims
    stet test --scripts       # runs the tests, and opens the built page in Chromium
    stet accept               # records the saved types, after they change

## What's proved
The proofs assume that Stet's store and sign-in work as documented. Nothing about the page is proved.

| Proved | Only tested |
|-|-|
| An answer fits a car exactly when the assembly that it names has a known number, in its series and within its range. | That what's typed is what's saved. |
| The search for offers finds every current answer on a topic that fits a car's numbers, and no other. | That it's given the asker's car, and that its results are shown, less those already sent. |
| No mutation sends an answer unless an expert does so, the answer is current, it fits the car as that is then, and the question is open. | That a fitting answer can be sent, and the warning when one stops fitting. |
| Fitting an engine or an axle replaces that number, and leaves the other two alone. | Saving the swap, its date, its history, and undoing it. |
| Two current answers on one topic and assembly that fit the same car count as flagged, unless they were settled at their present revisions. Any change to the advice raises its revision. | Finding and listing those pairs, and that other pairs aren't flagged. |
| A car, a question, its thread or a report opens only for its owner or an expert. Apart from the rules, which show nothing, the one other way to read a car gives nothing unless it's listed, and then nothing of its last three digits, notes or swaps. | That nothing leaks by a count, an index or a refusal. Scenes are played twice with different secrets, and outsiders' replies are compared. |
| Only its owner changes a car or asks about it. Only the asker closes or reopens a question, or reports a misfit. Only experts change answers and series, settle overlaps and review reports. Nobody writes in another's name, or rewrites a thread. | That each of them can do these things, and is told why when they can't. |

Mail, accounts and roles, the chart, and what happens with stale screens, races, lost replies and
restarts are only tested. Nothing stops an owner or an expert from typing a number where others can
read it, beyond one check on an answer that's written for a question.

## Reading the code
Start with share/matching.stet, which decides what fits. src/state.stet has the saved data,
src/rules.stet the rules for changing it, and src/access.stet who may see what. The rest of src/ is one
file for each feature, with its tests beside it, and site/src/ has the screens.

The page uses Stet's data table, dialogs, menus, tabs, toasts and icons. It leaves out the combobox,
since a club's series and topics fit in a plain select, the range slider, since a range has to be exact,
and tooltips, since every hint is written out. The chart of ranges is a drawing, so it isn't a data table.

## Putting it online
Stet's pages are experimental.

For a hosting service, run `stet release --verify --target x86_64-linux-gnu` and then `stet deploy docker`, which adds a Dockerfile and out/backup. Ship everything in out/, and give it these settings. `stet doc DEPLOY BACKUPS` has the rest.
- HOST=0.0.0.0 serves other machines, and PORT is 8080 by default. HOSTS lists the names that people call it by, separated by commas, such as notes.example.com or a router's nas.lan or nas.fritz.box. The server refuses any other, apart from an address or a local name such as localhost.
- STET_BEHIND_PROXY=https says that a proxy in front of it handles TLS. With no proxy, as on a local network, set it to `none`. Passwords and cookies then travel unencrypted.
- DATA is the folder that it saves in, which has to be on a disk that lasts. After the first start, set DATA_THERE=1, so that it won't start empty if that disk is missing. Back it up with `out/backup --from FOLDER --to NEW_FOLDER`, and never with cp.
- ADMIN_EMAIL and ADMIN_PASSWORD add an admin. Use an address that's yours, since its mail can reset the password. If no admin can sign in, a new address adds another. Any admin can demote or disable the others.
- SMTP is the mail relay's HOST:PORT, and SMTP_LOGIN is user:password@HOST if it needs a login. MAIL_FROM is the sender's address, and SITE_URL is where a mail's links lead.
