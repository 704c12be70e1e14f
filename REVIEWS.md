# Reviews

## 2027-01-09, of 9443f97
This ran the built server, by direct calls and in Chromium. It tried the ends of ranges and of masked
thousands, odd numbers, names, searches and addresses, strangers, repeated calls, double clicks, forms
that were open during someone else's change, drafts across a sign-out, 150 races of sending against a swap
or a withdrawal, a restart, a mail relay that was down or refused one address, and data saved by 791707d.
It also timed 1,000 cars, 3,000 answers and 3,000 questions. No answer was offered, sent or listed for a
car that it doesn't fit.

### Bugs
1. **An answer whose range is just the asker's number reaches the library, if their series is unknown.**
   - Input: Ann lists a car with engine number 23456 and the series "Unknown, or not listed", and asks
     about it. Eve presses "Write a new answer" on that question, chooses Kestrel engine (KE), enters 23456
     as both the first and the last number, and presses "Only add it to the library".
   - Right answer: a refusal. NOTES.md says that an answer that's written for a question is refused "if its
     range is just one of" the car's numbers, and rule 7 keeps those from other members. The same form does
     refuse "KE 23456" in the text.
   - What it did: it saved the answer. Bo reads "KE 23456 only" in the Library, and Ann's engine as `23•••`
     under Club cars. The same happens if Eve picks the wrong series: "ME 12345 only" was saved for an asker
     with KE 12345.

### For the owner to decide
Each of these was seen. They're gaps that the notes name, or take unusual input.

- **An asker's number can get into the library in other ways.** All of these were saved:
  - For chassis KC 321, the texts "kc 321", "KC No. 321", "KC: 321" and "chassis 321". "KC 321" is refused.
  - For engine KE 12345, "12 345" with a non-breaking space, and the ranges 12345 onward and 12345–12346.
  - An answer that was written for Ann's question but didn't fit, was then revised to KE 12345 only with
    "For KE 12345" as its text, and was then sent to her.
- **That check can also refuse honest advice.** "Use SAE 30 oil" is refused if the asker's engine is E 30.
- **An answer's page gets very slow when many answers share its topic and series.** With scattered ranges
  and no parts, it took 3 to 9 s to appear with 270 of them, and 13 to 25 s with 500. With 1,000 it hadn't
  appeared after three minutes. The revision form took about a second for each digit of a range with 270.
- **Three members can put Review out of action.** Each sent the most reports that they may, at the longest
  length. Review's reply was 62 MB after one and 125 MB after two. After three it failed with status 507,
  and disabling the third didn't bring it back.
- **Nobody can choose or correct a name,** though NOTES.md says that members choose their own. The admin
  types it in the invitation, and once that's accepted, a slip stays on their cars, posts and bylines.
- **Reporting one answer takes away another's credit.** Ann closes a question as solved by B, and then
  reports that A didn't fit. The question reopens, and B's count of solved questions goes from 1 to 0.
- **For a member, "KE 1 onward" leaves out everyone else's engines below 1,000,** so a club with short
  production runs will mostly read "None of the club's cars is known to fit." NOTES.md already asks this.
- **An unsent question stays in the browser's storage after a sign-out,** with any number in it. The next
  member to sign in there wasn't shown it.

## 2027-01-09, of 0482241
This looked where the review above didn't, in the same code, by direct calls and in Chromium. It tried:
- Back, Forward and reloads in half-filled forms, drafts across two cars, a slow network, and a restart under
  an open page.
- Signing out with a second tab open, invitations that were repeated, withdrawn or disabled, a change of
  ADMIN_EMAIL, and mailed links.
- Sorting, searching and paging, typed forms of a number, old swap dates in two time zones, a full question,
  and 13 screens at a phone's width.
- An answer that was sent to 2,000 cars, 15 open tabs on a library of 3,000, and 14 members with the most
  cars and swaps. Every reply that was timed took under half a second.

No answer was offered, sent or listed for a car that it doesn't fit. Backups weren't tried, since the tool
that `stet deploy docker` needs wasn't installed.

### Bugs
1. **A revision can add an asker's number, if the answer already had those digits in another sense.**
   - Input: Ann's listed car has chassis KC 3000 and engine KE 12346. Eve sends her an answer for
     KE 10000–15999 that says "Check at 3000 rpm." She then revises it, adding "Ann's chassis KC 3000 is an
     exception."
   - Right answer: a refusal. NOTES.md says that a revision is refused if it adds a quotation of a number,
     "for any car that was sent the answer", and rule 7 keeps that number from other members. The same
     revision is refused if the answer says "2500 rpm". This one is rare, since it takes a coincidence.
   - What it did: it saved the revision. Bo reads that sentence on the answer's page, while Club cars gives
     him `KC 3•••`.
2. **The form for a withdrawn answer warns of an overlap, and promises a flag that doesn't come.**
   - Input: A and B are ignition answers for KE 10000–15999. Eve withdraws A, presses Revise on its page,
     changes the advice and saves.
   - Right answer: no warning, or one about putting A back. Rule 6 only covers current answers, and NOTES.md
     says that the form's warning follows it.
   - What it did: the form said "This overlaps “B”. You can still save it, and it will be flagged for
     review, unless an expert has said that both are right as they're worded." Nobody had said so. After
     the save, A was still withdrawn and Review had no pair.
3. **Sorting Club cars by a number puts a member's own cars in the wrong place.**
   - Input: Bo lists cars with engines KE 4321, KE 11200 and KE 14600. Ann has KE 2000 and KE 12345. She
     opens Club cars and sorts by Engine.
   - Right answer: KE 2000, `KE 4•••`, `KE 11•••`, KE 12345, `KE 14•••`. That order follows from what she
     can see, and an expert's table is in order of number.
   - What it did: `KE 4•••`, `KE 11•••`, `KE 14•••`, KE 2000, KE 12345.

### For the owner to decide
Each of these was seen. The notes allow them, or don't say.

- **The screen for writing an answer leaves out the asker's later messages.** Ann adds "It now has electronic
  ignition" while Eve is writing. Eve isn't shown it or stopped, and her answer takes the question off the
  waiting list. She only sees the message in the thread afterwards.
- **A sent answer doesn't show that it's flagged.** Ann's thread says "Fits this car", with no sign of the
  unsettled answer that overlaps it. Her car's page marks both.
- **An answer's page says "Fits" for a car whose report still counts,** with no mark for its owner. So does
  a second question about that car, if the answer is sent there too.
- **A member who was disabled when an answer was withdrawn is never told.** No mail comes once they're
  enabled, and their garage just lists the question as closed. NOTES.md doesn't give this exception.
- **A disabled member's listed cars stay under Club cars,** with their name. They can't sign in to take them
  off, and nobody else may.
- **Two series of one assembly may have the same prefix, or none.** Club cars and a car's history show only
  the prefix and the number, so nobody can tell those series apart there.
- **The Library's search doesn't look at the topic, series or range.** "ignition", "Kestrel" and "KE" found
  nothing, though the answer's row shows all three.
- **Opening an answer from the Library drops every tick,** even after Back. A refused filing tells the expert
  to "look at it again".
