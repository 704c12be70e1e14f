# Reviews

## 2027-01-09, of 9443f97
This ran the built server, by direct calls and in Chromium. It tried the ends of ranges and of masked
thousands, odd numbers, names, searches and addresses, strangers, repeated calls, double clicks, forms
that were open during someone else's change, drafts across a sign-out, 150 races of sending against a swap
or a withdrawal, a restart, a mail relay that was down or refused one address, and data saved by 791707d.
It also timed 1,000 cars, 3,000 answers and 3,000 questions. No answer was offered, sent or listed for a
car that it doesn't fit.

### Bugs
1. **An answer whose range is just the asker's number reaches the library, if their series is unknown.**
   - Input: Ann lists a car with engine number 23456 and the series "Unknown, or not listed", and asks
     about it. Eve presses "Write a new answer" on that question, chooses Kestrel engine (KE), enters 23456
     as both the first and the last number, and presses "Only add it to the library".
   - Right answer: a refusal. NOTES.md says that an answer that's written for a question is refused "if its
     range is just one of" the car's numbers, and rule 7 keeps those from other members. The same form does
     refuse "KE 23456" in the text.
   - What it did: it saved the answer. Bo reads "KE 23456 only" in the Library, and Ann's engine as `23•••`
     under Club cars. The same happens if Eve picks the wrong series: "ME 12345 only" was saved for an asker
     with KE 12345.

### For the owner to decide
Each of these was seen. They're gaps that the notes name, or take unusual input.

- **An asker's number can get into the library in other ways.** All of these were saved:
  - For chassis KC 321, the texts "kc 321", "KC No. 321", "KC: 321" and "chassis 321". "KC 321" is refused.
  - For engine KE 12345, "12 345" with a non-breaking space, and the ranges 12345 onward and 12345–12346.
  - An answer that was written for Ann's question but didn't fit, was then revised to KE 12345 only with
    "For KE 12345" as its text, and was then sent to her.
- **That check can also refuse honest advice.** "Use SAE 30 oil" is refused if the asker's engine is E 30.
- **An answer's page gets very slow when many answers share its topic and series.** With scattered ranges
  and no parts, it took 3 to 9 s to appear with 270 of them, and 13 to 25 s with 500. With 1,000 it hadn't
  appeared after three minutes. The revision form took about a second for each digit of a range with 270.
- **Three members can put Review out of action.** Each sent the most reports that they may, at the longest
  length. Review's reply was 62 MB after one and 125 MB after two. After three it failed with status 507,
  and disabling the third didn't bring it back.
- **Nobody can choose or correct a name,** though NOTES.md says that members choose their own. The admin
  types it in the invitation, and once that's accepted, a slip stays on their cars, posts and bylines.
- **Reporting one answer takes away another's credit.** Ann closes a question as solved by B, and then
  reports that A didn't fit. The question reopens, and B's count of solved questions goes from 1 to 0.
- **For a member, "KE 1 onward" leaves out everyone else's engines below 1,000,** so a club with short
  production runs will mostly read "None of the club's cars is known to fit." NOTES.md already asks this.
- **An unsent question stays in the browser's storage after a sign-out,** with any number in it. The next
  member to sign in there wasn't shown it.
