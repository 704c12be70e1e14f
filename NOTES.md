# Notes

There are no open questions about the spec.

## Rules that must always hold

### Who may do what
1. A visitor who isn't signed in sees nothing of the club. Apart from setting up an admin, nobody gets an
   account without an invitation.
2. A member records their own cars, asks about them, and reads the library and the list of parts. Only its
   owner changes a car or its numbers, or asks about it.
3. An expert is a member who can also see every car and question, and answer questions. Only experts write,
   revise, file or withdraw answers, settle overlaps, or change the parts or the number series.
4. The admin is a member who can also invite people, disable them and make them experts. The admin isn't an
   expert, so someone who does both jobs needs two accounts.
5. Only the asker closes or reopens a question, or says that an answer solved it or didn't fit.
6. Nobody writes in someone else's name, and nothing that was said in a question is rewritten.

### Matching
Factories began a new run of numbers for each model, so a number only means something in its *series*.

7. Every answer states an assembly, one of that assembly's series, and a range that doesn't end before it
   starts.
8. An answer is offered for a car, or sent to its owner, only if it *fits*: the assembly that it names has a
   number in its series and within its range. Both ends count. An unknown number or series never fits,
   however wide the range, and nor does an engine or an axle that was taken out.
9. Experts are offered every current answer on the question's topic that fits the car, unless it has been
   sent already. A withdrawn answer is never offered or sent.
10. Two current answers on one topic that overlap are flagged, until an expert says that both are right. That
    word ends when either is revised, and stands through filing, withdrawing and putting back, which leave the
    advice as it was. The club's actual cars make no difference.
    - If they name different parts, they never overlap.
    - If they name the same part, they overlap when they share a number in one series. They also do when they
      go by different assemblies, since a swap can put any engine or axle in any chassis.
    - If either has no part, they overlap when they share a number in one series.

### Privacy
11. Only a car's owner and the experts can see its full numbers, past or present. If the owner lists the car,
    other members see it *masked*, with just the series and thousands of its numbers, as in `KE 12•••`.
    What's listed for them, and in what order, never depends on the hidden digits, since each range or neighbor
    would narrow those down. So a masked number sorts at the start of its thousand, and is only known to fit an
    answer if that whole thousand does. `KE •••` may be number 0, so "KE 1 onward" leaves it out.
12. An answer's page never lists a car that the answer doesn't fit, and its count is the number of cars in the
    reader's whole list.
13. Only the asker and the experts can see a question, and what was said or sent in reply, since owners quote
    their numbers there. The library doesn't say who asked.
14. No answer gains a range of just one of a car's numbers, in any series or assembly, as it's written for a
    question about that car, or revised after being sent to it. Numbers that were swapped out count, and so do
    those in reports.

### Questions and reports
A *report* is an asker's word that an answer didn't fit. In each question, the latest report of an answer
*counts* just while the answer is unrevised since then, and the car's assembly has the series and number that
were reported. It makes no difference whether a swap, an undo or a correction changed the number, and its note
plays no part. An answer is *left to try* in a question if it was sent there, is current, fits the car, and has
no report there that counts.

15. No answer is sent to a closed question.
16. A new answer is never sent over an asker's message or report that its writer wasn't shown.
17. An open question that loses its last answer left to try goes back to the experts, however it lost it.
18. A report never counts against a number other than the one reported. It can be reached in Review, however
    many are waiting, until an expert has dealt with it, and is never dealt with unseen.

### Parts
An answer may name one part, or none. Giving it one, changing that or taking it away is *filing*.

19. An answer's part always exists, and belongs to that answer's topic, even if the answer is withdrawn.
20. Filing never changes which answers fit a car, or a question's status, wait, posts or reports.

## Other rules

### Accounts
- The admin gives each member's name. Two may have the same one, since what's written is signed by an account.
- The sign-in screen says that joining is by invitation, and a request to join is refused and mails nothing.
  Withdrawing an invitation ends its link for good, and frees the address.
- While a member is disabled, their questions are left out of just the waiting list and its counts. Enabling
  them brings each one back with its wait unchanged.
- A member may store 200 cars with 50 swaps each, and 500 questions with 200 posts each and 3,000 in all. A
  post is anything in a thread, including a note that a number has changed. At a limit on posts, an expert can
  still reply, and the asker has to close the question before they can change that car's numbers.
- An unsent question, message or answer stays in the browser after a sign-out, for that account's next visit.
  It may have a number in it, so the app isn't meant for shared computers.

### Cars and series
- A number is up to nine digits, and leading zeros don't count. Letters before it belong to its series, and any
  other marks go in its note, which is never matched.
- A chassis can be corrected, but not swapped. A swap's date is optional, and can't be in the future or before
  an earlier swap of that assembly. Undoing a swap forgets the one that was put in.
- Removing a car deletes its questions and reports for good. The answers stay in the library.
- A series can be given a new name or prefix, which revises no answer and changes no number. It can't be
  removed or moved, and an assembly can't have two of one name.
- Club cars sorts each column of numbers by prefix and then by number, with `KE 12•••` just before KE 12000.
  Those with no prefix come first, and unknown ones stay last.
- A current answer's page lists the cars that it's known to fit, out of those that the reader has under Club
  cars, and writes and links them as that does. The lowest number is first, then the owner's name, ignoring
  case, and then the car that was added first. It shows 20 until the reader asks for the rest.

### The library
- Any expert can revise, file, withdraw or put back any answer. None is ever deleted.
- An answer that's written for a question is refused if it quotes one of the numbers that rule 14 covers. For
  any car that was sent the answer, so is a revision that quotes one more often, in all or after its series'
  prefix, or that moves a range of just those digits into the number's own series. A number below 1,000 only
  counts as quoted after its prefix. No other car is checked, since that would refuse honest advice, and
  README.md lists what else the check misses.
- A part can be renamed, but not moved, and can only be removed while no answer names it. Its name follows the
  rules for a series' name, so a topic can't have two alike, and none can be given a name like "No part".
- Filing alone isn't a revision, even from the revision form. It mails nobody and leaves bylines and dates
  alone, and a member's open screen can still credit or report the answer.
- Choosing another topic in an answer's form clears its part. An open revision form takes in another expert's
  filing. If its writer had begun by then, their first Save stops to show them the new part.
- In the Library, an expert can file up to 100 ticked answers together, under one part or none. If any is on
  another topic than that part, or no longer has the revision and part that it was ticked with, nothing is
  filed, and they're told why. A tick lasts through paging, searching and other experts' changes.
- A search of the library can have up to 300 characters, and looks in each answer's summary, advice and part.
  The library can be filtered by part, including "No part".
- Members are shown the answers that fit their own cars, by the same rule as the experts. Those come under
  headings by topic and then by part, with no empty ones. Parts are alphabetical, ignoring case, with "No part"
  last, and each has its oldest answer first. An answer's part is shown wherever its advice is.
- Flags, their counts, an answer's list of overlaps and the form's warning all go by rule 10. Where the
  assemblies differ, both ranges are shown in place of the shared numbers. On an owner's lists, a flag shows
  while the answer is folded. The chart of an answer with a part leaves out those about other parts.

### Questions
- An expert can't answer their own question. They can move anyone else's open one to another topic, send it a
  fitting answer from another topic, or give advice in a plain message.
- The screen for a new answer shows the whole thread as it grows. If the asker has added a message or a report
  since it was opened, sending stops, saves nothing, keeps what was typed and says why. The next try goes
  through, unless there's another. Only adding to the library isn't stopped. Nor is an earlier answer or a
  plain message, which is sent from beside the thread, and takes the question off the waiting list regardless.
- A thread shows each answer as it's worded today. If it has been withdrawn or no longer fits the car, a
  warning takes the place of its text, and the asker can't credit it or report it.
- A question goes back to the desk when its asker writes, reopens it or makes a report, or changes a number and
  has no answer left to try. The longest wait comes first, and one that's already waiting keeps its place.
- When a withdrawal or revision sends a question back, its wait starts then. Nothing is posted in it, so no
  limit on storage can get in the way. Changing an answer that wasn't left to try moves nothing, and nor does
  putting one back or making it fit again.
- A question that lost its last answer under a release without rule 17 stays "With the member", since nothing
  records whether an expert has written since. An expert should look through that tab once.
- An asker is mailed a link, with nothing of the question in it, when an expert replies, or when an answer that
  they were sent is revised, withdrawn or put back. A revision sends none while the answer is withdrawn. A mail
  is dropped if its member is disabled when it's about to go.

### Reports
- A report is about the number that the car has when it arrives, and reopens a closed question. While it
  counts, the answer is still offered for that car, with a mark, and can't be credited or reported again in
  that question. A credit that was given while it didn't count stands.
- In Review, the waiting reports of one answer in one question share a *card*, which counts as one. Each shows
  the number that it was made with, and a very tall one scrolls in its own box. "Dealt with" is refused if
  another has come since the card was drawn.
- Review has 20 cards to a page, in order of their oldest reports, with the count of all. If the page that's
  open runs out of cards, the last one takes its place.
- Only experts see how many questions an answer has solved, and how many of its cards are in Review. They see
  that for every car, whether or not the reports still count.
