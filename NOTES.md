# Notes

## Open questions
The brief and the owner are silent on this. It says what the app does today.

- **Should an earlier answer, or an expert's plain message, be stopped too if the asker has just added
  something?** They aren't. Both are sent from the question's own screen, which shows the thread as it grows.
  But one that crosses with the asker's message still takes the question off the waiting list.

The owner has settled the rest, as follows.

- **Should a member's "Club cars that this fits" have a car that fits only by its hidden digits?** No.
  That would break rule 7: a car listed as `KE 12•••` under an answer for KE 12345–12346 has all but given
  its number away, and each answer would narrow it further. So someone else's car is listed only if its
  whole thousand is in the range, and is otherwise left out as one that can't be said to fit. A member's
  count can therefore be lower than an expert's. `KE •••` may be number 0, so "KE 1 onward" leaves it out.
- **Where does a masked number come in that list?** At the start of its thousand, since the true order
  would give digits away too. Two cars at `KE 12•••` tie, and come before the reader's own KE 12345.
- **Is a tick out of date if its answer was filed elsewhere and then back again?** No, since the answer is
  as the expert saw it. Nor is it if the answer was withdrawn or put back, or its part was renamed.
- **Is an answer's count of waiting reports a mark of a misfit?** No. Experts see "1 report of not
  fitting" beside it for every car, for as long as that report is in Review, whether or not it still counts.
- **Should questions that an earlier release stranded go back to the desk?** They stay "With the member",
  since nothing records when an answer was withdrawn, or so whether an expert has written since. An expert
  should look through that tab once.
- **Which number is a report about, if its asker changes that in another tab while writing it?** The one
  that the car has when the report arrives.
- **May an expert send a fitting answer from another topic, or give advice in a plain message?** Yes.
- **How far should the library be checked for members' numbers?** Only against the car that an answer is
  written for, and on a revision, the cars that it was sent to. One that's written from the Library
  isn't checked, and a range may begin or end at an asker's number, since production may have changed
  there. With a listed car's thousands, that can give its number away. Checking against every car would
  refuse honest answers that happen to have someone's number in them.
- **Do answers about different assemblies overlap?** Only if they name the same part, and then always,
  since a swap can put any engine or axle in any chassis. The club's actual cars make no difference.
- **When are two serial numbers comparable?** Factories began a new run of numbers for each model, so
  engine 12000 of one model says nothing about engine 12000 of another. The experts keep a list of
  *number series*, and a number only matches a range in its own series.
- **Is the admin an expert?** No. The admin looks after accounts, and otherwise sees what a member
  sees. Someone who does both jobs needs two accounts. The admin chooses the experts, so the club
  still has to trust them.
- **May members read each other's questions?** No. Owners quote their numbers in them, and knowing
  which answers fit a car would narrow its numbers down. The answers go in a library that every
  member can read, which doesn't say who asked.
- **How much of a number may other members see?** Its series and its thousands, as in `KE 12•••`, and
  only if the owner lists the car.
- **Does withdrawing an answer and putting it back count as changing it?** No. Its advice is the same,
  so an expert's word that it and another are both right still stands.
- **May two people have the same name?** Yes. The admin gives each member's name, and what's written is
  signed by an account. Only an expert's account can send an answer or write in someone else's question.
- **How much may one member store?** 200 cars with 50 swaps each, and 500 questions with 200 posts each
  and 3,000 in all. A post is anything in a thread, including a note that a number has changed.
- **Is the app used on shared computers?** It assumes not. An unsent question, message or answer stays in
  the browser after a sign-out, for that account's next visit, and may have a number in it.

## Rules that must always hold

### Who may see and do what
- A visitor who isn't signed in sees nothing of the club.
- A member records their own cars, asks about them, and reads the library and the list of parts.
- An expert is a member who can also see every car and question, answer questions, and look after
  the library, the parts and the number series.
- The admin is a member who can also invite people, disable them and make them experts.

### Matching
1. An answer is offered for a car, or sent to its owner, only if the number of the assembly that it
   names is in its series and within its range. Both ends of a range count.
2. An unknown number never matches, however wide the range. Nor does a number in an unknown series.
3. Only the engine and the axle that are in the car now count. One that was taken out never matches.
4. Experts are offered every current answer on the question's topic that fits the car, unless it has
   been sent already. A withdrawn answer is never offered or sent.
5. Every answer states an assembly, one of that assembly's series, and a range that doesn't end
   before it starts.
6. Two current answers on one topic that overlap are flagged, until an expert says that both are right.
   That word stands through any filing, and ends when either answer is revised.
   - If they name different parts, they never overlap.
   - If they name the same part, they overlap whenever one car could fit both. That's when they share a
     number in one series, or go by different assemblies.
   - If either has no part, they overlap when they share a number in one series.

### Privacy
7. Only a car's owner and the experts can see its full numbers, past or present.
8. Only the asker and the experts can see a question, and what was said or sent in reply.

### Changes
9. Only its owner changes a car or its numbers, or asks about it.
10. Only experts write, revise, file or withdraw answers, settle overlaps, or change the parts or the
    number series.
11. Only the asker closes or reopens a question, or says that an answer solved it or didn't fit.
12. No answer is sent to a closed question.
13. Nobody writes in someone else's name, and nothing that was said in a question is rewritten.

### Questions and reports
An answer is *left to try* in a question if it was sent there, is current, fits the car, and has no
report there that still counts.

14. An open question that loses its last answer left to try goes back to the experts, however it lost it.
15. A report never counts against a number other than the one reported, and is never dealt with unseen.

### Accounts
16. Apart from setting up an admin, nobody gets an account without an invitation.

### Parts
An answer may name one part, or none. Giving it one, changing that or taking it away is *filing*.

17. An answer's part always exists, and belongs to that answer's topic, even if the answer is withdrawn.
18. Filing never changes which answers fit a car, or a question's status, wait, posts or reports.

### Club cars that an answer fits
19. An answer's page never lists a car that the answer doesn't fit.
20. Its count is the number of cars in the reader's whole list.

### Writing an answer
21. No answer gains a range of just one of a car's numbers, in any series or assembly, as it's written for
    a question about that car, or revised after being sent to it.
22. A new answer is never sent over an asker's message or report that its writer wasn't shown.

### Review
23. Every waiting report can be reached in Review, however many there are.

## Other rules
- A number is up to nine digits, and leading zeros don't count. Letters before it belong to its series,
  and any other marks go in its note, which is never matched.
- A chassis can be corrected, but not swapped. A swap's date is optional, and can't be in the future or
  before an earlier swap of that assembly. Undoing a swap forgets the one that was put in.
- Removing a car deletes its questions and reports for good. The answers stay in the library.
- A series can be renamed, but not removed or moved. An assembly can't have two of one name.
- A part can be renamed, but not moved, and can only be removed while no answer names it. Its name
  follows the rules for a series' name, and a topic can't have two alike. By the same comparison, a part can't
  be given the name "No part". One that's already saved with it stays, and can be renamed.
- Any expert can revise, file, withdraw or put back any answer. None is ever deleted.
- Filing alone isn't a revision, even from the revision form. It mails nobody and leaves bylines and dates
  alone, and a member's open screen can still credit or report the answer.
- Choosing another topic in an answer's form clears its part. An open revision form takes in another
  expert's filing. If its writer had begun by then, their first Save stops to show them the new part.
- In the Library, an expert can file up to 100 ticked answers together, under one part or none. If any is
  on another topic than that part, or has been revised or filed differently since it was ticked, nothing
  is filed, and they're told why. A tick lasts through paging, searching and other experts' changes.
- Every flag and count follows rule 6, as do an answer's list of overlaps and the form's warning. Where
  the assemblies differ, both ranges are shown in place of the shared numbers. The chart of an answer with
  a part leaves out those about other parts.
- An answer's part is shown wherever its advice is. The answers that fit a car come under headings by
  topic and then by part, with no empty ones. Parts are alphabetical, ignoring case, with "No part" last,
  and each has its oldest answer first. On an owner's lists, a flag shows while the answer is folded.
- An expert can't answer their own question, and can move anyone else's open one to another topic.
- An answer that's written for a question is refused if it quotes one of the car's numbers, or if its
  range is just one of them. For any car that was sent the answer, so is a revision that gains such a range,
  or quotes a number more often than before, or more often after its series' prefix. Numbers that were swapped
  out count, and so do those in reports. One below 1,000 only counts as quoted after its series' prefix.
- An answer that was sent with a range of just the car's digits can still be revised, but can't be moved
  into that number's own series from another.
- The screen for a new answer shows the question's whole thread as it grows. If the asker has added a message
  or a report since it was opened, sending stops, saves nothing, keeps what was typed and says why. The next try
  goes through, unless there's another. Nothing else in the thread stops it, and only adding to the library
  is never stopped.
- A thread shows each answer as it's worded today. If it has been withdrawn or no longer fits the car,
  a warning takes the place of its text, and the asker can't credit it or report it.
- A question goes back to the desk when its asker writes, reopens it or reports a misfit, or changes a
  number and has no answer left to try. The longest wait comes first.
- When a withdrawal or revision sends a question back, its wait starts then. One that's already waiting
  keeps its place. Nothing is posted in it, so no limit on storage can get in the way. Changing an answer
  that wasn't left to try moves nothing, and nor does putting one back or making it fit again.
- Reporting a misfit reopens a closed question. A report stays under Review until an expert marks it as
  dealt with. Waiting reports of one answer in one question share a card, which counts as one, and each
  shows the number that it was made with. "Dealt with" is refused if another has come since it was drawn.
- Review has 20 of those cards to a page, with the count of all. They go by their oldest waiting report. If the
  page that's open runs out of cards, the last one takes its place. A very tall report scrolls in its own box.
- README.md says when a report counts. While it does, the answer is still offered for that car, with a
  mark, and can't be credited or reported again in that question. A credit that was given while it didn't
  count stands. Changing a number never takes a question off the waiting list, or a report out of Review.
- Only experts see how many questions an answer has solved, or how often it's been reported.
- Members are also shown the answers that fit their own cars, by the same rule as the experts.
- Club cars sorts each column of numbers by prefix and then by number. A masked one is at the start of its
  thousand, so `KE 12•••` is just before KE 12000. Those with no prefix come first, and unknown ones stay last.
- A current answer's page lists the cars that it's known to fit, out of those that the reader has under
  Club cars, and writes and links them as that does. The lowest number is first, then the owner's name,
  ignoring case, and then the car that was added first. It shows 20 until the reader asks for the rest.
- An asker is mailed a link when an expert replies, or when an answer that they were sent is revised,
  withdrawn or put back. A revision sends none while the answer is withdrawn. The mail has nothing of the
  question in it. A member is never mailed about what happened while they were disabled.
- At a limit on posts, an expert can still reply and the asker can still close the question. They have
  to close it before they can change that car's numbers.
- A search of the library can have up to 300 characters, and also looks in the name of each answer's
  part. The library can be filtered by part, including "No part".
- The sign-in screen says that joining is by invitation. A request to join is refused, and mails nothing.
  Those who joined by themselves under an earlier release keep their accounts.
- While a member is disabled, their questions are left out of the waiting list and its counts, whenever
  they were disabled. Enabling them brings each one back with its wait unchanged. Nothing is deleted:
  experts can still open those questions, and the desk's other tabs and Review still have them.
