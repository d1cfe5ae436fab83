# Reviews

## 9 January 2027, of 3b15e36

### Bugs, worst first

**1. A name with a comma is saved as two people, so the claimant's own word counts.**
- Input: Winston is credited from the session book. In "Add a known credit", the archivist enters Gladys Reid
  on piano, and types `“Grant, Delroy”` under "On the word of". The hint says to put such a name in double
  quotes, and those are the ones that the app itself shows, and that a phone types. Both players are matched.
  Delroy Grant claims bass, and both confirm.
- Right answer: one confirmation counts, and the claim isn't ready. Gladys's credit rests on the claimant's
  word (SPEC.md), and README.md gives "Grant, Delroy" as a spelling that's recognized.
- Seen: two names are saved, `“Grant` and `Delroy”`. Gladys "Confirms independently", and the claim is ready.
  The review only gives its usual caution about each unmatched name. The form that accepts a claim on other
  evidence splits the name too, and Delroy's claim was then accepted with no other evidence.
- With no quotes it's also split, as the hint warns. With straight quotes it's one name, and she's discounted.

**2. Save is refused the first time if a name was just typed under "On the word of".**
- Input: fill in "Add a known credit", type `Delroy Grant` in that last field, wait two seconds, and click
  "Save credit" without pressing Enter.
- Right answer: the credit is saved, since the form is complete and leaving the field enters the name.
- Seen: "This form hasn't finished loading. Please try again.", and nothing is saved. It happened every time,
  in Chromium against the built server, even with no network delay. A second click saves it, and nothing typed
  is lost. "Add the credit" does the same when a claim is accepted on other evidence.

### For the owner to decide
Each of these follows NOTES.md or README.md, and was seen.
1. **A claimant can get round the seven days.** Delroy had an unanswered claim to bass, and every 62 minutes
   he claimed banjo and withdrew it at once. Winston got ten mails in ten rounds, each the same as a
   reminder's. Only the limits on claims stop that.
2. **The review says that a reminder went to someone who got no mail.** Gladys, the only witness, was invited
   and matched, but hadn't chosen a password. The archivist was told that she "will be mailed within the hour",
   and then that the reminder was sent "to Gladys Reid". She had no mail about the claim at all, and the wait
   began. Nothing on the review says that she can't be reached.
3. **A flood of claims stops the whole desk,** and not just a witness's list, as NOTES.md has it. With 40
   strangers' accounts of 1,000 long claims each, both loaded. With 50, the desk's list failed with 507.
4. **An archivist's reminder tells the claimant that a sole witness hasn't answered.** That's the second open
   question in NOTES.md.
5. **A wrong credit can't be taken back without declining a right one.** Errol was granted song 1 of a claim to
   songs 1 and 2, and later songs 2 and 3 of another. Reopening the first was refused, with "They're already
   credited with this part", which doesn't say what's in the way. The later claim has to be reopened and
   declined first, which mails him. It's the same if the first claim's songs aren't known.
6. **An archivist who is also a witness is mailed a link that doesn't show her claims to answer.** It opens the
   desk, and nothing there says which session's sheet has them.
7. **The limits on names are as README.md gives them.** A credit on the word of "D. Grant" or "Bassie" counted
   for Delroy Grant. "vibes" and "vibraphone" weren't rivals, and nor were "Steel pan" and "Steelpan".

### Tried, with nothing found
- Privacy: a visitor and a witness calling the archivist's and the claimant's exports, and a claimant confirming
  himself. A claimant's headers and live updates, before and after an answer. An archivist demoted with a review
  open. Inviting an existing player, and giving a claimant's address as ADMIN_EMAIL.
- Two at once: eight copies of one claim, two archivists demoting each other or correcting one credit, and one
  witness in two tabs. Songs moved under an open claim form, and a song's support lost under an open acceptance.
- Failures: a lost reply with a double click, a killed server, a journal cut short, and a reminder that waited
  through a mail outage and a restart while one witness answered.
- Odd text: instruments with `&`, `#`, `%` and quotes, names that are only punctuation, namesakes and searches.
- Size: with 3,000 sessions, 1,500 accounts and 900 claims, the main lists each took 20 ms or less.
- Pictures of the desk and the review, and of a witness's and a claimant's cards on a phone.
