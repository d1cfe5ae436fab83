# Reviews

## 9 January 2027, of 3b15e36

### Bugs, worst first

**1. A name with a comma is saved as two people, so the claimant's own word counts.**
- Input: Winston is credited from the session book. In "Add a known credit", the archivist enters Gladys Reid
  on piano, and types `“Grant, Delroy”` under "On the word of". The hint says to put such a name in double
  quotes, and those are the ones that the app itself shows, and that a phone types. Both players are matched.
  Delroy Grant claims bass, and both confirm.
- Right answer: one confirmation counts, and the claim isn't ready. Gladys's credit rests on the claimant's
  word (SPEC.md), and README.md gives "Grant, Delroy" as a spelling that's recognized.
- Seen: two names are saved, `“Grant` and `Delroy”`. Gladys "Confirms independently", and the claim is ready.
  The review only gives its usual caution about each unmatched name. The form that accepts a claim on other
  evidence splits the name too, and Delroy's claim was then accepted with no other evidence.
- With no quotes it's also split, as the hint warns. With straight quotes it's one name, and she's discounted.

**2. Save is refused the first time if a name was just typed under "On the word of".**
- Input: fill in "Add a known credit", type `Delroy Grant` in that last field, wait two seconds, and click
  "Save credit" without pressing Enter.
- Right answer: the credit is saved, since the form is complete and leaving the field enters the name.
- Seen: "This form hasn't finished loading. Please try again.", and nothing is saved. It happened every time,
  in Chromium against the built server, even with no network delay. A second click saves it, and nothing typed
  is lost. "Add the credit" does the same when a claim is accepted on other evidence.

### For the owner to decide
Each of these follows NOTES.md or README.md, and was seen.
1. **A claimant can get round the seven days.** Delroy had an unanswered claim to bass, and every 62 minutes
   he claimed banjo and withdrew it at once. Winston got ten mails in ten rounds, each the same as a
   reminder's. Only the limits on claims stop that.
2. **The review says that a reminder went to someone who got no mail.** Gladys, the only witness, was invited
   and matched, but hadn't chosen a password. The archivist was told that she "will be mailed within the hour",
   and then that the reminder was sent "to Gladys Reid". She had no mail about the claim at all, and the wait
   began. Nothing on the review says that she can't be reached.
3. **A flood of claims stops the whole desk,** and not just a witness's list, as NOTES.md has it. With 40
   strangers' accounts of 1,000 long claims each, both loaded. With 50, the desk's list failed with 507.
4. **An archivist's reminder tells the claimant that a sole witness hasn't answered.** That's the second open
   question in NOTES.md.
5. **A wrong credit can't be taken back without declining a right one.** Errol was granted song 1 of a claim to
   songs 1 and 2, and later songs 2 and 3 of another. Reopening the first was refused, with "They're already
   credited with this part", which doesn't say what's in the way. The later claim has to be reopened and
   declined first, which mails him. It's the same if the first claim's songs aren't known.
6. **An archivist who is also a witness is mailed a link that doesn't show her claims to answer.** It opens the
   desk, and nothing there says which session's sheet has them.
7. **The limits on names are as README.md gives them.** A credit on the word of "D. Grant" or "Bassie" counted
   for Delroy Grant. "vibes" and "vibraphone" weren't rivals, and nor were "Steel pan" and "Steelpan".

### Tried, with nothing found
- Privacy: a visitor and a witness calling the archivist's and the claimant's exports, and a claimant confirming
  himself. A claimant's headers and live updates, before and after an answer. An archivist demoted with a review
  open. Inviting an existing player, and giving a claimant's address as ADMIN_EMAIL.
- Two at once: eight copies of one claim, two archivists demoting each other or correcting one credit, and one
  witness in two tabs. Songs moved under an open claim form, and a song's support lost under an open acceptance.
- Failures: a lost reply with a double click, a killed server, a journal cut short, and a reminder that waited
  through a mail outage and a restart while one witness answered.
- Odd text: instruments with `&`, `#`, `%` and quotes, names that are only punctuation, namesakes and searches.
- Size: with 3,000 sessions, 1,500 accounts and 900 claims, the main lists each took 20 ms or less.
- Pictures of the desk and the review, and of a witness's and a claimant's cards on a phone.

## 9 January 2027, a second review, of 9573ff6
The code is as it was above, so those two bugs stand. These were seen in Chromium, against the built server.

### Bugs, worst first

**1. A name typed in full under "On the word of" is saved as someone else's, so the claimant's own word counts.**
- Input: Roy Smith and Leroy Smith are both credited on some session, and matched. On another, Winston is
  credited from the session book. The archivist adds Gladys Reid on piano, types `Roy Smith` under "On the word
  of", presses Enter, and saves. Roy claims bass there, and Winston and Gladys confirm.
- Right answer: the credit rests on Roy Smith, which is what she typed and exactly a name in the archive. One
  confirmation counts, and the claim isn't ready (SPEC.md).
- Seen: it's saved as on the word of Leroy Smith, whom she never chose, and the sheet says so. Gladys "Confirms
  independently", and the claim is ready. It was then accepted with no other evidence.
- Likewise `Lin Brown` became "Colin Brown". `Delroy Grant`, who wasn't in the credits yet, became "Delroy Grant
  Jr.", both there and in the form that accepts a claim on other evidence.
- Leaving the field by Tab keeps the name. But Enter is also the way round the first review's bug 2.

**2. A stranger can make the match dialog show someone else's address in place of their own.**
- Input: Cedric Palmer is credited, and has no account. A stranger joins from mal@example.com, and types the name
  `Cedric Palmer (cedric.palmer@example.com)` followed by 59 spaces. The archivist opens Names in a window
  1,280 pixels wide, and clicks Match.
- Right answer: she sees mal@example.com. The dialog tells her to "Check that the email address is really
  theirs", and README.md calls her matching the only guard.
- Seen: the stranger's account is already chosen, and all that shows is
  "Cedric Palmer (cedric.palmer@example.com)". "Match them" makes the stranger a witness. Two such accounts
  confirmed Delroy's claim as Cedric Palmer and Hortense Miller, and it was ready with no caution.
- The real address shows if she opens the list of accounts, and in the table afterward. With em spaces (U+2003)
  for the padding, it's off the table's edge too.
- On a phone 390 pixels wide, no trick is needed. An honest account showed as
  "Hortense Miller (hortense.miller1947@e", with its domain cut off.

**3. Changing which songs are granted erases the evidence that was typed.**
- Input: a claim names three songs, and only song 1 is supported. The archivist clicks Accept, ticks song 2 by
  mistake, and types her other evidence. She unticks song 2, and ticks song 3.
- Right answer: her evidence is still there, as the names under "On the word of" are.
- Seen: the box comes back empty. No notice quotes her text, as one does after a reload.

### For the owner to decide
Each of these follows NOTES.md or README.md, and was seen.
1. **Mending a misspelled credit takes its witness away, with no warning.** "Cedrick Palmer" was matched, and he
   had confirmed a ready claim. Correcting the credit to "Cedric Palmer" left it unmatched, so his confirmation
   stopped counting and the claim wasn't ready. Removing a credit warns of that, and correcting one doesn't.
2. **A claimant isn't told that an acceptance was taken back.** Three hours after his claim was reopened, his
   only mail still said that it was accepted.
3. **A ready claim can't be accepted on anyone's word.** The archivist had typed her evidence and named Delroy
   Grant when a second confirmation came. Both fields went, her first press was stopped, and the second saved a
   credit that doesn't rest on his word.
4. **Search needs the punctuation that was entered.** `Palmer, Cedric`, `"Last Bus"` in quotes and `ONeil` found
   nothing, where the archive has Cedric Palmer, Last Bus and O'Neil. Curly and straight apostrophes match.
5. **The log reports a fault whenever mail is being gathered.** It says that whatever handles reminders "is down,
   is rejecting it or is falling behind" during the ordinary hour's wait, which could hide a real outage.

### Tried, with nothing found
- Forms: double clicks, ticking and unticking "Songs not known", clearing a date's parts, pasted songs, and
  correcting a name that has a comma or quotes. A half-typed statement survived Back and a new claim, and was
  quoted when its claim was decided.
- Changes under an open screen: a namesake joining during a match, a rival during an acceptance, and a new
  decision during a reopening.
- A shared browser: signing out in this tab or another, and then signing in as the claimant and going Back.
- Joining from an invited address, and giving one as ADMIN_EMAIL.
- Mail through an SMTP relay: a refused address among good ones, a title with accents and line breaks, and
  SITE_URL with and without its last slash.
- Each earlier release's data, with a new claim, a kill and two restarts. Printing from the dark page.
- A search of 30,000 words on 3,000 sessions (30 ms), and pages and sorts that are out of range.
