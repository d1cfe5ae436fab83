# Notes

## Open questions
There are none.

## Rules that always hold
There are two kinds of people. Anyone can join as a **player**. An **archivist** keeps the desk. A
player is a **witness** on each session that they're credited on.

### Who sees what
- A visitor who isn't signed in sees nothing of the archive.
- Everyone who is signed in sees every session, and who is credited on it and on which songs.
- An open claim is seen by its claimant, the witnesses on its session and archivists. A witness who has
  answered a claim goes on seeing it, even if it's closed or they lose their credit. No other witness
  sees a closed claim.
- Only archivists and the witness who wrote a statement can read it. Nobody else can tell what it
  says, which way it went, which songs it confirms, or that it exists.
- So a claimant sees who is being asked, and then the decision, but never how their claim is going.
  Only archivists see the mark "ready", or which songs are supported.
- Only archivists see whose word a credit rests on, whether a confirmation counts, what other
  evidence a claim was accepted on, which witnesses a reminder went to, and anyone's email address.
- Nothing that anyone types as a name can hide or take the place of the real address of an account that's
  being matched.

### Who does what
- Only an archivist changes sessions, their songs and known credits, or says which account a name belongs
  to.
- Nobody who has made a claim becomes an archivist, whatever became of the claim. Anyone who was already
  both keeps the role.
- Nobody makes a claim or a statement in someone else's name.
- Nobody can confirm their own claim, or dispute it or pass on it.
- Only a player who is credited on the session, for whichever songs, can answer a claim, and only while
  it's open.
- A witness has one statement on a claim. Only they can change it, and nobody can remove it.
- A claim's session, claimant, part, songs and story never change. An archivist can still correct the
  session's details, a song's title or the claimant's name, and the statements then stand.
- Only its claimant can withdraw a claim. Only an archivist can decide or reopen one, and never their
  own.

### Reminders
- Only its claimant or an archivist sends a claim's reminder, and only while the claim is open.
- A claim's first reminder is at least seven full days after it was made, and each later one at least seven
  after the last, whoever sent that. Reopening the claim doesn't restart the wait.
- A reminder goes to the claim's witnesses who haven't answered it, and a pass is an answer. It brings no
  mail to anyone who has answered that claim or can't, even if that only became so while the mail waited.
- Whoever sends a reminder, its claimant is shown the same thing whichever witnesses have answered. So it
  counts, and starts the wait, even if they all have.

### Songs
- A claim or a known credit names one or more of its session's songs, or says "Songs not known".
- No change to the list of songs moves a claim, statement or credit to another song. A song that any claim
  or known credit names can't be removed, whatever has become of the claim.
- Two claims or credits to one part **overlap** if they share a song, or if either's songs aren't known.
- A confirmation of a claim that names songs ticks one or more of them. Disputes and passes cover the whole
  claim.

### What counts
- A credit rests on exactly the names that the archivist typed or picked. None is swapped, split or dropped.
- A confirmation isn't independent if the witness's own credit on that session relied on the
  claimant's word, however they got it. If they have several credits there, one such is enough, on
  whichever song.
- Second-hand reliance doesn't spoil a confirmation, even if every credit in the room leads back to the
  claimant. The archivist is shown the chain.
- A song is **supported** when two different witnesses confirm that song independently. A claim that names
  songs is ready for a decision when one of them is. One whose songs aren't known is ready when two
  different witnesses confirm it independently.
- No claim is accepted unless it's ready, or the archivist records what other evidence she has. She can
  decline any open claim.
- No claim credits anyone with a song unless he claimed it and, when it was accepted, that song was
  supported or there was other evidence. A claim that names songs is accepted for at least one.
- Open claims by different people on the same session are rivals if they overlap. All the claims to a part
  are set side by side.

## Other rules that people will notice
- Nobody needs an invitation to join. Only each account's claims are limited, and claims are declined one
  at a time, so someone with dozens of accounts can make a witness's list too large to load.
- Joining under a credited name gives nothing. An archivist has to match the name to the account. An
  account may have several names, and a name has one account.
- The match dialog, its list of accounts and the Names table show an account's whole address on its own
  labelled line, and under it up to three lines of the name. An account is found by either, but only a pick
  or its whole address chooses it. If just one has a name like the credit's, it starts out chosen.
- Names that differ only in capitals, or in the spaces, quotes, commas and full stops between their
  words, are one name. "J.J. Brown" and "JJ Brown" have different words, so each needs its own match.
- A player goes by every name that their account has had, and each that's matched to it, whatever its
  accents, spaces or punctuation. If a credit rests on the word of an unmatched name that the claimant
  goes by, it's taken to rest on the claimant's word.
- So is a credit on the word of an unmatched name that shares two different words with one name that the
  claimant goes by, ignoring capitals, accents and punctuation. "O'Neil" and "U-Roy" are one word each,
  and an initial is a word. That only ever discounts a confirmation, and the review says which name did
  it. Matching the name to another account lifts it.
- The credit from an accepted claim rests on the word of everyone who confirmed that claim, for any song,
  and of anyone whom the archivist names with her other evidence. Those names are treated as a known
  credit's are, and are shown with the decision. She may name nobody, but can't give names without evidence.
- Under "On the word of", Enter or a move to another field ends a name, and nothing in the text does, even
  a semicolon or a pasted line break. A suggestion is only taken by a click or the arrow keys. Spaces at a
  name's ends are left off, and one that's given twice in just the same spelling is saved once. A name
  that's still in the field is saved too, and no form waits for suggestions.
- Support is worked out from the credits as they are now, even for a closed claim. A confirmation stops
  counting if its witness loses their credit, but not if their account is disabled.
- A witness whose account is disabled, or only invited, is still listed as asked and as not having
  answered.
- To pass on a claim is to skip it, and not to forward it. The witness can name someone who would know,
  in their words for the archivist.
- A dispute needs a reason, and doesn't stop a claim from being ready.
- A part is an instrument from a fixed list, or another that's named in up to 40 characters. The name is
  shown as it was typed wherever the part is, including mail. Two such parts are the same when their
  names are one name by the rule for people's names, and every rule about parts follows that.
- An instrument's name needs a letter, and can't have the same letters as one in the list. "Flute" and
  "Fife" each count as in the list.
- Claims and credits that were saved without a name are one part, "Another instrument". An archivist can
  name such a known credit by correcting it, or correct the rest of it and leave it unnamed.
- A song's title has up to 120 characters and may repeat, so it's shown with its number, which is its place
  in the list today. A new session's songs can be typed one on each line, and are changed one at a time
  after that. On a screen, the number stays on a line with the title's first word.
- Each line of songs that an earlier release saved is a song, unless it's blank. A longer title stays whole
  until it's retitled. That release's claims and credits have songs not known.
- A form for a claim or a known credit has to be given songs or "Songs not known", unless the session lists
  none. A name has one known credit for each part, whose songs an archivist can correct.
- A player's claim is refused if it overlaps their own open claim or credit, except that a credit whose songs
  aren't known doesn't bar a claim that names songs. An accepted claim's credit is for the songs granted.
- The desk says which songs rivals are contesting. If one of two doesn't know their songs, those are all that
  the other names.
- The desk marks an open claim that overlaps someone else's credit, which includes an unmatched name's.
- Witnesses and the review are shown only the holders who overlap a claim, of whom its claimant may be one.
  The review only cautions that a witness holds or claims the part if that overlaps too.
- None of a witness's songs starts ticked, unless only one was claimed. When the archivist accepts, the
  supported songs start ticked, or the only one.
- Leaving a song out of an acceptance needs a message, and the claimant may claim that song again.
- A session's sheet lists each song's players, and apart from them the credits whose songs aren't known. A
  player may be in both. Where a known credit and an accepted claim give them one part on one song, only the
  known credit is listed. A printout has only the heading and those lists.
- A player can make 50 claims on one session, and have 1,000 in all that are open or withdrawn.
- Accepting a claim doesn't decline its rivals, since two people may have played the same instrument.
- Declining a claim needs a message for the claimant. They may claim again, and the archivist then sees
  the earlier statements too.
- Reopening a claim erases its decision, with its grant, evidence and names, and removes the credit that it
  gave. The claimant's other claims bar that as they'd bar a new claim to all of its songs, and for a
  declined claim so do their known credits. A withdrawn claim can't be reopened.
- An archivist can't make a claim. One who is credited on a session can answer claims from its sheet, and
  may confirm a claim and then accept it.
- Only an archivist can correct the name on an account.
- A session's date needs only a year, and can't be in the future. A session that has had a claim can't
  be deleted.
- A witness is mailed an hour after a claim is made or reopened on their session, or after they're given
  a credit or matched to a name, if they then have claims to answer. Correcting a credit to their name
  counts as giving it. A claimant is mailed each decision, with the songs that were and weren't granted.
- A reminder brings that same mail, gathered with any other in the hour. It counts all the claims that the
  witness has to answer.
- An open claim's card and review show its last reminder, and when the next can be sent until it can. They
  don't say who sent it. The button can always be pressed, and says why if it's too soon.
- A reminder names the witnesses as they were credited when it was sent. One whose account is disabled, or
  only invited, is named but gets no mail.
- A claimant's card names everyone who was being asked, and says that the reminder went to any who hadn't
  answered. If they all have, an archivist who sends one is told that it reached nobody, and so is the review.
- If a claim has no witnesses, the sender is told that there's nobody to remind, and no wait starts.
