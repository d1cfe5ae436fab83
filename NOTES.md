# Notes

## Open questions
There are none.

## Rules that always hold
There are two kinds of people. Anyone can join as a **player**. An **archivist** keeps the desk. A
player is a **witness** on each session that they're credited on.

### Who sees what
- A visitor who isn't signed in sees nothing of the archive.
- Everyone who is signed in sees every session, and who is credited on it and on which songs.
- An open claim is seen by its claimant, the witnesses on its session and archivists. A witness who has
  answered a claim goes on seeing it, even if it's closed or they lose their credit. No other witness
  sees a closed claim.
- Only archivists and the witness who wrote a statement can read it. Nobody else can tell what it
  says, which way it went, which songs it confirms, or that it exists.
- So a claimant sees who is being asked, and then the decision, but never how their claim is going.
  Only archivists see the mark "ready", or which songs are supported.
- Only archivists see whose word a credit rests on, whether a confirmation counts, what other
  evidence a claim was accepted on, which witnesses a reminder went to, and anyone's email address.
- Nothing that anyone types as a name can hide or take the place of the real address of an account that's
  being matched.

### Who does what
- Only an archivist changes sessions, their songs and known credits, or says which account a name belongs
  to. Only an archivist corrects the name on an account.
- Nobody who has made a claim becomes an archivist, whatever became of the claim. An archivist can't
  make a claim.
- Nobody makes a claim or a statement in someone else's name.
- Only a player who is credited on the session, for whichever songs, can answer a claim, and only while
  it's open. Nobody confirms, disputes or passes on their own.
- A witness has one statement on a claim. Only they can change it, and nobody can remove it.
- A claim's session, claimant, part, songs and story never change. An archivist can still correct the
  session's details, a song's title or the claimant's name, and the statements then stand.
- Only its claimant can withdraw a claim. Only an archivist can decide or reopen one, and never their
  own.

### Reminders
- Only its claimant or an archivist sends a claim's reminder, and only while the claim is open. The first
  is at least seven full days after the claim was made, and each later one at least seven after the last,
  whoever sent that and even if the claim was reopened in between.
- A reminder goes to the claim's witnesses who haven't answered it, and a pass is an answer. It brings no
  mail to anyone who has answered that claim or can't, even if that only became so while the mail waited.
- Whoever sends a reminder, its claimant is shown the same thing whichever witnesses have answered. So it
  starts the wait even if they all have, and the claimant's card names everyone who was being asked.

### Songs
- A claim or a known credit names one or more of its session's songs, or says "Songs not known".
- No change to the list of songs moves a claim, statement or credit to another song. A song that any claim
  or known credit names can't be removed, whatever has become of the claim.
- Two claims or credits to one part **overlap** if they share a song, or if either's songs aren't known.
- A confirmation of a claim that names songs ticks one or more of them. Disputes and passes cover the whole
  claim.

### What counts
- A credit rests on exactly the names that the archivist typed or picked. None is swapped, split or dropped.
- A confirmation isn't independent if the witness's own credit on that session relied on the
  claimant's word, however they got it. If they have several credits there, one such is enough, on
  whichever song. Reliance at second hand doesn't count as that, and the archivist is shown the chain.
- A song is **supported** when two different witnesses confirm that song independently. A claim that names
  songs is ready for a decision when one of them is. One whose songs aren't known is ready when two
  different witnesses confirm it independently.
- No claim is accepted unless it's ready, or the archivist records what other evidence she has. She can
  decline any open claim.
- No claim credits anyone with a song unless he claimed it and, when it was accepted, that song was
  supported or there was other evidence. A claim that names songs is accepted for at least one.
- Open claims by different people on the same session are rivals if they overlap. All the claims to a part
  are set side by side.

## Other rules that people will notice

### Names
- A credited name only makes someone a witness once an archivist has matched it to their account. An
  account may have several names, and a name has one account. Names that differ only in capitals, or in the
  spaces, quotes, commas and full stops between their words, are one name. So "J.J. Brown" and "JJ Brown"
  each need a match.
- A credit on the word of an unmatched name rests on the claimant's word if that name has the same letters
  as one of theirs, or two different words in common with one. Theirs are every name that their account has
  had, and each that's matched to it. Capitals, accents and punctuation are ignored, "O'Neil" and "U-Roy"
  are one word each, and an initial is a word. If it was two words that did it, the review says which name.
  Matching the name to another account lifts the discount.
- Names points out an account whose name has the same letters as an unmatched one, or two of its words with
  the same punctuation. If there's just one such account, the match dialog starts with it chosen.
- The match dialog, its list of accounts and the Names table show an account's whole address on its own
  labelled line, and under it up to three lines of the name. An account is found by either, but only a pick
  or its whole address chooses it.
- Under "On the word of", Enter or a move to another field ends a name, and nothing in the text does, even
  a comma, a semicolon or a pasted line break. A suggestion is only taken by a click or the arrow keys.
  Spaces at a name's ends are left off, and one that's given twice in just the same spelling is saved once.
  A name that's still in the field is saved too, and no form waits for suggestions.

### Sessions, songs and parts
- A session's date needs only a year, and can't be in the future. A session that has had a claim can't
  be deleted.
- A song's title has up to 120 characters and may repeat, so it's shown with its number, which is its place
  in the list today. A new session's songs can be typed one on each line, and are changed one at a time
  after that. On a screen, the number stays on a line with the title's first word.
- A part is an instrument from a fixed list, or another that's named in up to 40 characters. That name needs
  a letter, and can't have the same letters as one in the list, which has both "Flute" and "Fife". It's shown
  as it was typed, including in mail. Two such parts are the same if their names are one name, as above.
- A form for a claim or a known credit has to be given songs or "Songs not known", unless the session lists
  none. A name has one known credit for each part.
- A session's sheet lists each song's players, and apart from them the credits whose songs aren't known. A
  player may be in both. Where a known credit and an accepted claim give them one part on one song, only the
  known credit is listed. A printout has only the heading and those lists.

### Claims and answers
- An account's claims are limited, but accounts aren't. So 50 accounts with 1,000 long claims each stop the
  desk from loading, and not just a witness's list.
- The desk says which songs rivals are contesting. If one of two doesn't know their songs, those are all that
  the other names.
- The desk's mark for a claim that overlaps someone else's credit counts an unmatched name as someone else.
  Witnesses and the review are shown only the holders who overlap a claim, of whom its claimant may be one.
  The review only cautions that a witness holds or claims the part if that overlaps too.
- None of a witness's songs starts ticked, unless only one was claimed. When the archivist accepts, the
  supported songs start ticked, or the only one.
- A dispute needs a reason, and doesn't stop a claim from being ready. A pass skips the claim, and the witness
  can tell the archivist who would know.
- Support is worked out from the credits as they are now, even for a closed claim. A confirmation stops
  counting if its witness loses their credit, but not if their account is disabled.

### Decisions
- An archivist who is a witness may confirm a claim and then accept it.
- An accepted claim's credit is for the songs that were granted, and the claimant may claim the others again.
  It rests on everyone who confirmed the claim for any song, and on anyone whom the archivist names with her
  other evidence. Those names are shown with the decision, and can't be given without evidence.
- Accepting a claim doesn't decline its rivals, since two people may have played the same instrument.
- Declining a claim needs a message for the claimant. They may claim again, and the archivist then sees
  the earlier statements too.
- Reopening a claim erases its decision, with its grant, evidence and names, and removes the credit that it
  gave. A known credit only bars reopening a declined claim. A withdrawn claim can't be reopened.

### Mail and reminders
- A witness is mailed an hour after a claim is made or reopened on their session, after they're given a
  credit or matched to a name, or after a reminder goes to them. Correcting a credit to their name counts as
  giving it. One mail covers all of the hour's reasons. It counts every claim that they have to answer, and
  isn't sent if there's none.
- A claimant is mailed each decision, with the songs that were and weren't granted.
- An open claim's card and review show its last reminder, but not who sent it, and when the next can be sent
  until it can. They name the witnesses as they were credited when it was sent. The card says that it went
  to any who hadn't answered, and the review names just those, or says that it reached nobody.
- The button for a reminder can always be pressed. It says why if it's too soon, or if the claim has no
  witnesses, and no wait starts then. An archivist is told if hers reached nobody.

### Data from earlier releases
- Claims and credits that were saved without an instrument's name are one part, "Another instrument". An
  archivist can name such a known credit by correcting it, or correct the rest of it and leave it unnamed.
- Each line of songs that was saved as text is a song, unless it's blank. A longer title stays whole until
  it's retitled. That release's claims and credits have songs not known.
