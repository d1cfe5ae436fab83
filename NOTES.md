# Notes

## Open questions
None.

## Rules that always hold
There are two kinds of people. Anyone can join as a **player**. An **archivist** keeps the desk. A
player is a **witness** on each session that they're credited on.

### Who sees what
- A visitor who isn't signed in sees nothing of the archive.
- Everyone who is signed in sees every session, and who is credited on it.
- An open claim is seen by its claimant, the witnesses on its session and archivists. A witness who has
  answered a claim goes on seeing it, even if it's closed or they lose their credit. No other witness
  sees a closed claim.
- Only archivists and the witness who wrote a statement can read it. Nobody else can tell what it
  says, which way it went, or that it exists.
- So a claimant sees who is being asked, and then the decision, but never how their claim is going.
  Only archivists see the mark "ready".
- Only archivists see whose word a credit rests on, whether a confirmation counts, what other
  evidence a claim was accepted on, and anyone's email address.

### Who does what
- Only an archivist changes sessions and known credits, or says which account a name belongs to.
- Nobody who has made a claim becomes an archivist, whatever became of the claim. Anyone who was already
  both keeps the role.
- Nobody makes a claim or a statement in someone else's name.
- Nobody can confirm their own claim, or dispute it or pass on it.
- Only a player who is credited on the session can answer a claim, and only while it's open.
- A witness has one statement on a claim. Only they can change it, and nobody can remove it.
- A claim's session, claimant, part and story never change. An archivist can still correct the
  session's details or the claimant's name, and the statements then stand.
- Only its claimant can withdraw a claim. Only an archivist can decide or reopen one, and never their
  own.

### What counts
- A confirmation isn't independent if the witness's own credit on that session relied on the
  claimant's word, however they got it. If they have several credits there, one such is enough.
- Second-hand reliance doesn't spoil a confirmation, even if every credit in the room leads back to the
  claimant. The archivist is shown the chain.
- A claim is ready for a decision when two different witnesses confirm it independently.
- No claim is accepted unless it's ready, or the archivist records what other evidence she has. She can
  decline any open claim.
- Open claims by different people to the same part on the same session are rivals, and are set
  side by side.

## Other rules that people will notice
- Nobody needs an invitation to join. Only each account's claims are limited, and claims are declined one
  at a time, so someone with dozens of accounts can make a witness's list too large to load.
- Joining under a credited name gives nothing. An archivist has to match the name to the account. An
  account may have several names, and a name has one account.
- Names that differ only in capitals, or in the spaces, quotes, commas and full stops between their
  words, are one name. "J.J. Brown" and "JJ Brown" have different words, so each needs its own match.
- A player goes by every name that their account has had, and each that's matched to it, whatever its
  accents, spaces or punctuation. If a credit rests on the word of an unmatched name that the claimant
  goes by, it's taken to rest on the claimant's word.
- So is a credit on the word of an unmatched name that shares two different words with one name that the
  claimant goes by, ignoring capitals, accents and punctuation. "O'Neil" and "U-Roy" are one word each,
  and an initial is a word. That only ever discounts a confirmation, and the review says which name did
  it. Matching the name to another account lifts it.
- The credit from an accepted claim rests on the word of everyone who confirmed that claim, and of
  anyone whom the archivist names with her other evidence. Those names are treated as a known credit's
  are, and are shown with the decision. She may name nobody, but can't give names without evidence.
- Support is worked out from the credits as they are now, even for a closed claim. A confirmation stops
  counting if its witness loses their credit, but not if their account is disabled.
- A witness whose account is disabled, or only invited, is still listed as asked and as not having
  answered.
- To pass on a claim is to skip it, and not to forward it. The witness can name someone who would know,
  in their words for the archivist.
- A dispute needs a reason, and doesn't stop a claim from being ready.
- A part is an instrument from a fixed list, or another that's named in up to 40 characters. The name is
  shown as it was typed wherever the part is, including mail. Two such parts are the same when their
  names are one name by the rule for people's names, and every rule about parts follows that.
- An instrument's name needs a letter, and can't have the same letters as one in the list. "Flute" and
  "Fife" each count as in the list.
- Claims and credits that were saved without a name are one part, "Another instrument". An archivist can
  name such a known credit by correcting it, or correct the rest of it and leave it unnamed.
- A player can have one open claim to each part on a session, and none to a part that they're already
  credited with.
- A player can make 50 claims on one session, and have 1,000 in all that are open or withdrawn.
- Accepting a claim doesn't decline its rivals, since two people may have played the same instrument.
- Declining a claim needs a message for the claimant. They may claim again, and the archivist then sees
  the earlier statements too.
- Reopening a claim erases its decision, with its evidence and names, and removes the credit that it
  gave. A withdrawn claim can't be reopened, and nor can a declined one to a part that its claimant now
  has or has claimed again.
- An archivist can't make a claim. One who is credited on a session can answer claims from its sheet, and
  may confirm a claim and then accept it.
- Only an archivist can correct the name on an account.
- A session's date needs only a year, and can't be in the future. A session that has had a claim can't
  be deleted.
- A witness is mailed an hour after a claim is made or reopened on their session, or after they're given
  a credit or matched to a name, if they then have claims to answer. Correcting a credit to their name
  counts as giving it. A claimant is mailed each decision.
