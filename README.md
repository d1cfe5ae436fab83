# I Played on That Session

This web app is a Jamaican recording studio's desk for missing musician credits. The studio's archivist enters old sessions and the credits that are already known. A musician finds their session and claims a part, by saying what they played and on which songs. The other players who are credited there are the claim's witnesses. They're asked to confirm it, dispute it or pass, and those who haven't answered can be reminded once a week.

A confirmation is independent unless the witness's own credit on that session rests on the claimant's word. The desk marks a claim as ready once two witnesses confirm the same song independently, and it sets rival claims side by side. The archivist then decides. Each session's sheet lists its players song by song, and prints as a sleeve. [NOTES.md](NOTES.md) has the rules in full.

## Trying it
The app is a page and its server, written in Stet. It needs Node 22.15 or later, and one script in test/ needs Python 3.9. This command starts it on an empty archive, which it saves in tmp/example:

    DATA=tmp/example ADMIN_EMAIL=archivist@example.com ADMIN_PASSWORD=a-password stet run

Once it says that it's listening, open http://127.0.0.1:8080. You'll play four people in turn. To change from one to the next, choose **Sign out** from the menu under your name.

1. Sign in as `archivist@example.com`, with the password `a-password`.
2. Under **Sessions**, click **Enter a session**. Give it the title `Last Bus`, the year `1968` and the song `Hold Your Corner`, and click **Save session**.
3. Click **Add a known credit**. Enter `Winston Blakely` on drums, tick **Songs not known**, and click **Save credit**. Do the same for `Gladys Reid` on piano.
4. Sign out, and click **Create an account**. Enter `winston@example.com`, `Winston Blakely` and `a-password`, and click **Join**. The server prints its mail instead of sending it, so copy the code from your terminal, and click **Join** again. Do the same for `Gladys Reid` at `gladys@example.com`, and then for `Delroy Grant` at `delroy@example.com`.
5. As Delroy, open **Last Bus** under **Sessions**, and click **I played on this session**. Choose the bass, tick the song, and click **Send my claim**.
6. Sign in as the archivist. Under **Names**, click **Match** and then **Match them** for each of the two names. A player is only asked about claims once their name is matched to their account.
7. Sign in as Winston, who is shown Delroy's claim. Click **Confirm**, and then **Send my answer**. Do the same as Gladys.
8. Sign in as the archivist. The claim is now in the desk's **Ready** tray. Click **Delroy Grant**, **Accept** and then **Add the credit**.
9. Click **Last Bus**. Its sheet now credits Delroy with the bass on "Hold Your Corner".

To start again, stop the server and delete tmp/example. For a real archive, choose your own address and password, and see [Putting it online](#putting-it-online).

If a credit rests on what somebody said, name them under "On the word of", with Enter after each name. Under **People**, an archivist can invite players, make other archivists, and demote or disable them.

## What's proved
`stet prove` shows that the server keeps the rules in this section, in every call that doesn't panic. It trusts Stet's store. It also trusts Stet's server to say who is calling, and to keep players out of the archivist's calls. Nothing is proved about the page. Where a proof stops short, the text below says so.

### What no change can break
These hold for every change to the saved data, including any that a programmer adds later. Each is also checked at run time.

Claims:
- A player makes a claim in their own name. It's never reworded or removed, and it keeps its session and its songs.
- A claim isn't made or reopened if it overlaps its claimant's own open claim, or what an accepted one granted them. They may still name songs where an accepted claim's aren't known.
- A player can't make over 50 claims on a session, or another while 1,000 of theirs are open or withdrawn.
- Only its claimant withdraws a claim.

Statements, which are the witnesses' answers:
- Only a player who is credited on the session answers a claim, and only while it's open. Nobody answers their own.
- Only its witness writes or changes a statement, and it's never removed.

Decisions:
- Only an archivist decides or reopens a claim, and never their own.
- Unless she records other evidence, a claim is only accepted while it's ready, and only for songs that are supported.
- Only songs that were claimed are granted. A claim that names songs is granted at least one, and has a message if any is left out.

Reminders:
- Only its claimant or an archivist sends a claim's reminder, and only while the claim is open.
- The first comes at least seven days after the claim, and each later one at least seven after the last, by the server's clock. None is backdated or removed.

The archive:
- Only an archivist changes sessions, their songs, known credits, or which account a name belongs to.
- Only an archivist sets someone else's name, or changes a name once it's set. An account's earlier names are kept.
- Every song that a claim or a known credit names is on its session's list, and stays there.
- A claim or a known credit can only be given "Another instrument" with a name for it. Which names are refused is only tested.

### What counts as support
This is proved from the saved rows to the server's reply, in the terms that src/brief.stet defines.
- A confirmation is independent exactly when its witness is credited on the session, isn't the claimant, and has no credit there that rests on the claimant's word.
- A known credit rests on each name that's saved with it. A credit from an accepted claim rests on those who confirmed it, and on each name that's saved with its other evidence. Which spellings are taken for one name is only tested, and that includes whether a name is the claimant's.
- A claimed song is supported exactly when two different witnesses confirm it independently. A claim is ready exactly when one of its songs is supported or, if its songs aren't known, when two witnesses confirm it independently.
- So a claim is never ready if all but one of the other players are credited directly on the claimant's word.

### What people are shown
- The desk lists every claim, with the right ready mark and supported songs.
- It marks a claim as having a rival exactly when it has one, and as overlapping someone else's credit exactly when it's open and does. Which songs it says are contested, and which holders are shown, are only tested.
- The review of a part has every claim to it, with the same ready mark and supported songs. It has every statement's verdict, songs and words as they were saved, and says whether its witness is independent.
- The claims that are put to a player are exactly those that they may answer or have answered.
- A session's list of credits only has an accepted claim under songs that it was granted. That none of those is missing is only tested.

The names, titles and counts beside a claim or a statement are only tested, and so is the claim's wording on a witness's card.

### What's saved and sent
- A witness's verdict and words are saved as they were sent. So are the songs that they confirm, which are some of those claimed, and at least one if any were.
- A claim's songs are saved as they were sent, and so are the songs and names that it's accepted on.
- A claim isn't made, and a declined one isn't reopened, if it overlaps one of its claimant's known credits. They may still name songs where the credit's aren't known.
- Adding, retitling, moving or removing a song changes no claim, statement or credit. The session's other songs keep their ids and titles. That a new song's id is unused rests on Stet's store.
- No invitation or promotion makes an archivist of anyone who has made a claim. A claim that's already on its way when its maker is promoted is refused too, but that's checked on every change, and isn't proved.
- A reminder's mail is only queued for a player who may answer that claim and hasn't, and it's only sent if that's still so. The queue between those two steps is only tested.

It's only tested that a valid call isn't refused, and that anything else is saved as it was sent, including the names that a known credit rests on.

### What's private
**Nothing that a player is sent depends on anyone else's statement, unless an archivist acts on it.** A player can't tell what it says, which songs it confirms or whether it exists. An archivist's decision and the songs that she grants do rest on the statements, and her message may quote one.

That proof is in src/secrecy.stet, and a new call for players has to be added there. It covers every reply and refusal of a player's seven queries, and of claiming, withdrawing, answering and sending a reminder. It covers what those show after an archivist has sent a reminder, but not her choice of when to send it.

src/main.stet also limits which code can read a secret, including code that's added later.
- Only three functions can look inside a saved statement. One opens it for its witness, and one for an archivist. The third is the rule for acceptances above, which passes nothing on. New code could still count statements, or copy what an archivist is shown.
- Only an archivist's code or that rule can ask whose word she said a credit rests on, and only her code can ask whom a reminder went to. A new function in src/records.stet could still read either directly.

Only the tests would notice new code of those kinds. None of these proofs covers mail, joining, signing in or how long a reply takes.

## What's only tested
`stet test` runs the tests, and `stet test --scripts` also tries the built server. They cover what's called "only tested" above, and the following.
- **The rest of what's private.** A scene is played with a secret and without it, and outsiders then try the server's calls, including any new one. `stet test` names the few that it finds no arguments for. The secrets are a statement on an open or a closed claim, which songs it confirms, who had answered before a reminder, a claim itself, whose word a known credit or an acceptance rests on, other evidence and an email address.
- **The desk's figures, the parts under each song, which calls are accepted and who is mailed.** These are compared with a plain model, over random histories of answers, decisions, credits, matches, reordered songs and reminders.
- **The rest of a reminder.** Everyone who should be mailed is mailed once, the review names them, and an archivist is told if hers reached nobody.
- **The names under "On the word of".** A credit rests on exactly those that were typed or picked, and is saved at the first click. Each of the three forms is given random moves and random punctuation, and is tried in Chromium with slow suggestions.
- **An account's address.** No name hides it. Chromium measures it beside ten kinds of padded name, on a desk and a phone.
- **A large archive.** The built server is given 3,000 sessions, one with 1,000 songs, and is tried before and after strangers flood it with claims.
- **Everything else.** That's every screen, what its forms make of what's typed, the trays and badges, the cautions on a review, search, mail, the printout, opening an earlier release's data and the example above. The tests include stale screens, races, lost replies and restarts.

## What may surprise an archivist
The app can't know some things.
- It can't know that two accounts are one person. Your matching is the only guard. The review cautions you when a witness, or someone whose word their credit rests on, shares a name with the claimant.
- It can't know that a credit rests on someone's word, unless you say so or they confirmed its claim here. A claim that was accepted before you could give names has none, until you reopen it and accept it again.
- It can't know that an unmatched name is the claimant's, unless that has the same letters as one of their names, or two different words in common with one. For Delroy Grant, that covers "Delroy “Bassie” Grant" and "Grant, Delroy". "D. Grant", or "Bassie" alone, still needs a match.
- It can't know that two names are for one instrument. "vibes" and "vibraphone" aren't rivals, and nor are "Steel pan" and "Steelpan".

Your own work has these limits.
- Correcting the spelling of a matched name drops its witness, with no warning. If you change "Cedrick Palmer" to "Cedric Palmer", his confirmations on that session stop counting until you match the new spelling.
- An acceptance can't be reopened while a later claim of the same player's overlaps any song that it claimed. The refusal may only say that they're already credited. You have to decline the later claim first, after reopening it if it was accepted, and that mails them.
- A claimant isn't mailed when you reopen their claim, so their last mail may still say that it was accepted.
- Once the songs that you're granting are all supported, the form has no field for other evidence or for whose word it rests on. If a second confirmation arrives while you're typing those, they aren't saved.
- For the same reason, unticking the only unsupported song erases the other evidence that you've typed, even if you then tick another.
- Nobody who has made a claim can be made an archivist, since they could then read its statements. Anyone who was both before that rule keeps the role and can read those, but can't decide their own claim. Once demoted, they can't have the role back.
- Search needs the punctuation that was entered. `Palmer, Cedric` doesn't find Cedric Palmer, `ONeil` doesn't find O'Neil, and quotes around a title find nothing.

Mail has these.
- A claimant can get round the seven days between reminders. Making another claim and withdrawing it brings the silent witnesses the same mail, about once an hour.
- A witness who is only invited, or is disabled, gets no mail about claims. The review still lists them as not having answered, and says that a reminder was sent to them.
- If you're a witness yourself, the link in your mail opens the desk, which doesn't show your claims to answer. They're on each session's sheet.

Whoever runs the server should know these too.
- Anyone can join, and only each account's claims are limited. A stranger with 50 accounts of 1,000 long claims each can stop the whole desk from loading, as well as a witness's list. Claims can only be declined one at a time.
- While a witness's mail waits its ordinary hour, the log may say that whatever handles "reminders" is down or falling behind. That could hide a real outage.
- The data folder holds statements unencrypted, so anyone who can read it can read them.

## Finding your way
The server is in src/, the page is in site/src/, and both use share/.
- src/records.stet has the saved rows. src/state.stet has their tables and the list of rules that every change has to keep, which src/rules.stet spells out. src/lookups.stet finds rows, and src/access.stet says who may see what.
- src/support.stet has the rule of independence and counts a claim's support, and src/evidence.stet gathers the facts for it.
- src/naming.stet has every way to compare names, and src/instruments.stet says when two parts are the same.
- src/overlap.stet says when claims and credits overlap, and which of a player's own bar a claim. src/rivals.stet finds other people's.
- src/reminders.stet takes the weekly reminder that somebody sends. src/notices.stet gathers and sends all the mail about claims.
- src/brief.stet and src/secrecy.stet are only for proofs.
- Most tests are beside the file that they test. src/independence.tests, src/song_by_song.tests and src/on_the_word_of.tests each follow one subject, and src/studio.tests has the steps that scenes share.
- src/plain_model.tests has the model of the whole server, and src/earlier_release.tests opens data that earlier releases saved. src/busy_week.tests is an invented archive to take screenshots of with `stet eval src/main.stet`.

The page uses Stet's look, data_table, sortable, tabs, dialog, menus, toasts, combobox, icons and avatar. It leaves out some parts that might seem to fit.
- A session's credits and claims are short lists, set like a sleeve, so they don't need data_table's sorting and paging.
- Songs are ticked in plain boxes and not a MultiSelect, so that a witness sees them all at once.
- "On the word of" puts combobox's list under a field of its own, since a MultiSelect splits a name at a comma and gives Enter to the first suggestion.
- The match dialog has a Combobox and not a SearchableSelect, whose one line of text can't keep an address apart from a name.
- There are no tooltips, so that every caution can be read on a phone.

## Putting it online
Stet's pages are experimental, and have been tried mostly in Chromium.

For a hosting service, run `stet release --verify --target x86_64-linux-gnu` and then `stet deploy docker`, which adds a Dockerfile and out/backup. Ship everything in out/, and give it these settings. `stet help deploy` lists the other targets.
- HOST=0.0.0.0 serves other machines, and PORT is 8080 by default. HOSTS lists the names that people call it by, separated by commas, such as notes.example.com or a router's nas.lan or nas.fritz.box. The server refuses any other, apart from an address or a local name such as localhost.
- STET_BEHIND_PROXY=https says that a proxy in front of it handles TLS. With no proxy, as on a local network, set it to `none`. Passwords and cookies then travel unencrypted.
- DATA is the folder that it saves in, which has to be on a disk that lasts. After the first start, set DATA_THERE=1, so that it won't start empty if that disk is missing. Back it up with `out/backup --from FOLDER --to NEW_FOLDER`, and never with cp.
- ADMIN_EMAIL and ADMIN_PASSWORD add an archivist, and a new archive has none without them. Use an address that's yours, since its mail can reset the password. If no archivist can sign in, a new address adds another.
- SMTP is the mail relay's HOST:PORT, and SMTP_LOGIN is user:password@HOST if it needs a login. MAIL_FROM is the sender's address, and SITE_URL is where a mail's links lead.
