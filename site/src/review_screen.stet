// The archivist weighs the claims to one part, which are set side by side.
import avatar { Avatar }
import calls { Seen }
import locale
import ../../share/parts { Instrument, InstrumentName, Part }
import ../../src/decisions { Grounds }
import ../../src/people
import ../../src/review { Case }
import ./decision_panel { DecisionPanel }
import ./layout { Shell }
import ./reminder_panel { ReminderPanel }
import ./session_parts { byline, Record, Words }
import ./song_parts { holders_text, Songs }
import ./tally_parts { Meter, StageBadge }
import ./testimony { SongSupport, TestimonyList }

view ReviewScreen(
  session_id: Text,
  instrument: Instrument,
  name: InstrumentName = "",
) at "/desk/{session_id}/{instrument}" in Shell {
  live review = await Server.review.of_part(session_id, Part { instrument, name })
  live label = Part { instrument, name }.label()
  live decision = calls.deciding_on(@review.grounds)

  // An accepted claim stays beside the open ones, since it's what they're up against.
  live current = @review.cases.filter(case => case.status is :open | :accepted)
  live closed = @review.cases.filter(case => case.status is :withdrawn | :declined)

  <title>"{@label} on {@review.session.title}"</title>
  <header class="sleeve">
    <Record year={@review.session.date.year}/>
    <hgroup>
      <p class="eyebrow">{byline(@review.session)}</p>
      <h1>"{@label} on " <a href="/sessions/{session_id}">{@review.session.title}</a></h1>
    </hgroup>
  </header>
  if @review.cases.is_empty() { <p class="empty">"Nobody has claimed this part."</p> }
  <div class="cases current">
    for case in @current {
      <CaseCard case={case} seen={@decision.seen} others={@closed}/>
    }
  </div>
  if not @closed.is_empty() {
    <h2>"Withdrawn and declined"</h2>
    <div class="cases closed">
      for case in @closed {
        <CaseCard case={case} seen={@decision.seen} others={[]}/>
      }
    </div>
  }
}

// `others` are the closed claims to the same part.
view CaseCard(case: Case, seen: Seen<Grounds>, others: List<Case>) {
  live email = Server.people.email_of(case.claimant_id)

  <article class="card stack case" aria-label="{case.claimant}'s claim">
    <header class="row">
      <Avatar name={case.claimant}/>
      <hgroup>
        <h2>{case.claimant}</h2>
        <small class="muted">
          "{@email else "…"} · claimed {locale.moment_date(case.made_at)}"
        </small>
      </hgroup>
    </header>
    <div class="row">
      <StageBadge status={case.status} tally={case.tally}/>
      <Meter tally={case.tally} song_count={case.songs.size}/>
    </div>
    <Songs tracks={case.songs} granted={case.granted}/>
    <p class="muted holders">
      if not case.holders.is_empty() {
        "Credited to {holders_text(case.holders)}."
      } else if case.songs.is_empty() {
        "Nobody is credited with this part."
      } else {
        "Nobody is credited with this part on these songs."
      }
    </p>
    <Words text={case.story}/>
    if case.status is :open and others.any(other => other.claimant_id == case.claimant_id) {
      <p class="alert warning">"They've claimed this part before. What was said then is below."</p>
    }
    <SongSupport case={case}/>
    <TestimonyList case={case}/>
    if case.status is :open {
      <ReminderPanel
        claim_id={case.id}
        reminders={case.reminders}
        reader={:archivist}
        aria-label="Send a reminder about {case.claimant}'s claim"
      />
    }
    <DecisionPanel case={case} seen={seen}/>
  </article>
}
