// A player's own claims.
import locale
import widgets/dialog
import ../../share/tracks { labels }
import ../../src/claims { OwnClaim }
import ./layout { Shell }
import ./reminder_panel { ReminderPanel }
import ./session_parts { SessionLine, StatusBadge, Words }
import ./song_parts { Songs }

view ClaimsScreen() at "/claims" in Shell {
  live own = await Server.claims.mine()

  <title>"My claims"</title>
  <header>
    <hgroup><h1>"My claims"</h1><p>"The sessions that you've asked to be credited on."</p></hgroup>
    <a class="button primary" href="/sessions">"Find a session"</a>
  </header>
  <div class="stack cards">
    if @own.is_empty() {
      <p class="empty">
        "Is your name missing from a record? Find the session, and say what you played."
      </p>
    }
    for filed in @own { <OwnClaimCard filed={filed} shows_session={true}/> }
  </div>
}

pub view OwnClaimCard(filed: OwnClaim, shows_session: Bool) {
  <article class="card stack own-claim">
    if shows_session { <SessionLine session={filed.session}/> }
    <header class="row">
      <h3>{filed.part.label()}</h3>
      <StatusBadge status={filed.status}/>
      <small class="muted end">"Claimed {locale.moment_date(filed.made_at)}"</small>
    </header>
    <Songs tracks={filed.songs} granted={filed.granted}/>
    <Words text={filed.story}/>
    if not filed.message.is_blank() {
      <p class="written own-answer"><strong>"From the archivist: "</strong>{filed.message}</p>
    }
    if filed.status is :open {
      <p class="muted asked">{asked_text(filed.asked)}</p>
      <ReminderPanel
        claim_id={filed.id}
        reminders={filed.reminders}
        reader={:claimant}
        aria-label="Send a reminder about {subject(filed)}"
      />
      <WithdrawButton filed={filed}/>
    }
  </article>
}

fn asked_text(asked: [Text]) -> Text {
  if asked.is_empty() {
    return "Nobody else credited here has an account yet. The archivist can still weigh other evidence."
  }

  "We're asking {locale.list(asked)}. Their answers go only to the archivist."
}

// Tells one card's buttons from another's, for a screen reader.
fn subject(filed: OwnClaim) -> Text {
  "{filed.part.label()} on {if filed.songs.is_empty() { copy filed.session.title } else { labels(filed.songs) }}"
}

view WithdrawButton(filed: OwnClaim) {
  <div>
    <button
      class="small"
      aria-label="Withdraw {subject(filed)}"
      on.click={
        detail = "If you claim this part again later, the other players will be asked afresh."
        if await dialog.confirm("Withdraw this claim?", detail, accept: "Withdraw claim") {
          await Server.claims.withdraw(filed.id)
        }
      }
    >
      "Withdraw"
    </button>
  </div>
}
