// One session's sheet.
import calls
import icons { Icon }
import router
import widgets/dialog
import ../../src/account
import ../../src/claims
import ../../src/credits
import ../../src/sessions { Sheet }
import ../../src/statements
import ./claim_form { ClaimButton }
import ./claims_screen { OwnClaimCard }
import ./credit_list { CreditList }
import ./layout { Shell }
import ./question_card { QuestionCard }
import ./session_claims { SessionClaims }
import ./session_form { EditSessionDialog }
import ./session_parts { date_text, Record }
import ./song_editor { SongEditor }
import ./song_sheet { SongSheet }

view SessionScreen(id: Text) at "/sessions/{id}" in Shell {
  live me = await Server.account.me()
  live sheet = await Server.sessions.sheet(id)
  live credited = await Server.credits.on_session(id)
  live own = await Server.claims.mine()
  live questions = await Server.statements.questions()
  live asked_here = @questions.filter(question => question.session.id == id)
  live own_here = @own.filter(filed => filed.session.id == id)

  <title>{@sheet.details.title}</title>
  <header class="sleeve">
    <Record year={@sheet.details.date.year}/>
    <hgroup>
      <p class="eyebrow">{date_text(@sheet.details.date)}</p>
      <h1>{@sheet.details.title}</h1>
      <p>{@sheet.details.artist}</p>
    </hgroup>
    if @me.is_archivist { <SessionButtons sheet={@sheet}/> } else { <ClaimButton sheet={@sheet}/> }
  </header>
  <div class="beside">
    <div class="stack sections">
      <CreditList
        session_id={id}
        tracks={@sheet.songs}
        credits={@credited}
        may_change={@me.is_archivist}
      />
      if @me.is_archivist { <SessionClaims session_id={id}/> }
      if not @asked_here.is_empty() {
        <section class="stack">
          <h2>"Asked of you"</h2>
          for question in @asked_here {
            <QuestionCard question={question} shows_session={false}/>
          }
        </section>
      }
      if not @own_here.is_empty() {
        <section class="stack">
          <h2>"Your claims"</h2>
          for filed in @own_here { <OwnClaimCard filed={filed} shows_session={false}/> }
        </section>
      }
      <SongSheet tracks={@sheet.songs} credits={@credited}/>
    </div>
    <TapeBox sheet={@sheet} may_change={@me.is_archivist}/>
  </div>
}

view SessionButtons(sheet: Sheet) {
  live decision = calls.deciding_on(sheet)
  var is_editing = false

  <div class="row">
    <button on.click={@is_editing = true}><Icon name={icons.pencil}/>"Correct"</button>
    <button
      on.click={
        question = "Delete “{sheet.details.title}” and its credits?"
        if await dialog.confirm(question, accept: "Delete session", is_destructive: true) {
          await Server.sessions.remove(@decision.seen)
          router.replace("/sessions")
        }
      }
    >
      <Icon name={icons.trash_2}/>"Delete"
    </button>
  </div>
  if @is_editing {
    <EditSessionDialog sheet={sheet} on.close={@is_editing = false}/>
  }
}

view TapeBox(sheet: Sheet, may_change: Bool) {
  details = sheet.details

  <aside class="card stack tape-box">
    <h2>"On the tape box"</h2>
    <dl>
      <Fact label="Recorded" text={date_text(details.date)}/>
      <Fact label="Producer" text={details.producer}/>
      <Fact label="Tape" text={details.reference}/>
    </dl>
    if may_change {
      <SongEditor session_id={sheet.id} tracks={sheet.songs}/>
    } else if not sheet.songs.is_empty() {
      <ol>
        for song in sheet.songs { <li>{song.title}</li> }
      </ol>
    }
    if not details.notes.is_blank() { <p class="written muted">{details.notes}</p> }
  </aside>
}

view Fact(label: Str, text: Str) {
  if not text.is_blank() { <div><dt>{label}</dt><dd>{text}</dd></div> }
}
