// A player's first screen, with the claims that they're asked about.
import icons { Icon }
import router
import widgets/tabs
import ../../share/tracks { with_songs }
import ../../src/account
import ../../src/credits { OwnCredit }
import ../../src/statements { Question }
import ./layout { Shell }
import ./question_card { QuestionCard }
import ./session_parts { Record }

type Pile = waiting | answered

view HomeScreen(edit pile: Pile = :waiting) at "/" in Shell {
  live me = await Server.account.me()
  live credits = await Server.credits.mine()
  live questions = await Server.statements.questions()
  live waiting = @questions.filter(question => question.answer is none)
  live answered = @questions.filter(question => question.answer is not none).reversed()
  live shown = if @pile is :waiting { copy @waiting } else { copy @answered }

  task send_archivist_to_desk {
    run while @me.is_archivist

    router.replace("/desk")
  }

  if @me.is_archivist { return }
  <title>"Asked of you"</title>
  <header>
    <hgroup>
      <h1>"Who else was in the room?"</h1>
      <p>"When someone claims a part on one of your sessions, we ask you here."</p>
    </hgroup>
  </header>
  <div class="beside">
    <div class="stack">
      <tabs.Tabs
        id="piles"
        aria-label="Claims"
        items={Pile.all}
        selected={@pile}
        on.select={@pile = value}
      >
        view label(tab) {
          if tab is :waiting {
            "To answer ({@waiting.size})"
          } else {
            "Answered ({@answered.size})"
          }
        }
      </tabs.Tabs>
      <tabs.Panel id="piles" class="stack cards">
        if @shown.is_empty() {
          <p class="empty">
            if @pile is :waiting {
              "Nobody is waiting on you."
            } else {
              "You haven't answered a claim yet."
            }
          </p>
        }
        <Questions key={@pile} questions={@shown}/>
      </tabs.Panel>
    </div>
    <aside class="stack cards">
      <div class="card stack tape-box">
        <h2>"Is your name missing?"</h2>
        <p>"Find the session and say what you played. We'll ask the others who were there."</p>
        <a class="button" href="/sessions"><Icon name={icons.search}/>"Find a session"</a>
      </div>
      <OwnCredits credits={@credits}/>
    </aside>
  </div>
}

// A house drummer may have been on thousands of sessions, so both lists come a few at a time.
const batch_size = 10

view Questions(questions: List<Question>) {
  var limit = batch_size

  for question in questions[..min(@limit, questions.size)] {
    <QuestionCard question={question} shows_session={true}/>
  }
  <ShowMore limit={edit @limit} total={questions.size} label="Show more claims"/>
}

view ShowMore(edit limit: Int, total: Int, label: Str) {
  if total > @limit { <button on.click={@limit += batch_size}>{label}</button> }
}

view OwnCredits(credits: List<OwnCredit>) {
  var limit = batch_size

  <div class="card stack own-credits">
    <h2>"Your credits"</h2>
    if credits.is_empty() {
      <p class="muted">
        "None yet. If your name is already on a session, the archivist has to match it to your account before we can ask you about it."
      </p>
    }
    for credit in credits[..min(@limit, credits.size)] key credit.session.id {
      <div class="with-record">
        <Record year={credit.session.date.year}/>
        <div>
          <a class="session-title" href="/sessions/{credit.session.id}">{credit.session.title}</a>
          <small class="muted">
            parts = credit.parts.map(it => with_songs(it.part.label(), it.songs))
            "{parts.join(", ")} · {credit.session.date.year}"
          </small>
        </div>
      </div>
    }
    <ShowMore limit={edit @limit} total={credits.size} label="Show more credits"/>
  </div>
}
