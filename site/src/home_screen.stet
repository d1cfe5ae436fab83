// A player's first screen, with the claims that they're asked about.
import icons { Icon }
import router
import widgets/tabs
import ../../src/account
import ../../src/statements
import ./layout { Shell }
import ./question_card { QuestionCard }

type Pile = waiting | answered

view HomeScreen(edit pile: Pile = :waiting) at "/" in Shell {
  live me = await Server.account.me()
  live questions = await Server.statements.questions()
  live waiting = @questions.filter(question => question.answer is none)
  live answered = @questions.filter(question => question.answer is not none).reversed()
  live shown = if @pile is :waiting { copy @waiting } else { copy @answered }

  task send_archivist_to_desk {
    run while @me.is_archivist

    router.replace("/desk")
  }

  if @me.is_archivist { return }
  <title>"Asked of you"</title>
  <header>
    <hgroup>
      <h1>"Who else was in the room?"</h1>
      <p>"When someone claims a part on one of your sessions, we ask you here."</p>
    </hgroup>
  </header>
  <div class="beside">
    <div class="stack">
      <tabs.Tabs
        id="piles"
        aria-label="Claims"
        items={Pile.all}
        selected={@pile}
        on.select={@pile = value}
      >
        view label(tab) {
          if tab is :waiting {
            "To answer ({@waiting.size})"
          } else {
            "Answered ({@answered.size})"
          }
        }
      </tabs.Tabs>
      <tabs.Panel id="piles" class="stack cards">
        if @shown.is_empty() {
          <p class="empty">
            if @pile is :waiting {
              "Nobody is waiting on you."
            } else {
              "You haven't answered a claim yet."
            }
          </p>
        }
        for question in @shown { <QuestionCard question={question} shows_session={true}/> }
      </tabs.Panel>
    </div>
    <aside class="stack">
      <div class="card stack tape-box">
        <h2>"Is your name missing?"</h2>
        <p>"Find the session and say what you played. We'll ask the others who were there."</p>
        <a class="button" href="/sessions"><Icon name={icons.search}/>"Find a session"</a>
      </div>
    </aside>
  </div>
}
