// A claim as it's put to a witness, who confirms it, disputes it or passes.
import editing { Draft }
import icons { Icon }
import locale
import widgets/toasts
import ../../share/tracks { labels, Track, with_songs }
import ../../src/records { Verdict }
import ../../src/statements { Answer, Question }
import ./session_parts { SessionLine, StatusBadge, Words }
import ./song_parts { holders_text, SongBoxes, Songs }

pub view QuestionCard(question: Question, shows_session: Bool) {
  var is_changing = false

  <article class="card stack question">
    if shows_session { <SessionLine session={question.session}/> }
    <hgroup>
      <h3>"{question.claimant} claims {question.part.in_sentence()}"</h3>
      <p class="claimed"><Songs tracks={question.songs} granted={question.granted}/></p>
      <p class="muted context">{context(question)}</p>
    </hgroup>
    <Words text={question.story}/>
    if question.may_answer and (question.answer is none or @is_changing) {
      <AnswerForm question={question} on.close={@is_changing = false}/>
    } else if question.answer is some(answer) {
      <OwnAnswer answer={answer} claimed={question.songs}>
        if question.may_answer {
          <button class="small end" on.click={@is_changing = true}>"Change my answer"</button>
        } else if question.status is not :open {
          <span class="end"><StatusBadge status={question.status}/></span>
        }
      </OwnAnswer>
    }
  </article>
}

fn context(question: Question) -> Text {
  if question.own_parts.is_empty() { return "You're no longer credited on this session." }
  parts = question.own_parts.map(it => with_songs(it.part.in_sentence(), it.songs))
  own = "You're credited here on {locale.list(parts)}."
  if question.status is not :open or question.holders.is_empty() { return own }
  "{own} Already credited with this part: {holders_text(question.holders)}."
}

view OwnAnswer(answer: Answer, claimed: List<Track>, children: view()) {
  <div class="stack own-answer">
    <div class="row">
      match answer.verdict {
        :confirm => <span class="status success">"You confirmed this"</span>
        :dispute => <span class="status danger">"You disputed this"</span>
        :pass => <span class="status">"You passed on this"</span>
      }
      children()
    </div>
    if not answer.songs.is_empty() {
      <p class="ticked">"For {labels(claimed.filter(track => answer.songs.has(track.id)))}"</p>
    }
    if not answer.words.is_blank() { <p class="written">{answer.words}</p> }
  </div>
}

view AnswerForm(question: Question, on.close) {
  var draft = Draft.of(question.answer)

  // A statement isn't left on the device, which may be a shared one.
  <form
    data-never-store=""
    edits={edit @draft}
    key={question.claim_id}
    on.submit={
      await Server.statements.answer(question.claim_id, form)
      toasts.show("Thank you. Your answer is with the archivist.", kind: :success)
      on.close()
    }
  >
    <fieldset class="verdicts" aria-label="Your answer">
      <Choice
        verdict={:confirm}
        chosen={edit @draft.verdict}
        label="Confirm"
        hint="I saw them play it"
        on.change={if question.songs is [only] { @draft.songs.set([copy only.id]) }}
      />
      <Choice
        verdict={:dispute}
        chosen={edit @draft.verdict}
        label="Dispute"
        hint="That's not how it was"
      />
      <Choice verdict={:pass} chosen={edit @draft.verdict} label="Pass" hint="I can't say"/>
    </fieldset>
    if @draft.verdict.value() is some(verdict) {
      if verdict is :confirm and not question.songs.is_empty() {
        <fieldset class="field song-boxes" form-part={edit @draft.songs}>
          <legend>"Which songs can you speak for?"</legend>
          <SongBoxes
            tracks={question.songs}
            chosen={@draft.songs.value() else []}
            on.change={@draft.songs.set(value)}
          />
        </fieldset>
      }
      <label>{prompt(verdict)} <textarea value={edit @draft.words}></textarea></label>
      <footer>
        <small class="muted lock">
          <Icon name={icons.lock}/>"Only you and the archivist can read this."
        </small>
        <button
          type="button"
          on.click={
            form.reset()
            on.close()
          }
        >
          "Cancel"
        </button>
        <button class="primary">"Send my answer"</button>
      </footer>
    }
  </form>
}

view Choice(verdict: Verdict, edit chosen: Draft<Verdict>, label: Str, hint: Str, ...input) {
  <label class="choice choice-{verdict.name}">
    <input type="radio" aria-label={label} value={verdict.name} checked={edit @chosen} .../>
    <span><strong>{label}</strong><small>{hint}</small></span>
  </label>
}

table prompt(verdict: Verdict) -> Str {
  :confirm => "What do you remember? (optional)"
  :dispute => "What do you remember differently?"
  :pass    => "Is there someone who would know? (optional)"
}
