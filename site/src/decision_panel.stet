// The foot of a claim under review: the buttons that decide it, or the decision that was made.
import calls { Seen }
import locale
import widgets/dialog
import ../../src/decisions { Grounds }
import ../../src/review { Case, Ruling }
import ./on_the_word_of { OnTheWordOfField }
import ./song_parts { SongBoxes }

type Intent = accept | decline

pub view DecisionPanel(case: Case, seen: Seen<Grounds>) {
  if case.status is :withdrawn { return }
  <div class="stack decision">
    if case.ruling is some(ruling) { <RulingNote ruling={ruling}/> }
    if not case.may_decide {
      <p class="muted">"This is your own claim, so it's for another archivist to decide."</p>
    } else if case.status is :open {
      <Undecided case={case} seen={seen}/>
    } else {
      <ReopenButton case={case} seen={seen}/>
    }
  </div>
}

view Undecided(case: Case, seen: Seen<Grounds>) {
  var intent: Intent? = none

  match @intent {
    some(:accept) => <AcceptForm case={case} seen={seen} on.cancel={@intent = none}/>
    some(:decline) => <DeclineForm case={case} seen={seen} on.cancel={@intent = none}/>
    none => <div class="row">
      <button
        class.primary={case.tally.is_ready}
        aria-label="Accept {case.claimant}'s claim"
        on.click={@intent = :accept}
      >
        if case.tally.is_ready { "Accept" } else { "Accept on other evidence" }
      </button>
      <button aria-label="Decline {case.claimant}'s claim" on.click={@intent = :decline}>
        "Decline"
      </button>
    </div>
  }
}

view AcceptForm(case: Case, seen: Seen<Grounds>, on.cancel) {
  var vouchers: List<Text> = []
  var chosen: List<Text> = if case.songs is [only] {
    [copy only.id]
  } else {
    copy case.tally.supported
  }

  live is_supported = case.tally.is_ready and @chosen.all(song => case.tally.supported.has(song))
  live is_partial = @chosen.size < case.songs.size

  <form on.submit={await Server.decisions.accept(case.id, seen, form)}>
    if not case.songs.is_empty() {
      <fieldset class="field song-boxes" name="songs">
        <legend>"Which songs do you grant?"</legend>
        <SongBoxes tracks={case.songs} chosen={@chosen} name="songs" on.change={@chosen = value}/>
      </fieldset>
    }
    if not @is_supported {
      <NoteField
        label="What other evidence do you have?"
        hint="{if case.songs.is_empty() { "It doesn't have" } else { "Without it, each song needs" }} two independent confirmations. Only archivists read this."
        name="other_evidence"
      />
      <div class="field">
        <OnTheWordOfField
          id="vouchers-{case.id}"
          name="on_word_of"
          names={@vouchers}
          on.change={@vouchers = value}
        />
      </div>
    }
    <NoteField
      label="A message for {case.claimant} ({if @is_partial { "on the songs left out" } else { "optional" }})"
      hint={message_hint}
      name="message"
    />
    <footer>
      <button type="button" on.click={on.cancel()}>"Cancel"</button>
      <button class="primary">"Add the credit"</button>
    </footer>
  </form>
}

view DeclineForm(case: Case, seen: Seen<Grounds>, on.cancel) {
  <form on.submit={await Server.decisions.decline(case.id, seen, form)}>
    <NoteField label="Tell {case.claimant} why" hint={message_hint} name="message"/>
    <footer>
      <button type="button" on.click={on.cancel()}>"Cancel"</button>
      <button class="danger">"Decline the claim"</button>
    </footer>
  </form>
}

const message_hint = "The claimant reads this, so don't repeat what a witness told you."

view NoteField(label: Str, hint: Str, ...textarea) {
  <div class="field">
    <label>{label} <textarea ...></textarea></label>
    <small class="muted">{hint}</small>
  </div>
}

view ReopenButton(case: Case, seen: Seen<Grounds>) {
  action reopen() {
    skip if running

    detail = "Any credit that it gave is removed, and the witnesses can change their answers again."
    if await dialog.confirm("Reopen {case.claimant}'s claim?", detail, accept: "Reopen claim") {
      await Server.decisions.reopen(case.id, seen)
    }
  }

  <div>
    <button class="small" aria-label="Reopen {case.claimant}'s claim" on.click={reopen()}>
      "Reopen"
    </button>
  </div>
}

view RulingNote(ruling: Ruling) {
  <p class="muted">"Decided on {locale.moment_date(ruling.at)} · {ruling.archivist}"</p>
  if not ruling.other_evidence.is_blank() {
    <p class="written"><strong>"Other evidence: "</strong>{ruling.other_evidence}</p>
  }
  if not ruling.on_word_of.is_empty() {
    <p class="written"><strong>"On the word of: "</strong>{locale.list(ruling.on_word_of)}</p>
  }
  if not ruling.message.is_blank() {
    <p class="written"><strong>"Message: "</strong>{ruling.message}</p>
  }
}
