// Where a musician asks for their name to be added to a session.
import icons { Icon }
import widgets/dialog
import widgets/toasts
import ../../share/parts { Instrument }
import ../../src/claims
import ../../src/sessions { Sheet }
import ./instrument_fields { InstrumentNameField, InstrumentSelect }
import ./song_parts { check_chosen, SongChoice }

pub view ClaimButton(sheet: Sheet) {
  var is_claiming = false

  <button class="primary" on.click={@is_claiming = true}>
    <Icon name={icons.hand}/>"I played on this session"
  </button>
  if @is_claiming {
    <ClaimDialog sheet={sheet} on.close={@is_claiming = false}/>
  }
}

view ClaimDialog(sheet: Sheet, on.close) {
  var is_other = false
  var chosen: List<Text> = []
  var says_unknown = false

  <dialog.AlertDialog class="roomy" aria-label="Make a claim" on.close={on.close()}>
    // allow(unchecked-edit): this only adds a claim, and its boxes start unticked.
    <form
      on.submit={
        check_chosen(sheet.songs, @chosen, @says_unknown)
        _ = await Server.claims.make(sheet.id, form)
        toasts.show("Your claim is with the archivist.", kind: :success)
        on.close()
      }
    >
      <h2>"I played on “{sheet.details.title}”"</h2>
      <fieldset class="field" name="part">
        <InstrumentSelect
          label="What did you play?"
          name="part.instrument"
          on.change={@is_other = value == Instrument.other.name}
        />
        if @is_other { <InstrumentNameField name="part.name"/> }
      </fieldset>
      <fieldset class="field song-boxes" name="songs">
        <legend>"On which songs?"</legend>
        <SongChoice
          tracks={sheet.songs}
          chosen={@chosen}
          says_unknown={edit @says_unknown}
          name="songs"
          on.change={@chosen = value}
        />
      </fieldset>
      <label>
        "What do you remember of the day?"
        <textarea
          name="story"
          placeholder="Who called you in, where you stood, who was beside you…"
        ></textarea>
      </label>
      <p class="muted">
        "The archivist and the players credited on this session will read this. It can't be changed once it's sent, but you can withdraw it."
      </p>
      <footer>
        <button type="button" on.click={on.close()}>"Cancel"</button>
        <button class="primary">"Send my claim"</button>
      </footer>
    </form>
  </dialog.AlertDialog>
}
