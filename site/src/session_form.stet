// The archivist's dialogs for entering a session and correcting one.
import editing { Draft }
import locale
import router
import widgets/dialog
import ../../src/records { SessionDetails }
import ../../src/sessions { Sheet }
import ./layout { Field }

pub view SessionDialog(on.close) {
  var draft = Draft<SessionDetails>.blank()

  <dialog.AlertDialog class="roomy" aria-label="Enter a session" on.close={on.close()}>
    <form
      edits={edit @draft}
      key={1}
      on.submit={
        id = await Server.sessions.add(form)
        router.push("/sessions/{id}")
      }
    >
      <h2>"Enter a session"</h2>
      <SessionFields draft={edit @draft} is_new={true} on.cancel={on.close()}/>
    </form>
  </dialog.AlertDialog>
}

pub view EditSessionDialog(sheet: Sheet, on.close) {
  var draft = Draft.of(sheet.details)

  <dialog.AlertDialog class="roomy" aria-label="Correct this session" on.close={on.close()}>
    <form
      edits={edit @draft}
      key={sheet.id}
      on.submit={
        await Server.sessions.update(sheet.id, form)
        on.close()
      }
    >
      <h2>"Correct this session"</h2>
      <SessionFields draft={edit @draft} is_new={false} on.cancel={on.close()}/>
    </form>
  </dialog.AlertDialog>
}

// Once a song may have been claimed, a line of text can't say which one it is.
view SessionFields(edit draft: Draft<SessionDetails>, is_new: Bool, on.cancel) {
  <div class="fields">
    <Field label="Title" value={edit @draft.title} required autofocus/>
    <Field label="Singer or group" value={edit @draft.artist}/>
  </div>
  <div class="fields date">
    <Field label="Year" inputmode="numeric" value={edit @draft.date.year} required/>
    <label>
      "Month"
      <select value={edit @draft.date.month}>
        <option value="">"Unknown"</option>
        for month in 1..=12 {
          <option value="{month}">{locale.month_name(month)}</option>
        }
      </select>
    </label>
    <Field label="Day" inputmode="numeric" value={edit @draft.date.day}/>
  </div>
  <div class="fields">
    <Field label="Producer" value={edit @draft.producer}/>
    <Field label="Tape or shelf number" value={edit @draft.reference}/>
  </div>
  if is_new {
    <label>"Songs, one on each line" <textarea name="songs"></textarea></label>
  }
  <label>
    "Notes, which every player can read" <textarea value={edit @draft.notes}></textarea>
  </label>
  <footer>
    <button type="button" on.click={on.cancel()}>"Cancel"</button>
    <button class="primary">"Save session"</button>
  </footer>
}
