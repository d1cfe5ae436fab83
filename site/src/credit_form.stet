// The archivist's dialog for entering a known credit or correcting one.
import editing { Draft }
import widgets/combobox { Combobox }
import widgets/dialog
import ../../share/sources { Source }
import ../../share/tracks { Track }
import ../../src/credits { Entry, KnownCredit }
import ../../src/records { Name }
import ./instrument_fields { InstrumentNameField, InstrumentSelect }
import ./on_the_word_of { OnTheWordOfField }
import ./song_parts { check_chosen, SongChoice }
import ./suggestions { suggestions }

// With no `credit`, this adds one.
pub view CreditDialog(
  session_id: Text,
  tracks: List<Track>,
  credit: KnownCredit? = none,
  on.close,
) {
  var draft = Draft.of(copy credit?.entry)
    .preset((edit entry) => if credit is none { entry.source.set(:session_book) })
  var says_unknown = credit is some(known) and known.entry.songs.is_empty()
  live title = if credit is none { "Add a known credit" } else { "Correct this credit" }

  <dialog.AlertDialog class="roomy" aria-label={@title} on.close={on.close()}>
    <form
      edits={edit @draft}
      key={credit?.id else session_id}
      on.submit={
        check_chosen(tracks, @draft.songs.value() else [], @says_unknown)
        match credit {
          some(known) => await Server.credits.correct(session_id, known.id, form)
          none => await Server.credits.add(session_id, form)
        }

        on.close()
      }
    >
      <h2>{@title}</h2>
      <CreditFields
        draft={edit @draft}
        tracks={tracks}
        says_unknown={edit @says_unknown}
        on.cancel={on.close()}
      />
    </form>
  </dialog.AlertDialog>
}

view CreditFields(
  edit draft: Draft<Entry?>,
  tracks: List<Track>,
  edit says_unknown: Bool,
  on.cancel,
) {
  <NameField name={edit @draft.name}/>
  <div class="fields">
    <InstrumentSelect
      label="Instrument"
      value={edit @draft.part.instrument}
      on.change={@draft.part.name.set("")}
    />
    <label>
      "Known from"
      <select value={edit @draft.source}>
        for source in Source.all { <option value={source.name}>{source.label}</option> }
      </select>
    </label>
  </div>
  if @draft.part.instrument.value() is some(:other) {
    <InstrumentNameField value={edit @draft.part.name}/>
  }
  <fieldset class="field song-boxes" form-part={edit @draft.songs}>
    <legend>"Songs"</legend>
    <SongChoice
      tracks={tracks}
      chosen={@draft.songs.value() else []}
      says_unknown={edit @says_unknown}
      on.change={@draft.songs.set(value)}
    />
  </fieldset>
  <VouchersField names={edit @draft.on_word_of}/>
  <footer>
    <button type="button" on.click={on.cancel()}>"Cancel"</button>
    <button class="primary">"Save credit"</button>
  </footer>
}

view NameField(edit name: Draft<Name>) {
  live known = suggestions(@name.text())

  <div class="field">
    <label for="musician">"Musician"</label>
    <Combobox
      id="musician"
      form-part={edit @name}
      text={@name.text()}
      options={@known.names}
      no_options=""
      autofocus
      on.input={editing.enter(edit @name, value)}
      on.pick={editing.enter(edit @name, value)}
    >
      view row(suggestion) { {suggestion} }
    </Combobox>
    <small class="muted">"If two musicians share a name, add a nickname to tell them apart."</small>
  </div>
}

view VouchersField(edit names: Draft<List<Name>>) {
  fn choose(chosen: [Text]) {
    @names.set([])
    for name in chosen { editing.enter(edit @names.add(), name) }
  }

  <fieldset class="field" form-part={edit @names}>
    <OnTheWordOfField
      id="vouchers"
      names={@names.map(name => name.text())}
      on.change={choose(value)}
    />
  </fieldset>
}
