// The archivist's dialog for entering a known credit, or correcting one.
import widgets/combobox { Combobox, MultiSelect, Option }
import widgets/dialog
import ../../share/sources { Source }
import ../../src/credits { Entry, KnownCredit }
import ../../src/musicians
import ./session_parts { PartSelect }

// `credit` is none for a new one.
pub view CreditDialog(credit: KnownCredit?, on.save: Entry, on.close) {
  live title = if credit is none { "Add a known credit" } else { "Correct this credit" }

  <dialog.AlertDialog class="roomy" aria-label={@title} on.close={on.close()}>
    <form
      on.submit={
        await on.save(form)
        on.close()
      }
    >
      <h2>{@title}</h2>
      <NameField initial={credit?.name else ""}/>
      <div class="fields">
        <PartSelect label="Instrument" initial={credit?.part}/>
        <label>
          "Known from"
          <select name="source" value={(credit?.source else Source.session_book).name}>
            for source in Source.all { <option value={source.name}>{source.label}</option> }
          </select>
        </label>
      </div>
      <VouchersField initial={credit?.on_word_of else []}/>
      <footer>
        <button type="button" on.click={on.close()}>"Cancel"</button>
        <button class="primary">"Save credit"</button>
      </footer>
    </form>
  </dialog.AlertDialog>
}

view NameField(initial: Str) {
  var typed = Text(initial)
  live known = Server.musicians.suggest(@typed)

  <div class="field">
    <label for="musician">"Musician"</label>
    <Combobox
      id="musician"
      name="name"
      text={@typed}
      options={@known else []}
      no_options=""
      required
      autofocus
      on.input={@typed = value}
      on.pick={@typed = value}
    >
      view row(name) { {name} }
    </Combobox>
    <small class="muted">"If two musicians share a name, add a nickname to tell them apart."</small>
  </div>
}

view VouchersField(initial: List<Text>) {
  var chosen = initial.map(as_option)
  var typed = ""
  live known = Server.musicians.suggest(@typed)

  <fieldset class="field" name="on_word_of">
    <label for="vouchers">"On the word of"</label>
    <MultiSelect
      id="vouchers"
      name="on_word_of"
      allows_custom={true}
      no_options=""
      chosen={@chosen}
      options={@known.map(names => names.map(as_option))}
      on.search={@typed = value}
      on.change={@chosen = value}
    />
    <small class="muted">
      "Name anyone whose word this credit rests on. If they later make a claim on this session, this musician's confirmation won't count as independent. Only archivists see these names."
    </small>
  </fieldset>
}

fn as_option(name: Text) -> Option { Option { value: name, label: name } }
