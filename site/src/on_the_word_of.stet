// Where an archivist says whose word a credit rests on, as she enters it or accepts a claim.
import browser
import icons { Icon }
import unicode
import widgets/combobox { Listbox }
import widgets/floating { Placement }
import ./suggestions { suggestions }

// What's in the field is among `names` from its first letter, so a form saves just the names that
// are listed, however it's sent. Entering a name only clears the field for the next.
pub view OnTheWordOfField(
  id: HtmlName,
  names: List<Text>,
  name: HtmlName? = none,
  on.change: List<Text>,
) {
  var typed = ""
  var unfinished: Text? = none  // the one of `names` that changes as she types
  live entered = names.filter(it => it != @unfinished)
  live known = suggestions(@typed)
  live offered = @known.names.filter(it => not @entered.has(it))
  live list = combobox.choices(@offered, on.pick: pick(value))

  fn set_text(text: Str) {
    var given = copy @entered
    trimmed = unicode.trim(text)
    is_new = not trimmed.is_empty() and not given.has(trimmed)
    if is_new { given.push(trimmed) }
    @typed = text
    @unfinished = if is_new { Text(trimmed) } else { none }
    on.change(given)
  }

  fn finish() {
    @typed = ""
    @unfinished = none
    @list.close()
  }

  fn pick(suggestion: Str) {
    set_text(suggestion)
    finish()
  }

  fn correct(voucher: Str) {
    @typed = voucher
    @unfinished = Text(voucher)
    Window.focus(id)
  }

  fn remove(voucher: Str) {
    finish()
    on.change(names.filter(it => it != voucher))
  }

  fn press(key: KeyEvent) {
    if @list.press(key) { return }
    if key.key == "Enter" and not @typed.is_empty() {
      key.prevent_default()
      finish()
    } else if key.key == "Backspace" and @typed.is_empty() and not key.repeat {
      key.prevent_default()
      correct(names.last() else return)
    }
  }

  <label for={id}>"On the word of"</label>
  <input
    id={id}
    role="combobox"
    autocomplete="off"
    aria-autocomplete="list"
    aria-expanded={@list.is_showing}
    aria-controls={@list.id}
    aria-activedescendant={@list.active_id}
    value={@typed}
    on.input={
      set_text(value)
      @list.start_over()
    }
    on.keydown={press(event)}
    // The field stays active if she only looks at another window, perhaps in the middle of a name.
    on.blur={if document.active_element?.id != id { finish() }}
  />

  // Below the field, the list could arrive over the form's button just as she clicks that.
  <Listbox list={@list} placement={Placement { side: :top }}>
    view row(suggestion) { {suggestion} }
  </Listbox>
  <ul class="row vouchers" aria-label="Names given" tabindex="-1">
    for voucher in Set.of(names) {
      <li class.unfinished={voucher == @unfinished}>
        <input type="hidden" name={name} value={voucher}/>
        <button
          type="button"
          class="plain voucher"
          aria-label="Correct: {voucher}"
          on.click={correct(voucher)}
        >
          {voucher}
        </button>
        <button
          type="button"
          class="plain"
          aria-label="Remove: {voucher}"
          on.click={remove(voucher)}
        >
          <Icon name={icons.x}/>
        </button>
      </li>
    }
  </ul>
  <small class="muted">
    "Name anyone whose word this credit rests on. If they make a claim on this session, this musician's confirmation won't count as independent. Only archivists see these names. Type one name at a time, with Enter after each. A comma never ends a name."
  </small>
}
