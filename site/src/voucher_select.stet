// Where an archivist says whose word a credit rests on, as she enters it or accepts a claim.
import widgets/combobox { MultiSelect, Option }
import ../../src/musicians

pub view VoucherSelect(
  id: HtmlName,
  names: List<Text>,
  name: HtmlName? = none,
  on.change: List<Text>,
) {
  var typed = ""
  live known = Server.musicians.suggest(@typed)

  <label for={id}>"On the word of"</label>
  <MultiSelect
    id={id}
    name={name}
    allows_custom={true}
    no_options=""
    chosen={names.map(as_option)}
    options={@known.map(found => found.map(as_option))}
    on.search={@typed = value}
    on.change={on.change(value.map(option => copy option.value))}
  />
  <small class="muted">
    "Name anyone whose word this credit rests on. If they make a claim on this session, this musician's confirmation won't count as independent. Only archivists see these names. A comma ends a name, unless you put the name in double quotes."
  </small>
}

fn as_option(name: Text) -> Option { Option { value: name, label: name } }
