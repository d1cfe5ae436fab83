// The fields for choosing the instrument of a claim or a known credit.
import ../../share/parts { Instrument }

pub view InstrumentSelect(label: Str, ...select) {
  <div>
    <label>
      {label}
      <select required ...>
        <option value="">"Choose…"</option>
        for instrument in Instrument.all {
          <option value={instrument.name}>{instrument.label}</option>
        }
      </select>
    </label>
  </div>
}

pub view InstrumentNameField(...input) {
  <label>"Which instrument?" <input autocomplete="off" .../></label>
}
