// How a session is shown wherever it's mentioned.
import locale
import ../../share/parts { Part }
import ../../src/records { Month, SessionDate }

// The day comes first, as it does in Jamaica.
pub fn date_text(date: SessionDate) -> Text {
  month = date.month else return "{date.year}"
  day = date.day else return "{locale.month_name(month)} {date.year}"
  "{day} {locale.month_name(month)} {date.year}"
}

// A seven-inch single. Each year has its own color of label, which helps the eye along a list.
pub view Record(year: Int) {
  <svg class="record label-{year % 5}" viewBox="0 0 100 100" aria-hidden="true">
    <circle class="vinyl" cx="50" cy="50" r="49"/>
    for radius in [43, 38, 33] { <circle class="groove" cx="50" cy="50" r="{radius}"/> }
    <path
      class="shine"
      d="M50 50 L72 6.2 A49 49 0 0 1 88 19 Z M50 50 L28 93.8 A49 49 0 0 1 12 81 Z"
    />
    <circle class="label" cx="50" cy="50" r="24"/>
    <circle class="hole" cx="50" cy="50" r="6"/>
  </svg>
}

// A form's field for `part`.
pub view PartSelect(label: Str, initial: Part? = none) {
  <div>
    <label>
      {label}
      <select name="part" value={initial?.name else ""} required>
        <option value="">"Choose…"</option>
        for part in Part.all { <option value={part.name}>{part.label}</option> }
      </select>
    </label>
  </div>
}
