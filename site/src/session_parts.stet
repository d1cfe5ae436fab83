// How sessions and claims are shown wherever they're mentioned.
import locale
import ../../src/records { SessionDate, Status }
import ../../src/sessions { Heading }

// The day comes first, as it does in Jamaica.
pub fn date_text(date: SessionDate) -> Text {
  month = date.month else return "{date.year}"
  day = date.day else return "{locale.month_name(month)} {date.year}"
  "{day} {locale.month_name(month)} {date.year}"
}

// A seven-inch single. Each year has its own color of label, which helps the eye along a list.
pub view Record(year: Int) {
  <svg class="record label-{year % 5}" viewBox="0 0 100 100" aria-hidden="true">
    <circle class="vinyl" cx="50" cy="50" r="49"/>
    for radius in [43, 38, 33] { <circle class="groove" cx="50" cy="50" r="{radius}"/> }
    <path
      class="shine"
      d="M50 50 L72 6.2 A49 49 0 0 1 88 19 Z M50 50 L28 93.8 A49 49 0 0 1 12 81 Z"
    />
    <circle class="label" cx="50" cy="50" r="24"/>
    <circle class="hole" cx="50" cy="50" r="6"/>
  </svg>
}

pub view SessionLine(session: Heading) {
  <div class="with-record">
    <Record year={session.date.year}/>
    <div>
      <a class="session-title" href="/sessions/{session.id}">{session.title}</a>
      <small class="muted">{byline(session)}</small>
    </div>
  </div>
}

pub fn byline(session: Heading) -> Text {
  date = date_text(session.date)
  if session.artist.is_blank() { date } else { "{session.artist} · {date}" }
}

// Someone's own words, if they left any.
pub view Words(text: Str) {
  if not text.is_blank() { <blockquote class="words written">{text}</blockquote> }
}

pub view StatusBadge(status: Status) {
  match status {
    :open => <span class="badge warning">"With the archivist"</span>
    :withdrawn => <span class="badge">"Withdrawn"</span>
    :accepted => <span class="badge success">"Accepted"</span>
    :declined => <span class="badge danger">"Declined"</span>
  }
}
