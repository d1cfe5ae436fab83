// The players who are credited on a session, set out as on the back of a sleeve.
import calls
import icons { Icon }
import locale
import widgets/dialog
import widgets/menus
import ../../share/tracks { Track }
import ../../src/credits { Entry, KnownCredit, Listed, Presence }
import ./credit_form { CreditDialog }
import ./song_parts { Songs }

pub view CreditList(
  session_id: Text,
  tracks: List<Track>,
  credits: List<Listed>,
  may_change: Bool,
) {
  var is_adding = false

  <section class="stack" aria-label="Credits">
    <header class="row">
      <h2>"In the room"</h2>
      if may_change {
        <button class="end" on.click={@is_adding = true}>
          <Icon name={icons.plus}/>"Add a known credit"
        </button>
      }
    </header>
    if credits.is_empty() {
      <p class="empty">"Nobody is credited on this session yet."</p>
    }
    <ul class="credits">
      for listed in credits {
        <li>
          <span class="part">{listed.part.label()}</span>
          <div>
            <strong>{listed.name}</strong>
            <PresenceBadge presence={listed.presence}/>
            <Songs tracks={listed.songs}/>
            <small class="muted">
              if listed.known is some(known) {
                {source_text(known.entry)}
              } else {
                "Accepted claim"
              }
            </small>
          </div>
          if may_change and listed.known is some(known) {
            <CreditMenu session_id={session_id} tracks={tracks} credit={known}/>
          }
        </li>
      }
    </ul>
  </section>
  if @is_adding {
    <CreditDialog
      key={session_id}
      session_id={session_id}
      tracks={tracks}
      on.close={@is_adding = false}
    />
  }
}

view PresenceBadge(presence: Presence) {
  match presence {
    :you => <span class="badge primary">"You"</span>
    :has_account => <span class="badge">"Can be asked"</span>
    :no_account => {}
  }
}

fn source_text(entry: Entry) -> Text {
  if entry.on_word_of.is_empty() { return entry.source.label }
  names = locale.list(entry.on_word_of)
  if entry.source is :word { return "On the word of {names}" }
  "{entry.source.label}, on the word of {names}"
}

view CreditMenu(session_id: Text, tracks: List<Track>, credit: KnownCredit) {
  live decision = calls.deciding_on(credit)
  var is_editing = false

  action remove() {
    skip if running

    question = "Remove {credit.entry.name} from this session?"
    detail = "Their answers to open claims only count while they're credited here."
    if await dialog.confirm(question, detail, accept: "Remove credit", is_destructive: true) {
      await Server.credits.remove(session_id, @decision.seen)
    }
  }

  <menus.Menu
    class="ghost icon"
    aria-label="Change {credit.entry.name}, {credit.entry.part.label()}"
  >
    view label() { <Icon name={icons.ellipsis}/> }
    <menus.MenuItem on.click={@is_editing = true}>"Correct this credit"</menus.MenuItem>
    <menus.MenuItem on.click={remove()}>"Remove this credit"</menus.MenuItem>
  </menus.Menu>
  if @is_editing {
    <CreditDialog
      key={credit.id}
      session_id={session_id}
      tracks={tracks}
      credit={copy credit}
      on.close={@is_editing = false}
    />
  }
}
