// The players who are credited on a session, set out as on the back of a sleeve.
import calls
import icons { Icon }
import locale
import widgets/dialog
import widgets/menus
import ../../src/credits { KnownCredit, Listed, Presence }
import ./credit_form { CreditDialog }

pub view CreditList(session_id: Text, credits: List<Listed>, may_change: Bool) {
  var is_adding = false

  <section class="stack" aria-label="Credits">
    <header class="row">
      <h2>"In the room"</h2>
      if may_change {
        <button class="end" on.click={@is_adding = true}>
          <Icon name={icons.plus}/>"Add a known credit"
        </button>
      }
    </header>
    if credits.is_empty() {
      <p class="empty">"Nobody is credited on this session yet."</p>
    }
    <ul class="credits">
      for listed in credits key listed.credit.id {
        credit = listed.credit
        <li>
          <span class="part">{credit.part.label}</span>
          <div>
            <strong>{credit.name}</strong>
            <PresenceBadge presence={listed.presence}/>
            <small class="muted">{source_text(credit)}</small>
          </div>
          if may_change { <CreditMenu session_id={session_id} credit={credit}/> }
        </li>
      }
    </ul>
  </section>
  if @is_adding {
    <CreditDialog
      credit={none}
      on.save={await Server.credits.add(session_id, value)}
      on.close={@is_adding = false}
    />
  }
}

view PresenceBadge(presence: Presence) {
  match presence {
    :you => <span class="badge primary">"You"</span>
    :has_account => <span class="badge">"Can be asked"</span>
    :no_account => {}
  }
}

fn source_text(credit: KnownCredit) -> Text {
  if credit.on_word_of.is_empty() { return credit.source.label }
  names = locale.list(credit.on_word_of)
  if credit.source is :word { return "On the word of {names}" }
  "{credit.source.label}, on the word of {names}"
}

view CreditMenu(session_id: Text, credit: KnownCredit) {
  live decision = calls.deciding_on(credit)
  var is_editing = false

  action remove() {
    skip if running

    question = "Remove {credit.name} from this session?"
    detail = "Their answers to open claims only count while they're credited here."
    if await dialog.confirm(question, detail, accept: "Remove credit", is_destructive: true) {
      await Server.credits.remove(session_id, @decision.seen)
    }
  }

  <menus.Menu class="ghost icon" aria-label="Change {credit.name}, {credit.part.label}">
    view label() { <Icon name={icons.ellipsis}/> }
    <menus.MenuItem on.click={@is_editing = true}>"Correct this credit"</menus.MenuItem>
    <menus.MenuItem on.click={remove()}>"Remove this credit"</menus.MenuItem>
  </menus.Menu>
  if @is_editing {
    <CreditDialog
      credit={credit}
      on.save={await Server.credits.correct(session_id, @decision.seen, value)}
      on.close={@is_editing = false}
    />
  }
}
