// An open claim's last reminder, and the button that sends the next.
import locale
import widgets/toasts
import ../../src/reminders { Reminders }

// A claimant is given the names of all who were being asked, and an archivist those that it went
// to.
pub type Reader = claimant | archivist

// The button is never disabled, since the wait may have ended while the screen was open.
pub view ReminderPanel(claim_id: Text, reminders: Reminders, reader: Reader, ...button) {
  <div class="stack reminder">
    if reminders.last is some(sent) {
      <p class="muted">
        "The last reminder was sent on {locale.moment_date(sent.at)}{whom_text(reader, sent.names)}."
      </p>
    }
    if reminders.next_at is some(at) {
      <p class="muted">
        "{if reminders.last is none { "A reminder" } else { "The next" }} can be sent after {locale.date_time(at)}."
      </p>
    }
    <div>
      <button
        class="small"
        on.click={match await Server.reminders.send(claim_id) {
          :taken => toasts.show(
            "Anyone who hasn't answered will be mailed within the hour.",
            kind: :success,
          )
          :reached_nobody => toasts.show(
            "The reminder reached nobody, since every witness has answered. It still starts the wait."
          )
        }}
        ...
      >
        "Send a reminder"
      </button>
    </div>
  </div>
}

fn whom_text(reader: Reader, names: [Text]) -> Text {
  if reader is :claimant {
    return " to {locale.list(names)}, unless they had already answered"
  }

  if names.is_empty() {
    return ", and went to nobody, since every witness had answered"
  }

  " to {locale.list(names)}"
}
