// Each scene begins with one session, on which Winston, Gladys and Cedric are credited and matched.
// Delroy has claimed bass at 10:00 on 1 March, and the first mail has gone out.
import calls { Seen }
import tasks
import test_tabs { BrowserTab, css }
import server/scenarios {
  anonymous, checkpoint, Checkpoint, kill, set_peer, start, TestClient, wait,
}
import ./account { joined }
import ./claims
import ./main { play }
import ./musicians { Match }
import ./notices { last_mail, mail_count }
import ./people { id_of }
import ./studio { answering, confirm, open_studio, Studio }

with scenarios

data Scene { studio: Studio, witnesses: List<TestClient>, delroy: TestClient, id: Text }

fn bass_claimed() -> Scene {
  (studio, delroy) = (open_studio(), joined("delroy"))
  witnesses: List<TestClient> = [
    studio.player("winston", :drums), studio.player("gladys", :piano),
    studio.player("cedric", :trombone),
  ]

  wait_until(1)
  id = studio.claim_by(delroy, :bass)
  wait(2h)
  Scene { studio, witnesses, delroy, id }
}

const march_first = Moment.checked_from_ms(1_803_859_200_000) else never

fn wait_until(day_of_march: Int, time: Duration = 10h) {
  wait(Duration.from_ms((march_first + 24h * (day_of_march - 1) + time).ms() - checkpoint().at))
}

fn remind(sender: TestClient, claim_id: Str) { _ = sender.send(Server.reminders.send(claim_id)) }

// How many mails Winston, Gladys, Cedric and Delroy have had.
fn mails(since: Checkpoint) -> List<Int> {
  ["winston", "gladys", "cedric", "delroy"].map(name => mail_count(since, name))
}

test "the first reminder waits seven full days, and its mail goes an hour later" {
  play(() => {
    Scene { delroy, id, .. } = bass_claimed()
    since = checkpoint()
    wait_until(8, time: 10h - 1m)
    expect remind(delroy, id) fails e
      and e.message == "A reminder can't be sent until seven days after the claim was made."
    wait(1m + 1s)
    remind(delroy, id)
    wait(59m)
    expect mails(since) == [0, 0, 0, 0]
    wait(2m)
    expect mails(since) == [1, 1, 1, 0]
    expect last_mail(since, "gladys").contains("You have 1 claim to answer")
  })
}

test "the wait outlasts a restart, and of two reminders that are sent at once, one is taken" {
  set_time_limit(2m)
  play(() => {
    Scene { studio, delroy, id, .. } = bass_claimed()
    wait_until(8, time: 10h + 1s)
    remind(delroy, id)
    wait(2h)
    kill()
    start([])
    (since, senders) = (checkpoint(), [delroy, studio.archivist])
    wait_until(14)
    for sender in senders {
      expect remind(sender, id) fails e
        and e.message == "A reminder can't be sent until seven days after the last one."
    }

    wait_until(15, time: 10h + 2s)
    simulate(only: [], () => {
      replies = tasks.map_index(2, at => senders[at].post_call(Server.reminders.send(id)))
      expect replies.map(reply => reply.status()).sorted() == [200, 400]
    })

    wait(3h)
    expect mails(since) == [1, 1, 1, 0]
  })
}

test "a reminder skips those who have answered, and its mail counts every claim to answer" {
  play(() => {
    Scene { studio, witnesses, id, .. } = bass_claimed()
    _ = studio.claim_by(joined("errol"), :organ)
    confirm(witnesses[0], id)
    _ = witnesses[1].send(answering(id, :pass))
    wait_until(9)
    since = checkpoint()
    remind(studio.archivist, id)
    wait(3h)
    expect mails(since) == [0, 0, 1, 0]
    expect last_mail(since, "cedric").contains("You have 2 claims to answer")
  })
}

test "reminders about two claims are gathered into one mail" {
  gap = each(0s, 10m)
  play(() => {
    Scene { studio, delroy, id, .. } = bass_claimed()
    banjo = studio.claim_by(delroy, :banjo)
    wait_until(9)
    since = checkpoint()
    remind(delroy, id)
    wait(gap)
    remind(delroy, banjo)
    wait(3h)
    expect mails(since) == [1, 1, 1, 0]
  })
}

test "nobody else sends a claim's reminder, and nobody does once it's withdrawn" {
  play(() => {
    (Scene { studio, witnesses, delroy, id }, errol) = (bass_claimed(), joined("errol"))
    wait_until(9)
    since = checkpoint()
    for other in [copy witnesses[0], errol] {
      expect remind(other, id) fails e and e.kind is :not_found
    }

    expect remind(anonymous(), id) fails e and e.kind is :signed_out
    delroy.send(Server.claims.withdraw(id))
    for sender in [delroy, studio.archivist] {
      expect remind(sender, id) fails e and e.message == "This claim is no longer open."
    }

    wait(3h)
    expect since.outgoing_calls("MAIL").is_empty()
  })
}

test "reopening a claim doesn't restart the wait" {
  play(() => {
    Scene { studio, delroy, id, .. } = bass_claimed()
    wait_until(9)
    remind(studio.archivist, id)
    wait_until(10)
    studio.decline(id)
    wait_until(12)
    studio.reopen(id)
    wait_until(15)
    expect remind(delroy, id) fails e and e.message.ends_with("after the last one.")
    wait_until(16, time: 10h + 1s)
    expect remind(delroy, id) succeeds
  })
}

test "a reminder isn't counted if the claim has no witnesses" {
  play(() => {
    (Scene { delroy, .. }, rain) = (bass_claimed(), open_studio("Rain"))
    id = rain.claim_by(delroy, :bass)
    wait_until(9)
    expect remind(delroy, id) fails e and e.message.starts_with("There's nobody to remind")
    rain.credit("gladys", :piano)
    wait_until(10)
    since = checkpoint()
    remind(delroy, id)
    wait(3h)
    expect mails(since) == [0, 1, 0, 0]
  })
}

test "when every witness has answered, only the archivist is told so" {
  play(() => {
    Scene { studio, witnesses, delroy, id } = bass_claimed()
    _ = studio.claim_by(delroy, :banjo)
    for witness in witnesses { confirm(witness, id) }
    wait_until(9)
    since = checkpoint()
    expect delroy.send(Server.reminders.send(id)) is :taken
    expect remind(delroy, id) fails e and e.message.ends_with("after the last one.")
    wait_until(17)
    expect studio.archivist.send(Server.reminders.send(id)) is :reached_nobody
    expect remind(delroy, id) fails e and e.message.ends_with("after the last one.")
    wait(3h)
    expect mails(since) == [0, 0, 0, 0]
  })
}

// ## While the mail waits

// Each has a claim to answer on another session, so there would still be something to tell them.
test "a witness who answers, loses their credit or is disabled within the hour gets no mail" {
  play(() => {
    (Scene { studio, witnesses, delroy, id }, rain) = (bass_claimed(), open_studio("Rain"))
    for name in ["winston", "gladys", "cedric"] { rain.credit(name, :percussion) }
    _ = rain.claim_by(delroy, :bass)
    wait_until(9)
    (since, archivist) = (checkpoint(), copy studio.archivist)
    remind(delroy, id)
    wait(30m)
    _ = witnesses[0].send(answering(id, :pass))
    matched = Match { name: "gladys", account_id: id_of(archivist, "gladys") }
    archivist.send(Server.musicians.set_match(Seen.of(matched), none))
    archivist.send(Server.people.set_disabled(id_of(archivist, "cedric"), true))
    wait(3h)
    expect mails(since) == [0, 0, 0, 0]
  })
}

test "no witness gets mail if the claim is closed within the hour" {
  is_withdrawn = each(true, false)
  play(() => {
    Scene { studio, delroy, id, .. } = bass_claimed()
    _ = studio.claim_by(delroy, :banjo)
    wait_until(9)
    since = checkpoint()
    remind(delroy, id)
    if is_withdrawn { delroy.send(Server.claims.withdraw(id)) } else { studio.decline(id) }
    kill()
    start([])
    wait(3h)
    decisions_mailed = if is_withdrawn { 0 } else { 1 }
    expect mails(since) == [0, 0, 0, decisions_mailed]
  })
}

test "a reminder and a new claim make one mail, which goes even if the reminder has lapsed" {
  (is_reminder_first, gap) = (each(true, false), each(0s, 20m))
  play(() => {
    Scene { studio, witnesses, delroy, id } = bass_claimed()
    wait_until(9)
    since = checkpoint()
    set_peer("smtp", :slow(2s))
    for is_reminder in [is_reminder_first, not is_reminder_first] {
      if is_reminder { remind(delroy, id) } else { _ = studio.claim_by(delroy, :banjo) }
      wait(gap)
    }

    confirm(witnesses[0], id)
    wait(3h)
    expect mails(since) == [1, 1, 1, 0]
    expect last_mail(since, "winston").contains("You have 1 claim to answer")
    expect last_mail(since, "gladys").contains("You have 2 claims to answer")
  })
}

test "two reminders that fall due while the server is down make one mail, unless both have lapsed" {
  play(() => {
    Scene { studio, witnesses, delroy, id } = bass_claimed()
    banjo = studio.claim_by(delroy, :banjo)
    wait_until(9)
    since = checkpoint()
    for claim_id in [copy id, banjo] {
      remind(delroy, claim_id)
      confirm(witnesses[2], claim_id)
    }

    confirm(witnesses[0], id)
    kill()
    wait(2h)
    start([])
    wait(3h)
    expect mails(since) == [1, 1, 0, 0]
  })
}

// ## On the screen

fn lines(tab: BrowserTab) -> List<Text> { tab.texts(css(".reminder p")) }

const on_card = "Send a reminder about Bass on Last Bus"
const in_review = "Send a reminder about delroy's claim"

test "a claimant's card shows the wait and the last reminder, whoever has answered" with test_tabs {
  answers = each(0, 2, 3)
  play(() => {
    Scene { witnesses, delroy, id, .. } = bass_claimed()
    for witness in witnesses[..answers] { confirm(witness, id) }
    wait_until(8, time: 10h - 1m)
    tab = delroy.open_tab("/claims")
    tab.click(on_card)
    expect tab.has_text(css("body"), "A reminder can't be sent until seven days after")
    expect lines(tab) == ["A reminder can be sent after Mar 8, 2027, 10:00 AM."]
    wait(61s)
    tab.click(on_card)
    expect lines(tab) == [
      "The last reminder was sent on Mar 8, 2027 to winston, gladys, and cedric, unless they had already answered.",
      "The next can be sent after Mar 15, 2027, 10:00 AM.",
    ]
  })
}

test "the review names just those whom the last reminder went to, while the claim is open"
    with test_tabs {
  play(() => {
    Scene { studio, witnesses, delroy, id } = bass_claimed()
    confirm(witnesses[0], id)
    _ = witnesses[1].send(answering(id, :pass))
    wait_until(9)
    desk = studio.archivist.open_tab(studio.review_address(:bass))
    expect lines(desk).is_empty()
    desk.click(in_review)
    confirm(witnesses[2], id)
    desk.reload()
    expect lines(desk) == [
      "The last reminder was sent on Mar 9, 2027 to cedric.",
      "The next can be sent after Mar 16, 2027, 10:00 AM.",
    ]

    expect delroy.send(Server.claims.mine())[0].reminders.last?.names.size == 3
    desk.close()
    wait_until(17)
    remind(delroy, id)
    later = studio.archivist.open_tab(studio.review_address(:bass))
    expect lines(later)[0]
      == "The last reminder was sent on Mar 17, 2027, and went to nobody, since every witness had answered."
    studio.decline(id)
    later.reload()
    expect later.count(css(".reminder")) == 0
    expect delroy.open_tab("/claims").count(css(".reminder")) == 0
  })
}

test "a witness who is only invited is named in the review, and gets no mail" with test_tabs {
  play(() => {
    studio = open_studio()
    _ = studio.player("winston", :drums)
    studio.archivist.send(Server.people.invite("gladys", "gladys@example.com", :player))
    studio.credit("gladys", :piano)
    studio.match_name("gladys", "gladys")
    wait_until(1)
    _ = studio.claim_by(joined("delroy"), :bass)
    wait_until(9)
    (since, desk) = (checkpoint(), studio.archivist.open_tab(studio.review_address(:bass)))
    desk.click(in_review)
    expect lines(desk)[0] == "The last reminder was sent on Mar 9, 2027 to winston and gladys."
    desk.close()
    wait(3h)
    expect mails(since) == [1, 0, 0, 0]
  })
}

test "a card says when there's nobody to remind, and names nobody who was credited afterward"
    with test_tabs {
  play(() => {
    (Scene { delroy, .. }, rain) = (bass_claimed(), open_studio("Rain"))
    _ = rain.claim_by(delroy, :bass)
    wait_until(9)
    tab = delroy.open_tab(rain.address())
    tab.click("Send a reminder about Bass on Rain")
    expect tab.has_text(css("body"), "There's nobody to remind") and lines(tab).is_empty()
    rain.credit("gladys", :piano)
    tab.click("Send a reminder about Bass on Rain")
    rain.credit("winston", :drums)
    tab.reload()
    expect lines(tab)[0]
      == "The last reminder was sent on Mar 9, 2027 to gladys, unless they had already answered."
  })
}

// ## When the archivist's reminder reaches nobody

fn toasts(tab: BrowserTab) -> Text { tab.texts(css(".toast")).join("") }

test "the archivist's reminder counts, and looks the same to the claimant, if all have answered"
    with test_tabs {
  has_answered = each(false, true)
  play(() => {
    (studio, delroy) = (open_studio(), joined("delroy"))
    winston = studio.player("winston", :drums)
    wait_until(1)
    id = studio.claim_by(delroy, :bass)
    if has_answered { confirm(winston, id) }
    wait_until(9)
    (since, desk) = (checkpoint(), studio.archivist.open_tab(studio.review_address(:bass)))
    desk.click(in_review)
    expect toasts(desk).contains("reached nobody") == has_answered
    expect toasts(desk).contains("will be mailed") == not has_answered
    whom = if has_answered {
      ", and went to nobody, since every witness had answered"
    } else {
      " to winston"
    }

    expect lines(desk)[0] == "The last reminder was sent on Mar 9, 2027{whom}."
    desk.close()

    wait_until(10)
    card = delroy.open_tab("/claims")
    card.click(on_card)
    expect card.has_text(
      css("body"),
      "A reminder can't be sent until seven days after the last one.",
    )
    expect lines(card) == [
      "The last reminder was sent on Mar 9, 2027 to winston, unless they had already answered.",
      "The next can be sent after Mar 16, 2027, 10:00 AM.",
    ]

    card.close()
    expect mails(since) == [if has_answered { 0 } else { 1 }, 0, 0, 0]
    wait_until(16, time: 10h - 1s)
    for sender in [delroy, copy studio.archivist] {
      expect remind(sender, id) fails e and e.message.ends_with("after the last one.")
    }

    wait(2s)
    expect remind(studio.archivist, id) succeeds
  })
}

test "the archivist's reminder starts no wait if the claim has no witnesses" with test_tabs {
  play(() => {
    (Scene { delroy, .. }, rain) = (bass_claimed(), open_studio("Rain"))
    id = rain.claim_by(delroy, :bass)
    wait_until(9)
    expect remind(rain.archivist, id) fails e and e.message.starts_with("There's nobody to remind")
    rain.credit("gladys", :piano)
    wait_until(10)
    desk = rain.archivist.open_tab(rain.review_address(:bass))
    desk.click(in_review)
    expect lines(desk)[0] == "The last reminder was sent on Mar 10, 2027 to gladys."
  })
}
