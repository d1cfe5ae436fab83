// The archivist's first screen, where claims are sorted by what they need next.
import widgets/tabs
import ../../src/desk { Row }
import ../../src/musicians
import ./claims_table { ClaimsTable, Contested, CreditMark, review_address }
import ./layout { Shell }
import ./session_parts { SessionLine }
import ./song_parts { Songs }
import ./tally_parts { Meter }

table Tray  | label: Str  | when_empty: Str {
  ready     | "Ready"     | "No claim has two independent confirmations yet."
  gathering | "Gathering" | "No claims are waiting on witnesses."
  rivals    | "Rivals"    | "No two people's claims overlap."
  closed    | "Closed"    | "No claim has been decided or withdrawn yet."
}

fn Tray.holds(self, row: Row) -> Bool {
  match self {
    :ready => row.status is :open and row.tally.is_ready
    :gathering => row.status is :open and not row.tally.is_ready
    :rivals => row.has_rival
    :closed => row.status is not :open
  }
}

view DeskScreen(edit tray: Tray = :ready) at "/desk" in Shell {
  live rows = await Server.desk.list(none)
  live shown = @rows.filter(row => @tray.holds(row))

  <title>"The desk"</title>
  <header>
    <hgroup>
      <h1>"The desk"</h1>
      <p>
        "A claim is ready once two players who were in the room have confirmed it independently, on the same song if it names any."
      </p>
    </hgroup>
  </header>
  <NamesNotice/>
  <tabs.Tabs
    id="trays"
    aria-label="Claims"
    items={Tray.all}
    selected={@tray}
    on.select={@tray = value}
  >
    view label(tab) { "{tab.label} ({@rows.count(row => tab.holds(row))})" }
  </tabs.Tabs>
  <tabs.Panel id="trays" class="stack">
    if @rows.is_empty() {
      <GettingStarted/>
    } else if @shown.is_empty() {
      <p class="empty">{@tray.when_empty}</p>
    } else if @tray is :rivals {
      for i, rivals in by_part(@shown) key i { <Contest rivals={rivals}/> }
    } else {
      <ClaimsTable
        key={@tray}
        rows={if @tray is :closed { @shown.reversed() } else { copy @shown }}
      />
    }
  </tabs.Panel>
}

view GettingStarted() {
  <div class="card stack tape-box short">
    <h2>"No claims yet"</h2>
    <p>"Musicians can claim a part on any session that's in the archive."</p>
    <ol>
      <li><a href="/sessions">"Enter the sessions"</a>", with the credits that you know."</li>
      <li><a href="/people">"Invite the players"</a>", or let them join."</li>
      <li><a href="/names">"Match their names"</a>" to their accounts."</li>
    </ol>
  </div>
}

// A player can't be asked about anything until their name is matched, so the desk points them out.
view NamesNotice() {
  live names = Server.musicians.list()
  live count = (@names else []).count(name => not name.lookalikes.is_empty())

  if @count > 0 {
    <p class="alert warning row">
      <span>
        "{@count.with_noun("name", "names")} in the credits may belong to someone who has joined."
      </span>
      <a class="end" href="/names">"Match names"</a>
    </p>
  }
}

fn by_part(rows: [Row]) -> List<List<Row>> {
  var groups = Map<(Text, (Int, Text)), List<Row>>()
  for row in rows {
    groups.get_or_insert((row.session.id, row.part_key), []).push(row)
  }

  groups.values()
}

view Contest(rivals: List<Row>) {
  first = rivals.first() else return

  <article class="card stack contest">
    <header class="row">
      <SessionLine session={first.session}/>
      <a class="button end" href={review_address(first)}>"Compare the statements"</a>
    </header>
    <div class="corners">
      for row in rivals {
        <div class="stack">
          <hgroup><p class="eyebrow">{row.part.label()}</p><h3>{row.claimant}</h3></hgroup>
          <Songs tracks={row.songs}/>
          <Contested row={row}/>
          <Meter tally={row.tally} song_count={row.songs.size}/>
          if row.overlaps_credit { <div><CreditMark/></div> }
        </div>
      }
    </div>
  </article>
}
