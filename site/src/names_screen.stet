// Where the archivist says which account each name in the archive belongs to.
import calls
import text_search
import extra/data_table { DataTable }
import widgets/combobox { Combobox }
import widgets/dialog
import ../../src/musicians { Match, Musician }
import ../../src/people { Person }
import ./layout { Shell }

view NamesScreen() at "/names" in Shell {
  live names = await Server.musicians.list()
  live everyone = await Server.people.list()
  live columns = [
    data_table.column("name", "Name in the archive", cell_class: "any-name"),
    data_table.column("credit_count", "Credits", cell_class: "wide-only"),
    data_table.column("account_name", "Account", cell_class: "whole-line"),
    data_table.actions_column("Changes", width: 130),
  ]

  // Those who seem to have joined come first, since they're waiting to be matched.
  live ordered = @names.sorted_by(it => (it.lookalikes.is_empty(), it.key[..]))
  live table = data_table.table(@ordered, musician => musician.key, @columns)

  <title>"Names"</title>
  <header>
    <hgroup>
      <h1>"Names"</h1>
      <p>
        "Match a name to its player's account, and they'll be asked about claims on their sessions."
      </p>
    </hgroup>
  </header>
  <DataTable table={@table} label="Names" empty="Names appear here as you enter credits.">
    view cell(musician, field) {
      match field {
        "account_name" => <AccountCell musician={musician} everyone={@everyone}/>
        "actions" => <MatchButton musician={musician} everyone={@everyone}/>
        else => "{@table.cell_text(musician, field)}"
      }
    }
  </DataTable>
}

// Anyone can type anything as a name, so the address comes first, and never shares a box with it.
view Account(person: Person) {
  <dl class="account">
    <div><dt>"Address"</dt><dd class="address">{person.email}</dd></div>
    <div><dt>"Name"</dt><dd class="any-name">{person.name}</dd></div>
  </dl>
}

view AccountCell(musician: Musician, everyone: List<Person>) {
  if everyone.first_where(it => musician.account_id == it.id) is some(person) {
    <Account person={person}/>
  } else if not musician.lookalikes.is_empty() {
    <span class="status warning">"Someone with a name like this has an account"</span>
  } else {
    <span class="muted">"Not matched"</span>
  }
}

view MatchButton(musician: Musician, everyone: List<Person>) {
  live decision = calls.deciding_on(Match { name: musician.name, account_id: musician.account_id })
  var is_choosing = false

  action unmatch() {
    skip if running

    question = "Take the name {musician.name} off this account?"
    detail = "Their answers to open claims only count on sessions where they're still credited."
    if await dialog.confirm(question, detail, accept: "Undo the match", is_destructive: true) {
      await Server.musicians.set_match(@decision.seen, none)
    }
  }

  if musician.account_id is none {
    <button class="small" aria-label="Match {musician.name}" on.click={@is_choosing = true}>
      "Match"
    </button>
  } else {
    <button class="small ghost" aria-label="Unmatch {musician.name}" on.click={unmatch()}>
      "Unmatch"
    </button>
  }
  if @is_choosing {
    <MatchDialog
      musician={musician}
      everyone={everyone}
      on.choose={await Server.musicians.set_match(@decision.seen, value)}
      on.close={@is_choosing = false}
    />
  }
}

view MatchDialog(musician: Musician, everyone: List<Person>, on.choose: Text, on.close) {
  var search = ""
  var address: Text? = none  // until she types or picks one
  live options = everyone.filter(
    it => text_search.contains(it.name, @search) or text_search.contains(it.email, @search)
  )
  live alike = everyone.filter(it => musician.lookalikes.has(it.id))
  live text = @address else (if @alike is [only] { copy only.email } else { "" })
  live chosen = everyone.first_where(it => it.email == @text)

  fn choose() {
    person = @chosen else fail calls.invalid("Choose one of the options.", field: "account")
    await on.choose(person.id)
    on.close()
  }

  <dialog.Dialog class="roomy" aria-label="Match a name" on.close={on.close()}>
    <form on.submit={await choose()}>
      <h2>"Who is {musician.name}?"</h2>
      <p class="muted">
        "Anyone can join under any name. Check that the email address is really theirs, since this account will be able to speak for them."
      </p>
      if @alike.size > 1 {
        <p class="alert warning">"{@alike.size} accounts have a name like this."</p>
      }
      <div class="field">
        <label for="account">"Their account"</label>
        <Combobox
          id="account"
          name="account"
          placeholder="Search by name or address"
          text={@text}
          options={@options}
          option_class="account-option"
          on.input={(@search, @address) = (value, value)}
          on.pick={(@search, @address) = ("", value.email)}
        >
          view row(person) { <Account person={person}/> }
        </Combobox>
      </div>
      if @chosen is some(person) { <Account person={person}/> }
      <footer>
        <button type="button" on.click={on.close()}>"Cancel"</button>
        <button class="primary">"Match them"</button>
      </footer>
    </form>
  </dialog.Dialog>
}
