// The catalog, where a musician looks for the session that they played on.
import icons { Icon }
import extra/data_table { DataTable, Query }
import ../../src/account
import ../../src/sessions
import ./layout { Shell }
import ./session_form { SessionDialog }
import ./session_parts { date_text, Record }

view SessionsScreen(
  edit search: Text = "",
  edit filter: Text = "",
  edit sort: Text = "",
  edit page: Int = 1,
  edit page_size: Int = 25,
) at "/sessions" in Shell {
  live me = await Server.account.me()

  // An awaited call may only use the screen's parameters, so it can't be given `@query`.
  live found = await Server.sessions.list(query_of(@search, @filter, @sort, @page, @page_size))
  live query = query_of(@search, @filter, @sort, @page, @page_size)
  live columns = [
    data_table.column("title", "Session", cell_class: "wrap"),
    data_table.column("date", "Recorded"),
    data_table.column("producer", "Producer"),
    data_table.column("credit_count", "Credits", numeric: true),
  ]
  live table = data_table.table(
    @found.rows,
    session => session.id,
    @columns,
    @query,
    default_sort: "date",
    server_total: @found.total,
    is_loading: @found.query != @query,
    on.query: (@search, @filter, @sort, @page, @page_size) = value.parts(),
  )
  var is_adding = false

  <title>"Sessions"</title>
  <header>
    <hgroup>
      <h1>"Sessions"</h1>
      <p>"Search by a song, a singer, a producer, a player or a year."</p>
    </hgroup>
    if @me.is_archivist {
      <button class="primary" on.click={@is_adding = true}>
        <Icon name={icons.plus}/>"Enter a session"
      </button>
    }
  </header>
  <DataTable table={@table} label="Sessions" empty="No sessions have been entered yet.">
    view cell(session, field) {
      match field {
        "title" => <TitleCell session={session}/>
        "date" => "{date_text(session.date)}"
        "credit_count" => <span class="credit-count">"{session.credit_count}"</span>
        else => "{@table.cell_text(session, field)}"
      }
    }
  </DataTable>
  if @is_adding { <SessionDialog on.close={@is_adding = false}/> }
}

fn query_of(search: Str, filter: Str, sort: Str, page: Int, page_size: Int) -> Query {
  Query { search, filter, sort, page, page_size }
}

view TitleCell(session: sessions.Listed) {
  <div class="with-record">
    <Record year={session.date.year}/>
    <div>
      <a class="row-link session-title" href="/sessions/{session.id}">{session.title}</a>
      <small class="muted">{session.artist}</small>
    </div>
  </div>
}
