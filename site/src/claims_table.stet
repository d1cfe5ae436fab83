// The archivist's table of claims, each of which opens its part for review.
import locale
import extra/data_table { DataTable }
import ../../share/parts { Part }
import ../../share/tracks { labels }
import ../../src/desk { Row }
import ./session_parts { date_text, Record }
import ./song_parts { Songs }
import ./tally_parts { Meter, StageBadge }

pub view ClaimsTable(rows: List<Row>) {
  live columns = [
    data_table.column("claimant", "Claim"),
    data_table.column("session.title", "Session", cell_class: "whole-line"),
    data_table.column("tally", "Support", cell_class: "whole-line", has_data: false),
    data_table.column("stage", "Stage", cell_class: "whole-line", has_data: false),
  ]
  live table = data_table.table(rows, row => row.id, @columns)

  <DataTable table={@table} label="Claims">
    view cell(row, field) {
      match field {
        "claimant" => <ClaimCell row={row}/>
        "session.title" => <SessionCell row={row}/>
        "tally" => <SupportCell row={row}/>
        else => <div class="two-lines"><Marks row={row}/></div>
      }
    }
  </DataTable>
}

pub fn review_address(row: Row) -> Href {
  (session_id, Part { instrument, name }) = (row.session.id, row.part)
  if name.is_empty() { return "/desk/{session_id}/{instrument.name}" }
  "/desk/{session_id}/{instrument.name}?name={name}"
}

view ClaimCell(row: Row) {
  <div class="two-lines">
    <a class="row-link claimant" href={review_address(row)}>{row.claimant}</a>
    <small class="muted">"{row.part.label()}, claimed {locale.moment_date(row.made_at)}"</small>
    <Songs tracks={row.songs} granted={row.granted}/>
  </div>
}

view SessionCell(row: Row) {
  <div class="with-record">
    <Record year={row.session.date.year}/>
    <div>{row.session.title}<small class="muted">{date_text(row.session.date)}</small></div>
  </div>
}

view SupportCell(row: Row) {
  <div class="two-lines">
    <Meter tally={row.tally} song_count={row.songs.size}/>
    if row.status is :open {
      <small class="muted witnesses">
        match row.witness_count {
          0 => "Nobody to ask"
          1 => "Only 1 player to ask"
          else => "{row.witness_count} players asked"
        }
      </small>
    }
  </div>
}

pub view Marks(row: Row) {
  <span class="row marks">
    <StageBadge status={row.status} tally={row.tally}/>
    if row.has_rival { <span class="badge warning">"Rival claim"</span> }
    if row.overlaps_credit { <CreditMark/> }
  </span>
  if row.has_rival { <Contested row={row}/> }
}

pub view CreditMark() {
  <span class="badge warning overlap">"Overlaps a credit"</span>
}

pub view Contested(row: Row) {
  <small class="contested">
    "Rivals over {if row.contested.is_empty() { "songs not known" } else { labels(row.contested) }}"
  </small>
}
