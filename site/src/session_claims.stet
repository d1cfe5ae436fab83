// The claims on one session, as an archivist sees them on its sheet.
import ../../src/desk
import ./claims_table { Marks, review_address }
import ./song_parts { Songs }
import ./tally_parts { Meter }

pub view SessionClaims(session_id: Text) {
  live found = Server.desk.list(session_id)

  rows = @found else return

  if rows.is_empty() { return }
  <section class="stack" aria-label="Claims">
    <h2>"Claims"</h2>
    <ul class="credits claims">
      for row in rows.sorted_by(row => copy row.part_key) {
        <li>
          <span class="part">{row.part.label()}</span>
          <div class="two-lines">
            <a class="claimant" href={review_address(row)}>{row.claimant}</a>
            <Songs tracks={row.songs} granted={row.granted}/>
            <Meter tally={row.tally} song_count={row.songs.size}/>
            <Marks row={row}/>
          </div>
        </li>
      }
    </ul>
  </section>
}
