// The archivist's list of claims.
import fields
import server/backend { Staff }
import ../share/parts { Part }
import ../share/tracks { Track }
import ./access
import ./brief
import ./evidence { is_true_tally }
import ./instruments
import ./records { Claim, Status }
import ./rivals { Contests }
import ./room
import ./sessions { Heading }
import ./state { State }
import ./support { Tally }

pub data Row {
  key id: Text,
  claimant: Text,
  session: Heading,
  part: Part,
  part_key: (Int, Text),  // for the page to group and sort by
  songs: List<Track>,
  granted: List<Track>,
  made_at: Moment,
  status: Status,
  tally: Tally,
  witness_count: Int,
  has_rival: Bool,
  contested: List<Track>,  // empty if neither it nor its rivals name any songs
  overlaps_credit: Bool,   // someone else's
}

pub Row is fields.Fields

// Gives the oldest first. With a `session_id`, it gives only that session's.
export query list(staff: Staff, db: State, session_id: Text?) -> List<Row> {
  claim if succeeds {
    every row in result {
      db.claims.row(row.id) is some(filed) and is_true_to(db, row, filed)
    }
  }

  // No claim is left off the desk.
  claim if succeeds {
    every id: Text {
      if db.claims.row(id) is some(filed)
          and (session_id is none or session_id == filed.session_id) {
        any row in result { row.id == id }
      }
    }
  }

  found = match session_id {
    some(id) => db.claims_on(id)
    none => db.claims.all().to_list()
  }

  contests = Contests(db, found)
  found.map(((id, filed)) => row_for(db, staff, contests, id, filed))
}

// All that the page sorts a claim into its tray by.
spec fn is_true_to(db: State, row: Row, filed: Claim) -> Bool {
  opaque
  row.status == filed.status
    and is_true_tally(db, row.id, filed, row.tally)
    and row.has_rival == brief.has_rival(db, filed)
    and row.overlaps_credit == brief.overlaps_others_credit(db, filed)
}

fn row_for(db: State, staff: Staff, contests: Contests, id: Str, filed: Claim) -> Row {
  proved require contests.is_from(db)
  claim if succeeds { result.id == id and is_true_to(db, result, filed) }
  claim never uses State.claims_on

  Row {
    id,
    claimant: db.name_of(filed.claimant_id),
    session: Heading(db, filed.session_id),
    part: filed.part,
    part_key: instruments.key(filed.part),
    songs: db.tracks(filed.session_id, filed.songs),
    granted: db.tracks(filed.session_id, filed.granted()),
    made_at: filed.made_at,
    status: filed.status,
    tally: access.evidence_on(db, staff, id, filed).tally,
    witness_count: room.witnesses(db, filed.session_id, filed.claimant_id).size,
    has_rival: contests.has_rival(db, filed),
    contested: db.tracks(filed.session_id, contests.contested_songs(db, filed)),
    overlaps_credit: rivals.overlaps_others_credit(db, filed),
  }
}
