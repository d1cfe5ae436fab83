// The archivist's list of claims.
import fields
import server/backend { Staff }
import ../share/parts { Part }
import ../share/tracks { Track }
import ./access
import ./brief
import ./evidence { is_true_tally }
import ./instruments
import ./records { Claim, Status }
import ./rivals
import ./room
import ./sessions { Heading }
import ./state { Contest, contest_key, State }
import ./support { Tally }

pub data Row {
  key id: Text,
  claimant: Text,
  session: Heading,
  part: Part,
  part_key: (Int, Text),  // for the page to group and sort by
  songs: List<Track>,
  granted: List<Track>,
  made_at: Moment,
  status: Status,
  tally: Tally,
  witness_count: Int,
  has_rival: Bool,
  contested: List<Track>,  // empty if neither it nor its rivals name any songs
  overlaps_credit: Bool,   // someone else's
}

pub Row is fields.Fields

// Gives the oldest first. With a `session_id`, it gives only that session's.
export query list(staff: Staff, db: State, session_id: Text?) -> List<Row> {
  claim if succeeds {
    every row in result {
      db.claims.row(row.id) is some(filed) and is_true_to(db, row, filed)
    }
  }

  // No claim is left off the desk.
  claim if succeeds {
    every id: Text {
      if db.claims.row(id) is some(filed)
          and (session_id is none or session_id == filed.session_id) {
        any row in result { row.id == id }
      }
    }
  }

  found = match session_id {
    some(id) => db.claims_on(id)
    none => db.claims.all().to_list()
  }

  // A crowd can have thousands of open claims to one part, so those are only fetched once.
  contests = Set.of(found.map(((_, filed)) => contest_key(filed)))
  var open = Map<Contest, List<(Text, Claim)>>()
  for contest in contests { open[contest] = db.open_claims_in(contest) }
  found.map(((id, filed)) => row_for(db, staff, id, filed, open.get(contest_key(filed)) else never))
}

// All that the page sorts a claim into its tray by.
spec fn is_true_to(db: State, row: Row, filed: Claim) -> Bool {
  opaque
  row.status == filed.status
    and is_true_tally(db, row.id, filed, row.tally)
    and row.has_rival == brief.has_rival(db, filed)
    and row.overlaps_credit == brief.overlaps_others_credit(db, filed)
}

fn row_for(db: State, staff: Staff, id: Str, filed: Claim, open: [(Text, Claim)]) -> Row {
  proved require identical(open, db.open_claims_in(contest_key(filed))[..])
  claim if succeeds { result.id == id and is_true_to(db, result, filed) }
  claim never uses State.claims_on

  Row {
    id,
    claimant: db.name_of(filed.claimant_id),
    session: Heading(db, filed.session_id),
    part: filed.part,
    part_key: instruments.key(filed.part),
    songs: db.tracks(filed.session_id, filed.songs),
    granted: db.tracks(filed.session_id, filed.granted()),
    made_at: filed.made_at,
    status: filed.status,
    tally: access.evidence_on(db, staff, id, filed).tally,
    witness_count: room.witnesses(db, filed.session_id, filed.claimant_id).size,
    has_rival: rivals.has_rival(filed, open),
    contested: db.tracks(filed.session_id, rivals.contested_songs(db, filed, open)),
    overlaps_credit: db.overlaps_others_credit(filed),
  }
}
