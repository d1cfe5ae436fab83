// The studio that the scenes are set in, and the steps that they share.
import calls { Edit, ExportCall, Seen }
import test_tabs { BrowserTab, css }
import server/scenarios { TestClient }
import ../share/parts { Instrument, InstrumentName, Part }
import ../share/sources { Source }
import ../share/tracks { Track }
import ./account { joined, signed_in }
import ./claims
import ./credits { Entry }
import ./decisions { Grounds }
import ./desk
import ./musicians { Match }
import ./people { id_of, invited }
import ./records { Name, Note, SessionDate, SessionDetails, SongIds, Verdict }
import ./review
import ./sessions
import ./statements { Answer }
import ./support { Tally }

// The archivist, and a session that she has entered.
pub data Studio { archivist: TestClient, session_id: Text }

pub fn Studio.new(details: SessionDetails, songs: Note = "") -> Studio {
  archivist = signed_in("archivist")
  session_id = archivist.send(Server.sessions.add(details, songs))
  Studio { archivist, session_id }
}

// For a scene that doesn't care about the session's other details.
pub fn open_studio(title: Str = "Last Bus", songs: Note = "") -> Studio {
  Studio(SessionDetails { title, date: SessionDate { year: 1968 } }, songs: songs)
}

pub const three_songs: Note = "Last Bus\nHold Your Corner\nPapine Version"

pub fn Studio.songs(self) -> List<Track> {
  @archivist.send(Server.sessions.sheet(@session_id)).songs
}

// The ids of the songs that have these numbers now.
pub fn Studio.song_ids(self, numbers: [Int]) -> List<Text> {
  if numbers.is_empty() { return [] }
  tracks = @songs()
  numbers.map(number => copy tracks[number - 1].id)
}

// Here and below, `songs` are numbers.
pub fn Studio.credit(
  self,
  name: Str,
  instrument: Instrument,
  on_word_of: List<Name> = [],
  songs: List<Int> = [],
) {
  source = if on_word_of.is_empty() { Source.session_book } else { Source.word }
  @archivist.send(Server.credits.add(@session_id, Entry {
    name,
    part: Part(instrument),
    source,
    on_word_of,
    songs: @song_ids(songs),
  }))
}

pub fn Studio.address(self) -> Text { "/sessions/{@session_id}" }

pub fn Studio.review_address(self, instrument: Instrument) -> Text {
  "/desk/{@session_id}/{instrument.name}"
}

pub fn unmatched(name: Str) -> Seen<Match> { Seen.of(Match { name, account_id: none }) }

pub fn Studio.match_name(self, name: Str, account: Str) {
  @archivist.send(Server.musicians.set_match(unmatched(name), id_of(@archivist, account)))
}

// Someone who joins, and is credited and matched under the same name.
pub fn Studio.player(
  self,
  name: Str,
  instrument: Instrument,
  on_word_of: List<Name> = [],
  songs: List<Int> = [],
) -> TestClient {
  client = joined(name)
  @credit(name, instrument, on_word_of: on_word_of, songs: songs)
  @match_name(name, name)
  client
}

// A player who has a full name. Their address is their first name's.
pub fn musician(name: Str) -> TestClient { invited(name).0 }

// Returns the claim's id.
pub fn Studio.claim_by(
  self,
  claimant: TestClient,
  instrument: Instrument,
  called: Str = "",
  songs: List<Int> = [],
) -> Text {
  part = Part { instrument, name: InstrumentName.of(called) else never }
  claimant.send(Server.claims.make(@session_id, part, "I was there.", @song_ids(songs)))
}

// The call that gives a witness's first answer to a claim.
pub fn answering(
  claim_id: Str,
  verdict: Verdict,
  words: Str = "",
  songs: SongIds = [],
) -> ExportCall<Answer?> {
  Server.statements.answer(claim_id, Edit<Answer?>.of(none, Answer { verdict, words, songs }))
}

pub fn confirm(witness: TestClient, claim_id: Str) {
  _ = witness.send(answering(claim_id, :confirm))
}

// Gives or changes the witness's answer.
pub fn Studio.confirm_songs(self, witness: TestClient, claim_id: Str, songs: [Int]) {
  earlier =
    witness.send(Server.statements.questions()).first_where(it => it.claim_id == claim_id)?.answer
  change = Edit<Answer?>.of(earlier, Answer { verdict: :confirm, songs: @song_ids(songs) })
  _ = witness.send(Server.statements.answer(claim_id, change))
}

pub fn Studio.row(self, claim_id: Str) -> desk.Row {
  rows = @archivist.send(Server.desk.list(@session_id))
  rows.first_where(row => row.id == claim_id) else panic("it isn't on the desk")
}

pub fn Studio.tally(self, claim_id: Str) -> Tally { @row(claim_id).tally }

// What the archivist would see if she opened the claim now.
pub fn Studio.grounds(self, claim_id: Str) -> Seen<Grounds> {
  Seen.of(@archivist.send(Server.review.of_part(@session_id, @row(claim_id).part)).grounds)
}

pub fn Studio.accept(
  self,
  claim_id: Str,
  other_evidence: Str = "",
  on_word_of: List<Name> = [],
  songs: List<Int> = [],
  message: Str = "",
) {
  @archivist.send(
    Server.decisions.accept(
      claim_id,
      @grounds(claim_id),
      message,
      other_evidence,
      on_word_of,
      @song_ids(songs),
    )
  )
}

pub fn Studio.reopen(self, claim_id: Str) {
  @archivist.send(Server.decisions.reopen(claim_id, @grounds(claim_id)))
}

pub fn Studio.decline(self, claim_id: Str) {
  @archivist.send(Server.decisions.decline(claim_id, @grounds(claim_id), "No trace of it."))
}

// Who a sheet lists under each song, and then under "Songs not known".
pub fn sleeve(tab: BrowserTab) -> List<Text> {
  var found = List<Text>()
  for at, heading in tab.texts(css(".song-sheet h3")) {
    players = tab.texts(css(".song-sheet > div:nth-of-type({at + 1}) li"))
    found.push("{heading}: {players.join("; ")}")
  }

  found
}
