// The rows that the archive saves. A form shows the message that follows each `where`.
import codec
import fields
import sha256
import time
import server/store
import ../share/parts { Part }
import ../share/sources { Source }

pub type Name = Text
  where not it.is_blank() and it.char_count() <= 100, "Enter a name of up to 100 characters."

pub type Title = Text
  where not it.is_blank() and it.char_count() <= 120, "Enter a title of up to 120 characters."

pub type Line = Text where it.char_count() <= 200, "Keep this to 200 characters."
pub type Note = Text where it.char_count() <= 2_000, "Keep this to 2,000 characters."
pub type Year = Int where 1900 <= it <= 9999, "Enter the year in full, as in 1968."
pub type Month = Int where 1 <= it <= 12, "Choose a month."
pub type Day = Int where 1 <= it <= 31, "Enter a day from 1 to 31."

// Old paperwork often gives only the year, or the year and the month.
pub data SessionDate { year: Year, month: Month? = none, day: Day? = none }

pub SessionDate is fields.Fields

// The first day that this could mean. It's none for 30 February, or for a day with no month.
pub fn SessionDate.first_day(self) -> time.Date? {
  if @month is none and @day is not none { return none }
  time.Date.of(@year, @month else 1, @day else 1)
}

// A date with parts missing sorts before the fuller dates that it could stand for.
pub fn SessionDate.sort_key(self) -> (Int, Int, Int) { (@year, @month else 0, @day else 0) }

// `reference` says where the tape is kept.
pub data SessionDetails {
  title: Title,
  artist: Line = "",
  date: SessionDate,
  producer: Line = "",
  reference: Line = "",
  notes: Note = "",
}

// A song keeps its id whatever becomes of its title or place, and no later song is given that id.
// A title is only longer than a Title if an earlier release saved it.
pub data Song { key id: Text, title: Text }

// The ids of some of a session's songs. A claim or a credit has none if its songs aren't known.
pub type SongIds = List<Text>

// `entered_by` is an account id, and stays on the server.
pub data Session { details: SessionDetails, entered_by: Text, songs: List<Song> = [] }

pub Session is store.Row {
  version = 2

  // This isn't told the session's id, so a digest of the row sets its songs apart from another's.
  fn upgrade(take earlier: SessionV1) -> Session {
    DetailsV1 { title, artist, date, producer, reference, songs, notes } = earlier.details
    row = "{title}\n{artist}\n{date.sort_key()}\n{producer}\n{reference}\n{songs}\n{notes}"
    digest = codec.hex(sha256.sha256(row)[..8])
    var listed = List<Song>()
    for at, line in songs.lines() {
      if not line.is_blank() { listed.push(Song { id: "{digest}-{at}", title: line }) }
    }

    Session {
      details: SessionDetails { title, artist, date, producer, reference, notes },
      entered_by: earlier.entered_by,
      songs: listed,
    }
  }
}

// A session as it was saved while `songs` had one title on each line.
data SessionV1 { details: DetailsV1, entered_by: Text }

pub SessionV1 is store.Row

data DetailsV1 {
  title: Title,
  artist: Line = "",
  date: SessionDate,
  producer: Line = "",
  reference: Line = "",
  songs: Note = "",
  notes: Note = "",
}

// A credit that the archivist already knew of. `on_word_of` names those whose word it rests on.
pub type Credit {
  pub name: Name,
  pub part: Part,
  pub source: Source,
  on_word_of: List<Name> = [],
  pub songs: SongIds = [],
}

pub Credit is store.Row

pub fn Credit.new(
  name: Name,
  part: Part,
  source: Source,
  on_word_of: List<Name> = [],
  songs: SongIds = [],
) -> Credit {
  Credit { name, part, source, on_word_of, songs }
}

// main.stet lists the only ways to this.
pub fn Credit.vouchers(self) -> [Name] {
  // The code and brief.stet both call this, so only this claim would notice a name left out.
  claim result == @on_word_of

  @on_word_of
}

pub type Status = open | withdrawn | accepted | declined

// The claimant reads `message`. Only archivists read `other_evidence`, which says why a claim was
// accepted without two independent confirmations. `on_word_of` names those whose word that rests
// on.
pub type Decision {
  pub archivist_id: Text,
  pub at: Moment,
  pub message: Note,
  pub other_evidence: Note = "",
  on_word_of: List<Name> = [],
  pub granted: SongIds = [],
} where on_word_of.is_empty() or not other_evidence.is_blank()

pub Decision is store.Row

pub fn Decision.new(
  archivist_id: Text,
  at: Moment,
  message: Note,
  other_evidence: Note = "",
  on_word_of: List<Name> = [],
  granted: SongIds = [],
) -> Decision {
  require on_word_of.is_empty() or not other_evidence.is_blank()

  Decision { archivist_id, at, message, other_evidence, on_word_of, granted }
}

// A musician's request to be credited. `story` is what they remember of the day.
pub data Claim {
  session_id: Text,
  claimant_id: Text,
  part: Part,
  story: Note,
  made_at: Moment,
  status: Status = :open,
  decision: Decision? = none,
  songs: SongIds = [],
} where (decision is not none) == (status is :accepted | :declined)

// All that a witness reads before they answer.
pub fn Claim.wording(self) -> (Text, Text, Part, SongIds, Text, Moment) {
  (@session_id, @claimant_id, @part, @songs, @story, @made_at)
}

// The songs of the credit that it gives, once it's accepted.
pub fn Claim.granted(self) -> SongIds { @decision?.granted else [] }

pub fn Claim.stands(self) -> Bool { @status is :open | :accepted }

// Those whose word the archivist accepted it on. main.stet lists the only ways to this.
pub fn Claim.vouchers(self) -> List<Name> {
  claim every name: Name {
    result.has(name) == (@decision is some(decision) and decision.on_word_of.has(name))
  }

  @decision?.on_word_of else []
}

// The last reminder about a claim, as its claimant may see it. `asked` names all who were its
// witnesses then, whether or not they had answered.
pub data Reminder { at: Moment, asked: List<Text> }

// The witnesses that a reminder went to. That shows who had answered, so main.stet lists the only
// way to their names.
pub type Recipients { witnesses: List<Text> }

pub Recipients is store.Row

pub fn Recipients.new(witnesses: List<Text>) -> Recipients { Recipients { witnesses } }
pub fn Recipients.names(self) -> List<Text> { @witnesses }

pub type Verdict = confirm | dispute | pass

// A witness's answer to a claim. `revision` goes up each time that they change it. `songs` are
// those that they confirm, of a claim that names some.
pub data Statement {
  verdict: Verdict,
  words: Note,
  at: Moment,
  revision: Int = 1,
  songs: SongIds = [],
}
