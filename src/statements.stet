// The claims that a witness is asked about, and their answers.
import calls { Edit }
import server/backend { Now, User }
import server/private_rows { Private }
import ../share/parts { Part }
import ../share/tracks { Track }
import ./access
import ./brief
import ./records { Claim, Note, SongIds, Statement, Status, Verdict }
import ./room
import ./room { Holder, Played }
import ./sessions { Heading }
import ./songs { check_claimed }
import ./state { State }

pub data Answer { verdict: Verdict, words: Note = "", songs: SongIds = [] }

// A claim as a witness sees it, with their own answer and nobody else's. It doesn't say whether
// their confirmation counts, since that could tell them that the claimant once spoke for them.
pub data Question {
  key claim_id: Text,
  session: Heading,
  claimant: Text,
  part: Part,
  songs: List<Track>,
  granted: List<Track>,
  story: Text,
  status: Status,
  own_parts: List<Played>,
  holders: List<Holder>,
  answer: Answer?,
  may_answer: Bool,
}

// Gives the oldest first, since those have waited longest.
export query questions(user: User, db: State) -> List<Question> {
  claim if succeeds {
    every id: Text {
      (any it in result { it.claim_id == id }) == brief.is_shown_to(db, id, user.id)
    }
  }

  access.claims_asked_of(db, user)
    .map(((id, filed)) => question(db, user, id, filed, access.own_statement(db, user, id)))
}

fn question(db: State, user: User, claim_id: Str, filed: Claim, own: Statement?) -> Question {
  claim if succeeds { result.claim_id == claim_id }
  claim never uses State.claims_on

  Question {
    claim_id,
    session: Heading(db, filed.session_id),
    claimant: db.name_of(filed.claimant_id),
    part: filed.part,
    songs: db.tracks(filed.session_id, filed.songs),
    granted: db.tracks(filed.session_id, filed.granted()),
    story: filed.story,
    status: filed.status,
    own_parts: room.parts_of(db, filed.session_id, user.id),
    holders: room.holders(db, filed),
    answer: own.map(answer_in),
    may_answer: access.answer_refusal(db, user.id, filed) is none,
  }
}

fn answer_in(statement: Statement) -> Answer {
  Answer { verdict: statement.verdict, words: statement.words, songs: statement.songs }
}

// A first answer is an edit of none, so it can't overwrite one that was sent from another device.
export mutation answer(
  user: User,
  edit db: State,
  now: Now,
  claim_id: Text,
  change: Edit<Answer?>,
) -> Answer? {
  // An answer leaves no trace outside the statements, which secrecy.stet shows that others can't
  // see.
  claim identical(db, State { ..old db, statements: db.statements })

  // What the archivist will read is what the witness sent, and is told was saved.
  claim if succeeds {
    brief.statement(db, claim_id, user.id) is some(said)
      and result == some(Answer { verdict: said.verdict, words: said.words, songs: said.songs })
      and (change.over(access.own_statement(old db, user, claim_id).map(answer_in)) catch _ {
        none
      }) is some(sent)
      and said.verdict == sent.verdict
      and said.words == sent.words
      and (if said.verdict is :confirm { said.songs == sent.songs } else { said.songs.is_empty() })
  }

  claim if succeeds and result is some(saved) and saved.verdict is :confirm {
    db.claims.row(claim_id) is some(it) and brief.is_choice_of(saved.songs, it.songs)
  }

  filed = access.claim_to_answer(db, user, claim_id)
  earlier = access.own_statement(db, user, claim_id)
  Answer { verdict, words, songs: ticked } =
    change.over(earlier.map(answer_in)) else fail calls.invalid("Choose one of the three answers.")

  if verdict is :dispute and words.is_blank() {
    fail calls.invalid("Tell the archivist what you remember differently.")
  }

  // A form still holds its ticks after its witness has turned to a dispute or a pass.
  if verdict is :confirm { check_claimed(filed, ticked) }
  songs: SongIds = if verdict is :confirm { ticked } else { [] }
  statement = Statement { verdict, words, songs, at: now, revision: (earlier?.revision else 0) + 1 }
  db.statements.put((claim_id, user.id), Private(user.id, statement))
  answer_in(statement)
}
