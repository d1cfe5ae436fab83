// How much support a claim has. Only archivists are sent these figures.
import ../../src/records { Status }
import ../../src/support { Tally }
import ./session_parts { StatusBadge }

// Two lamps, like those over a studio's door, of which each independent confirmation lights one.
// If the claim names songs, the second only lights when they agree on one.
pub view Meter(tally: Tally, song_count: Int) {
  lit = if tally.is_ready { 2 } else { min(tally.confirmations, 1) }

  <span class="meter">
    <span class="lamps" aria-hidden="true">
      for lamp in 1..=2 { <i class.lit={lit >= lamp}></i> }
    </span>
    <span class="support">{support_text(tally, song_count)}</span>
  </span>
}

fn support_text(tally: Tally, song_count: Int) -> Text {
  var pieces: List<Text> = ["{tally.confirmations} independent"]
  if song_count > 0 {
    pieces.insert(0, "{tally.supported.size} of {song_count.with_noun("song", "songs")} supported")
  }

  if tally.discounted > 0 { pieces.push("{tally.discounted} not counted") }
  if tally.disputes > 0 { pieces.push(tally.disputes.with_noun("dispute", "disputes")) }
  pieces.join(" · ")
}

pub view StageBadge(status: Status, tally: Tally) {
  if status is not :open {
    <StatusBadge status={status}/>
  } else if tally.is_ready {
    <span class="badge success">"Ready for a decision"</span>
  } else {
    <span class="badge">"Gathering word"</span>
  }
}
