// What the witnesses said about a claim, and why each confirmation does or doesn't count.
import icons { Icon }
import locale
import ../../share/tracks { with_songs }
import ../../src/review { Case, Stake, Testimony }

// Who confirmed each of the songs.
pub view SongSupport(case: Case) {
  if case.songs.is_empty() { return }
  <ul class="song-support" aria-label="Songs">
    for track in case.songs {
      <li>
        <p class="row">
          <strong>{track.label()}</strong>
          if case.tally.supported.has(track.id) { <span class="badge success">"Supported"</span> }
        </p>
        <small class="muted">{confirmers_text(case, track.id)}</small>
      </li>
    }
  </ul>
}

fn confirmers_text(case: Case, song_id: Str) -> Text {
  names = case.testimony.filter(said => said.songs.has(song_id)).map(said => {
    if weight(said) is :counts { copy said.witness } else { "{said.witness} (not counted)" }
  })

  if names.is_empty() { "Nobody has confirmed it." } else { "Confirmed by {locale.list(names)}." }
}

pub view TestimonyList(case: Case) {
  <ul class="testimony">
    for said in case.testimony { <Statement said={said} claimant={case.claimant}/> }
    if case.status is :open and not case.silent.is_empty() {
      <li class="silent">
        <Icon name={icons.clock}/>
        <p class="muted">"No answer yet from {locale.list(case.silent)}."</p>
      </li>
    } else if case.testimony.is_empty() {
      <li class="silent">
        <Icon name={icons.user_x}/>
        <p class="muted">
          if case.status is :open {
            "There's nobody to ask, since no other player on this session is matched to an account."
          } else {
            "Nobody answered."
          }
        </p>
      </li>
    }
  </ul>
}

table Weight | label: Str {
  counts     | "Confirms independently"
  discounted | "Confirms, but isn't counted"
  disputes   | "Disputes"
  passes     | "Passes"
}

fn weight(said: Testimony) -> Weight {
  match said.verdict {
    :confirm => if said.standing is :independent { :counts } else { :discounted }
    :dispute => :disputes
    :pass => :passes
  }
}

view Statement(said: Testimony, claimant: Str) {
  <li class="weight-{weight(said).name}">
    match weight(said) {
      :counts => <Icon name={icons.circle_check}/>
      :discounted => <Icon name={icons.link}/>
      :disputes => <Icon name={icons.circle_x}/>
      :passes => <Icon name={icons.circle_minus}/>
    }
    <div>
      <p class="row">
        <strong>{said.witness}</strong><span class="weight">{weight(said).label}</span>
      </p>
      <small class="muted">{details(said)}</small>
      if not said.words.is_blank() { <p class="written said">{said.words}</p> }
      for caution in cautions(said, claimant) { <small class="caution">{caution}</small> }
    </div>
  </li>
}

fn details(said: Testimony) -> Text {
  verb = if said.revision > 1 { "changed" } else { "answered" }
  parts = said.parts.map(it => "Own credit: {with_songs(it.part.label(), it.songs)}")
  (parts + ["{verb} {locale.moment_date(said.at)}"]).join(" · ")
}

// ## What the archivist should know before she relies on a statement

fn cautions(said: Testimony, claimant: Str) -> List<Text> {
  var found = why_discounted(said, claimant)
  if weight(said) is :counts { found += voucher_cautions(said, claimant) }
  if said.has_claimants_name {
    found.push("They have the claimant's name. {check_accounts}")
  }

  if said.stake is some(stake) { found.push(stake_caution(stake)) }
  found
}

const check_accounts = "Check that this isn't one person with two accounts."

// This is empty for a witness who is independent.
fn why_discounted(said: Testimony, claimant: Str) -> List<Text> {
  var found = List<Text>()
  match said.standing {
    :relied_on_claimant => found.push("Their own credit rests on {claimant}'s word.")
    :not_credited => found.push("They're no longer credited on this session.")
    :is_claimant | :independent => {}
  }

  for name in said.near_names {
    found.push(
      "“{name}” is taken to be {claimant}. If it's someone else, match that name to their account."
    )
  }

  found
}

// Whose word the witness's own credit rests on, and how that might still be the claimant's.
fn voucher_cautions(said: Testimony, claimant: Str) -> List<Text> {
  if said.vouchers.is_empty() { return [] }
  names = locale.list(said.vouchers.map(it => copy it.name))
  var found: List<Text> = ["Their own credit rests on the word of {names}."]
  if not said.go_betweens.is_empty() {
    chain = said.go_betweens.join(", then ")
    found.push("That leads back to {claimant}'s word at second hand, through {chain}.")
  }

  for voucher in said.vouchers {
    if not voucher.has_account {
      found.push("If “{voucher.name}” is {claimant}, match that name before you decide.")
    } else if voucher.has_claimants_name {
      found.push("“{voucher.name}” has the claimant's name. {check_accounts}")
    }
  }

  found
}

table stake_caution(stake: Stake) -> Str {
  :holds_part  => "They're credited with this part themselves."
  :claims_part => "They're claiming this part too."
}
