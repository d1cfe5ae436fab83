// How the songs of a claim or a credit are shown and chosen.
import calls
import locale
import ../../share/tracks { labels, songs_text, Track, with_songs }
import ../../src/room { Holder }

pub view Songs(tracks: List<Track>, granted: List<Track> = []) {
  <span class="songs">{songs_text(tracks)}</span>
  if not granted.is_empty() { <span class="granted">"Granted: {labels(granted)}"</span> }
}

pub fn holders_text(holders: [Holder]) -> Text {
  locale.list(holders.map(holder => with_songs(holder.name, holder.songs)))
}

// A box for each song. `on.change` is given all that are then ticked.
pub view SongBoxes(
  tracks: List<Track>,
  chosen: List<Text>,
  name: HtmlName? = none,
  on.change: List<Text>,
) {
  fn tick(id: Str, is_ticked: Bool) {
    ids = tracks.map(track => copy track.id)
    on.change(ids.filter(it => if it == id { is_ticked } else { chosen.has(it) }))
  }

  for track in tracks {
    <label>
      <input
        type="checkbox"
        name={name}
        value={track.id}
        checked={chosen.has(track.id)}
        on.change={tick(track.id, checked)}
      />
      {track.label()}
    </label>
  }
}

// The server takes an empty list for "Songs not known", so this stops a form that has said neither.
pub fn check_chosen(tracks: [Track], chosen: [Text], says_unknown: Bool) {
  if says_unknown or tracks.is_empty() or tracks.any(track => chosen.has(track.id)) { return }
  fail calls.invalid("Tick the songs, or “Songs not known”.")
}

pub view SongChoice(
  tracks: List<Track>,
  chosen: List<Text>,
  edit says_unknown: Bool,
  name: HtmlName? = none,
  on.change: List<Text>,
) {
  <SongBoxes
    tracks={tracks}
    chosen={chosen}
    name={name}
    on.change={
      @says_unknown = false
      on.change(value)
    }
  />
  <label>
    <input
      type="checkbox"
      checked={tracks.is_empty() or (@says_unknown and chosen.is_empty())}
      disabled={tracks.is_empty()}
      on.change={
        @says_unknown = checked
        on.change([])
      }
    />
    "Songs not known"
  </label>
}
