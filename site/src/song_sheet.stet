// Each song with its players and parts. It's all that a printout of the session has, under its
// heading.
import icons { Icon }
import ../../share/tracks { Track }
import ../../src/credits { Listed }

pub view SongSheet(tracks: List<Track>, credits: List<Listed>) {
  live apart = credits.filter(listed => listed.songs.is_empty())

  if tracks.is_empty() and credits.is_empty() { return }
  <section class="stack song-sheet" aria-label="Song by song">
    <header class="row">
      <h2>"Song by song"</h2>
      <button class="end" on.click={Window.print()}><Icon name={icons.printer}/>"Print"</button>
    </header>
    for track in tracks {
      <div class="track">
        <h3>{track.heading()}</h3>
        <Players credits={credits.filter(listed => listed.songs.any(song => song.id == track.id))}/>
      </div>
    }
    if not @apart.is_empty() {
      <div class="apart"><h3>"Songs not known"</h3><Players credits={@apart}/></div>
    }
  </section>
}

view Players(credits: List<Listed>) {
  if credits.is_empty() {
    <p class="muted">"Nobody is credited on this song yet."</p>
  } else {
    <ul>
      for listed in credits {
        <li>"{listed.name}, " <em>{listed.part.in_sentence()}</em></li>
      }
    </ul>
  }
}
