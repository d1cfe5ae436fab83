// Where the archivist adds, retitles, reorders and removes a session's songs.
import calls
import editing { Draft }
import icons { Icon }
import extra/sortable { Sortable }
import widgets/dialog
import widgets/menus
import ../../share/tracks { Track }
import ../../src/records { Song }
import ../../src/songs
import ./layout { Field }

pub view SongEditor(session_id: Text, tracks: List<Track>) {
  // A dropped song stays where it was put while the server is asked.
  live shown =
    moved(tracks, Server.songs.move.pending.map(it => (copy it.args.id, copy it.args.before)))

  <div class="stack song-editor">
    <Sortable
      items={@shown}
      id={track => copy track.id}
      name={track => track.label()}
      label="Songs"
      by_handle_only={true}
      on.move={Server.songs.move(session_id, value.id, value.before)}
    >
      view row(track) { <SongRow session_id={session_id} track={track}/> }
    </Sortable>
    <form
      on.submit={
        await Server.songs.add(session_id, form)
        form.reset()
      }
    >
      <Field label="Another song" name="title" autocomplete="off"/>
      <button><Icon name={icons.plus}/>"Add the song"</button>
    </form>
  </div>
}

fn moved(take order: List<Track>, moves: [(Text, Text?)]) -> List<Track> {
  for (id, before) in moves {
    track = order.remove(order.find_where(it => it.id == id) else continue)
    order.insert(order.find_where(it => it.id == before) else order.size, track)
  }

  order
}

view SongRow(session_id: Text, track: Track) {
  live decision = calls.deciding_on(Song { id: track.id, title: track.title })
  var is_editing = false

  action remove() {
    skip if running

    question = "Remove song {track.label()} from this session?"
    if await dialog.confirm(question, accept: "Remove song", is_destructive: true) {
      await Server.songs.remove(session_id, @decision.seen)
    }
  }

  <span class="song">{track.heading()}</span>
  <menus.Menu class="ghost icon" aria-label="Change song {track.label()}">
    view label() { <Icon name={icons.ellipsis}/> }
    <menus.MenuItem on.click={@is_editing = true}>"Retitle this song"</menus.MenuItem>
    <menus.MenuItem on.click={remove()}>"Remove this song"</menus.MenuItem>
  </menus.Menu>
  if @is_editing {
    <RetitleDialog session_id={session_id} track={track} on.close={@is_editing = false}/>
  }
}

view RetitleDialog(session_id: Text, track: Track, on.close) {
  var draft = Draft.of(track.title)

  <dialog.AlertDialog class="roomy" aria-label="Retitle this song" on.close={on.close()}>
    <form
      edits={edit @draft}
      key={track.id}
      on.submit={
        await Server.songs.retitle(session_id, track.id, form)
        on.close()
      }
    >
      <h2>"Retitle song {track.number}"</h2>
      <Field
        label="Title"
        hint="Its claims, statements and credits stay with it."
        value={edit @draft}
        autofocus
      />
      <footer>
        <button type="button" on.click={on.close()}>"Cancel"</button>
        <button class="primary">"Save title"</button>
      </footer>
    </form>
  </dialog.AlertDialog>
}
