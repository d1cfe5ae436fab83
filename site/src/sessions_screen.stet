// The catalog of sessions.
import ../../src/sessions
import ./layout { Shell }

view SessionsScreen() at "/" in Shell {
  live listed = await Server.sessions.list()

  <h1>"Sessions"</h1>
  <ul class="list">
    for session in @listed { <li>{session.title}</li> }
  </ul>
}
