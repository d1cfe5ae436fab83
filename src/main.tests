// Scenes run the real main on a simulated network, disk and clock.
import test_tabs
import server/scenarios
import ./account { joined, signed_in }  // so that stet eval has them
import ./busy_week { busy_week }

// Starts the server and runs a scene.
pub fn play(scene: fn()) {
  settings: [Str] = [
    "ADMIN_EMAIL=archivist@example.com",
    "ADMIN_PASSWORD=a-password",
    "SMTP={scenarios.mail_relay_address("smtp")}",
    "MAIL_FROM=app@example.com",
    "SITE_URL=https://app.example",
  ]

  scenarios.run(main, settings: settings, scene)
}

test "clicking at random breaks no screen, for the archivist or a player"
    with scenarios, test_tabs {
  set_time_limit(3m)
  play(() => {
    week = busy_week()
    for client in [copy week.studio.archivist, copy week.witness] {
      client.open_tab(week.studio.address()).run_random_steps(100)
    }
  })
}
