// Scenes run the real main on a simulated network, disk and clock.
import server/scenarios { kill, start }
import ./history
import ./scenes/team { sample_team }
import ./workarounds

// Starts the server on a disk that has `files`, and runs a scene.
pub fn play(files: [(Str, [u8])] = [], scene: fn()) {
  settings: [Str] = [
    "ADMIN_EMAIL=admin@example.com",
    "ADMIN_PASSWORD=a-password",
    "SMTP={scenarios.mail_relay_address("smtp")}",
    "MAIL_FROM=app@example.com",
    "SITE_URL=https://app.example",
  ]

  scenarios.run(main, settings: settings, files: files, scene)
}

test "the register and its history are the same after the server is killed" with scenarios {
  play(() => {
    ann = sample_team().ann
    before = (ann.send(Server.workarounds.list()), ann.send(Server.history.page(none)))
    kill()
    start([])
    expect (ann.send(Server.workarounds.list()), ann.send(Server.history.page(none))) == before
  })
}
