// Scenes run the real main on a simulated network, disk and clock. Their other helpers are in
// helpers/.
import server/scenarios { kill, start }
import ./account
import ./helpers/accounts { maintainer }
import ./helpers/team { sample_team }
import ./history
import ./workarounds

// Starts the server on an empty disk, and runs a scene. `stet eval` starts its lines with this too,
// which it only does while the scene is the one parameter.
pub fn play(scene: fn()) { play_on([], scene) }

// `folder` is a data folder that an earlier release left, as `embed` gives it.
pub fn play_on(folder: [(Str, [u8])], scene: fn()) {
  settings: [Str] = [
    "ADMIN_EMAIL=admin@example.com",
    "ADMIN_PASSWORD=a-password",
    "SMTP={scenarios.mail_relay_address("smtp")}",
    "MAIL_FROM=app@example.com",
    "SITE_URL=https://app.example",
  ]

  paths = folder.map(it => "data/{it.0}")
  files = List.filled_by(folder.size, i => (paths[i][..], folder[i].1))
  scenarios.run(main, settings: settings, files: files, scene)
}

// Importing `maintainer` here also lets the lines of `stet eval src/main.stet` use it.
test "the settings add a maintainer who can sign in" with scenarios {
  play(() => { expect maintainer().send(Server.account.is_maintainer()) })
}

test "the register and its history are the same after the server is killed" with scenarios {
  play(() => {
    ann = sample_team().ann
    before = (ann.send(Server.workarounds.list()), ann.send(Server.history.page(none)))
    kill()
    start([])
    expect (ann.send(Server.workarounds.list()), ann.send(Server.history.page(none))) == before
  })
}
