// How a scene starts. Each runs the real main on a simulated network, disk and clock.
//
// The scenes about starting and stopping are here. The rest are in scenes/, with a file for each
// subject, and what they share is in scenes/helpers/ and samples.tests.
import server/scenarios { checkpoint, send_sigterm, start }
import ./scenes/helpers/as_editor { sign_in_editor }
import ./scenes/helpers/connection { send, sign_in }

with scenarios

const server_settings: List<Text> = [
  "--listen",
  "127.0.0.1:8090",
  "EDITOR_TOKENS=hine:secret-token-of-hine",
  "SCHOOL_TOKENS=kura:secret-token-of-kura,akonga:secret-token-of-akonga",
  "PUBLIC_TOKENS=site:secret-token-of-site",
  "ARCHIVE_TOKENS=vault:secret-token-of-vault",
]

// Starts the server, with an editor signed in on the connection "editor".
pub fn with_server(scenario: fn()) {
  scenarios.run(main, settings: server_settings, () => {
    sign_in_editor("editor")
    scenario()
  })
}

// Like `with_server`, with the app "kura" also signed in on the connection "app".
pub fn with_app(scenario: fn()) {
  with_server(() => {
    sign_in("app", "school", "kura")
    scenario()
  })
}

// Like `with_app`, with the app following its feed.
pub fn with_follower(scenario: fn()) {
  with_app(() => {
    expect send("app", "FOLLOW") == "OK 0\nPAUSE 0 0"
    scenario()
  })
}

// ## Starting and stopping

test "the server doesn't start if two roles share a token" {
  with_server(() => {
    (role, name) = each(("EDITOR", "hine"), ("SCHOOL", "kura"), ("PUBLIC", "site"))
    owner = each("hine", "kura", "site", "vault")
    if owner == name { return }

    send_sigterm()
    since = checkpoint()
    start(["{role}_TOKENS={name}:secret-token-of-{owner}"])
    expect since.exit_codes() == [2]
  })
}

test "a shutdown doesn't wait for an idle client" {
  with_server(() => {
    sign_in("app", "school", "kura")
    expect send("app", "FOLLOW") == "OK 0\nPAUSE 0 0"
    since = checkpoint()
    send_sigterm()
    expect since.exit_codes() == [0]
    expect checkpoint().at - since.at < 1000
  })
}
