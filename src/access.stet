// Who is on a connection. Each role has its own tokens, and a client names the role that it
// expects, so an app that's given another audience's token by mistake is refused.
import net
import settings
import server/auth_throttle
import server/config { Tokens }
import ./entries { Audience }
import ./rejection { Rejection }

pub type Keyring { editor: Tokens, school: Tokens, public: Tokens, archive: Tokens }

// Only `sign_in` creates these, so code that takes one can't be reached without a token.
pub check Editor {}
pub check App { pub audience: Audience, pub name: Text }

// Apps of two audiences may have the same name.
pub fn App.key(self) -> Text { "{@audience} {@name}" }

pub type Client = editor(Editor) | app(App)

pub fn read_keyring() -> Keyring {
  editor = config.tokens_from_env("EDITOR_TOKENS")
  school = optional_tokens("SCHOOL_TOKENS")
  public = optional_tokens("PUBLIC_TOKENS")
  archive = optional_tokens("ARCHIVE_TOKENS")

  is_shared = editor.overlaps(school)
    or editor.overlaps(public)
    or editor.overlaps(archive)
    or school.overlaps(public)
    or school.overlaps(archive)
    or public.overlaps(archive)
  if is_shared {
    fail config.exit_error(2, "the same token is listed for two roles")
  }

  Keyring { editor, school, public, archive }
}

fn optional_tokens(setting: Literal) -> Tokens {
  if settings.has(setting) { config.tokens_from_env(setting) } else { config.empty_tokens() }
}

// Returns the names of an audience's apps, in order.
pub fn Keyring.apps(self, audience: Audience) -> List<Text> {
  @tokens_of(audience).names().sorted()
}

fn Keyring.tokens_of(self, audience: Audience) -> read Tokens {
  match audience {
    :school => @school
    :public => @public
    :archive => @archive
  }
}

// Checks a connection's first line, which is `HELLO role token`.
pub fn Keyring.sign_in(self, socket: net.Conn, line: [u8]) -> Client {
  ["HELLO", role, token] =
    (line.utf8() else fail Rejection.denied).words().list() else fail Rejection.denied

  if role == "editor" {
    _ = owner_of(token, @editor, socket)
    return :editor(Editor {})
  }

  audience = Audience.from_name(role) else fail Rejection.denied
  :app(App { audience, name: owner_of(token, @tokens_of(audience), socket) })
}

fn owner_of(token: Str, tokens: Tokens, socket: net.Conn) -> Text {
  match auth_throttle.verify_token_text(socket, token, tokens) {
    :valid(name) => name
    :invalid => fail Rejection.denied
    :try_later => fail Rejection.busy
  }
}
