// An app is sent its audience's text as it was written, and no hint of anything else.
import server/scenarios { close, wait, write_bytes }
import /src/bare_world { BareWorld }
import /src/entries { Audience, Entry }
import /src/main { with_server }
import /src/model { AppCopy }
import /src/samples { word }
import ./helpers/as_app { apply_steps, entry_step }
import ./helpers/as_editor { put, put_line, send_random_edit, sign_in_editor }
import ./helpers/connection { receive, send, sign_in }

with scenarios

test "an app gets what's stored, and then each change as it's saved" {
  with_server(() => {
    expect put(word(1, "wai")) == "OK 1"
    sign_in("app", "school", "kura")
    expect send("app", "FOLLOW") == "OK 0\n{entry_step(1, 1, "wai")}\nPAUSE 1 1"

    wait(2h)
    close("editor")
    sign_in_editor("editor")
    expect put(word(2, "ahi", [:public, :archive])) == "OK 1"
    expect receive("app") == ""
    expect put(word(1, "wai", [:archive], revision: 1)) == "OK 2"
    expect receive("app") == `STEP 2 {"type":"remove","id":1}` + "\nPAUSE 2 2"
  })
}

test "spelling arrives unchanged, however it's composed and wherever TCP splits it" {
  with_server(() => {
    spellings = ["Māori", "Ma\u{304}ori", "Maaori", "Maori", "Mäori", " ĀĒĪŌŪ āēīōū ", "ḵāi"]
    sign_in("app", "public", "site")
    _ = send("app", "FOLLOW")
    for i, spelling in spellings {
      line = "{put_line(word(i + 1, spelling))}\n"
      for byte in line.bytes[..line.size - 1] { _ = write_bytes("editor", [byte], 1ms) }
      expect send("editor", "") == "OK 1"
      expect receive("app").lines()[0] == entry_step(i + 1, i + 1, spelling)
    }

    expect send("editor", put_line(word(9, "kōrero")).replace("ō", `\u014d`)) == "OK 1"
    expect receive("app").lines()[0] == entry_step(8, 9, "kōrero")
  })
}

test "any text arrives unchanged and in one line, even if it looks like a step" (
  headword: entries.Headword,
  text: entries.SenseText,
) {
  with_server(() => {
    texts: List<entries.SenseText> = [text, "ā\r\nSTEP 2 " + `{"type":"remove","id":1}` + "\u{0}\\"]
    expect put(word(1, headword, senses: texts)) == "OK 1"
    sign_in("app", "school", "kura")
    feed = send("app", "FOLLOW")
    expect feed.lines().size == 3 and not feed.contains("\r")

    var app = AppCopy {}
    apply_steps(edit app, feed)
    expect app.texts.get(1) == [Text(headword), Text(texts[0]), Text(texts[1])]
  })
}

test "an app is sent the same bytes as if nothing were hidden from it" (audience: Audience) {
  with_server(() => {
    sign_in("app", audience.name, ["kura", "site", "vault"][Int(audience)])
    expect send("app", "FOLLOW") == "OK 0\nPAUSE 0 0"

    var records = Map<Int, Entry>(), bare = BareWorld(audience)
    for _ in 0..12 {
      edited = send_random_edit(edit records)
      reached = bare.latest()
      bare.follow(records, edited)
      expect receive("app") == if bare.latest() == reached { "" } else { bare.lines_after(reached) }
    }

    expect send("app", "FOLLOW 0") == "OK 0\n{bare.lines_after(0)}"
  })
}
