import random
import tasks
import server/scenarios
import server/test_db
import ./team {
  add_bug, add_fix, add_note, admin, advise, plan, public_view, publish, restrict, translate_advice,
  view, with_server,
}

with scenarios

fn add_draft() {
  plan("stable", ["128"])
  _ = add_fix(1, "stable/128")
  expect add_note("Hello", [1]) == 1
}

fn translate(locale: Str, text: Text, original: Text? = none) {
  team.translate(1, locale, text, original)
}

fn draft_in(locale: Str) -> Text { view("stable/128?locale={locale}").text_at("notes.0.text") }

fn public_in(locale: Str) -> Text {
  public_view("stable/128?locale={locale}").text_at("notes.0.text")
}

test "a reader gets the closest translation, or else the original" {
  with_server(() => {
    add_draft()
    translate("de", "Hallo")
    translate("de-CH", "Grüezi")
    asked: List<Text> = ["de", "DE-ch", "de-AT", "fr"]
    expect asked.map(locale => draft_in(locale)) == ["Hallo", "Grüezi", "Hallo", "Hello"]

    publish("stable/128")
    expect asked.map(locale => public_in(locale)) == ["Hallo", "Grüezi", "Hallo", "Hello"]
    expect public_view("stable/128?locale=de-AT").text_at("notes.0.locale") == "de"

    restrict(1, true)
    expect not public_view("stable/128?locale=de").contains("Hallo")
  })
}

test "a translation of words that have changed isn't shown or published" {
  with_server(() => {
    add_draft()
    translate("de", "Hallo")
    expect admin().patch("/notes/1", `{"text":"Goodbye"}`).status() == 200
    expect admin().get("/notes/1/translations").json_at("items.0.is_outdated") == "true"
    expect draft_in("de") == "Goodbye"

    publish("stable/128")
    expect public_in("de") == "Goodbye"
  })
}

test "publishing again adds a language, and never changes or erases one" {
  with_server(() => {
    add_draft()
    translate("de", "Hallo")
    publish("stable/128")

    translate("de", "Servus")
    expect admin().patch("/notes/1", `{"text":"Goodbye"}`).status() == 200
    translate("fr", "Bonjour", original: "Hello")
    translate("es", "Adiós")
    expect public_in("fr") == "Hello"

    publish("stable/128")
    expect admin().delete("/notes/1/translations/DE").status() == 204
    expect public_in("de") == "Hallo"
      and public_in("fr") == "Bonjour"
      and public_in("es") == "Hello"
    expect not team.database_allows("delete from published_translation")
    expect not team.database_allows("update published_translation set text = 'Other'")
  })
}

fn reword(text: Str) {
  expect admin().patch("/notes/1", json.object().put("text", text).finish()).status() == 200
}

fn listed() -> List<Text> {
  json.decode<List<Translation>>(admin().get("/notes/1/translations").json_at("items"))
    .map(entry => "{entry.locale} {entry.text}{if entry.is_outdated { ", outdated" } else { "" }}")
}

test "a late translation of published words leaves that of the current ones alone" {
  with_server(() => {
    add_draft()
    plan("beta", ["128"])
    team.land(1, "beta/128")
    reword("Old")
    publish("beta/128")
    reword("New")
    translate("de", "Neu")
    translate("de", "Alt", original: "Old")
    publish("beta/128")
    expect public_view("beta/128?locale=de").text_at("notes.0.text") == "Alt"
    expect draft_in("de") == "Neu" and listed() == ["de Neu"]

    expect admin().delete("/notes/1/translations/de").status() == 204
    expect public_view("beta/128?locale=de").text_at("notes.0.text") == "Alt"
    expect draft_in("de") == "New" and listed() == []
  })
}

test "the list has the last one stored of a language that the current words lack" {
  with_server(() => {
    add_draft()
    translate("de", "Eins", original: "One")
    translate("de", "Zwei", original: "Two")
    translate("fr", "Bonjour")
    expect listed() == ["de Zwei, outdated", "fr Bonjour"]

    translate("de", "Ein", original: "One")
    expect listed() == ["de Ein, outdated", "fr Bonjour"]

    reword("Two")
    expect listed() == ["de Zwei", "fr Bonjour, outdated"] and draft_in("de") == "Zwei"

    next = admin().get("/notes/1/translations?limit=1").text_at("next")
    expect admin().get("/notes/1/translations?limit=1&after={next}").text_at("items.0.locale")
      == "fr"
  })
}

test "translations that are sent at once leave one for each wording" {
  with_server(() => {
    add_draft()
    _ = simulate(only: [], () => {
      tasks.all(
        () => translate("de", "Hallo"),
        () => translate("de", "Servus"),
        () => translate("de", "Eins", original: "One"),
      )
    })

    expect listed() == ["de {draft_in("de")}"] and ["Hallo", "Servus"].has(draft_in("de"))
    expect test_db.rows("select text from translation").size == 2
  })
}

test "wordings are told apart however long or alike they are" {
  var rng = random.new(1), long = ""
  for _ in 0..4999 {
    long.push_char(Char.of(u32(0x4E00 + rng.below(20_000))) else panic("not CJK"))
  }

  wordings: List<Text> = [long + "a", long + "b", `A`, `\101`, `\x41`, `A\`, `A\\`, "a"]
  with_server(() => {
    add_draft()
    for at, words in wordings { translate("de", "Nummer {at}", original: words) }
    for at, words in wordings {
      reword(words)
      expect draft_in("de") == "Nummer {at}"
    }
  })
}

const old_translation: Sql = """
  insert into bug (id, title, is_restricted) values (1, 'A bug', false);
  insert into note (text) values ('Hello');
  insert into note_bug values (1, 1);
  insert into translation values (1, 'de', 'Hallo', 'Hello')
  """

test "a translation that an older build stored is kept, and counts as stored first" {
  team.with_old_rows(:before_wordings, [old_translation], () => {
    translate("de", "Eins", original: "One")
    expect listed() == ["de Hallo"]
    reword("Goodbye")
    expect listed() == ["de Eins, outdated"]
  })
}

test "translations need advice, and are deleted with it" {
  with_server(() => {
    add_bug(1)
    expect admin().get("/bugs/1/advice/translations").status() == 404
    expect admin().put("/bugs/1/advice/translations/de", `{"text":"Hallo"}`).status() == 404

    advise(1, "Hello")
    translate_advice(1, "de", "Hallo")
    expect admin().delete("/bugs/1/advice").status() == 204
    advise(1, "Hello")
    expect admin().get("/bugs/1/advice/translations").json_at("items") == "[]"
  })
}

// Makes a request of note 1's translations and of those of bug 1's advice.
fn expect_same_answer(method: Str, rest: Str, body: Str = "") {
  of_note = admin().call(method, "/notes/1/translations{rest}", body)
  of_advice = admin().call(method, "/bugs/1/advice/translations{rest}", body)
  expect of_advice.status() == of_note.status()
  if method == "GET" {
    expect of_advice.json_at("items") == of_note.json_at("items")
  }
}

const few_wordings: List<Text> = ["One", "Two", "Three"]
const tags: List<Text> = ["de", "DE", "de-AT", "fr", "de_AT"]

test "advice is translated just as a note is" {
  var rng = random.new(1)
  with_server(() => {
    add_bug(1)
    _ = add_note("One", [1])
    advise(1, "One")
    for turn in 0..120 {
      (words, tag) = (few_wordings[rng.below(few_wordings.size)], tags[rng.below(tags.size)])
      translation = json.object().put("text", "Nummer {turn}")
      match rng.below(7) {
        0 => {
          expect admin().patch("/notes/1", json.object().put("text", words).finish()).status()
            == 200
          advise(1, words)
        }
        1 => expect_same_answer("DELETE", "/{tag}")
        2 | 3 => expect_same_answer("PUT", "/{tag}", translation.finish())
        else => expect_same_answer("PUT", "/{tag}", translation.put("original", words).finish())
      }

      expect_same_answer("GET", "?limit={1 + turn % 4}")
    }
  })
}
