import server/scenarios
import ./team { add_fix, add_note, admin, plan, public_view, publish, restrict, view, with_server }

with scenarios

fn add_draft() {
  plan("stable", ["128"])
  _ = add_fix(1, "stable/128")
  expect add_note("Hello", [1]) == 1
}

fn translate(locale: Str, text: Wording, original: Wording? = none) {
  body = json.encode(NewTranslation { text, original })
  expect admin().put("/notes/1/translations/{locale}", body).status() == 204
}

fn draft_in(locale: Str) -> Text { view("stable/128?locale={locale}").text_at("notes.0.text") }

fn public_in(locale: Str) -> Text {
  public_view("stable/128?locale={locale}").text_at("notes.0.text")
}

test "a reader gets the closest translation, or else the original" {
  with_server(() => {
    add_draft()
    translate("de", "Hallo")
    translate("de-CH", "Grüezi")
    asked: List<Text> = ["de", "DE-ch", "de-AT", "fr"]
    expect asked.map(locale => draft_in(locale)) == ["Hallo", "Grüezi", "Hallo", "Hello"]

    publish("stable/128")
    expect asked.map(locale => public_in(locale)) == ["Hallo", "Grüezi", "Hallo", "Hello"]
    expect public_view("stable/128?locale=de-AT").text_at("notes.0.locale") == "de"

    restrict(1, true)
    expect not public_view("stable/128?locale=de").contains("Hallo")
  })
}

test "a translation of words that have changed isn't shown or published" {
  with_server(() => {
    add_draft()
    translate("de", "Hallo")
    expect admin().patch("/notes/1", `{"text":"Goodbye"}`).status() == 200
    expect admin().get("/notes/1/translations").json_at("items.0.is_outdated") == "true"
    expect draft_in("de") == "Goodbye"

    publish("stable/128")
    expect public_in("de") == "Goodbye"
  })
}

test "publishing again adds a language, and never changes or erases one" {
  with_server(() => {
    add_draft()
    translate("de", "Hallo")
    publish("stable/128")

    translate("de", "Servus")
    expect admin().patch("/notes/1", `{"text":"Goodbye"}`).status() == 200
    translate("fr", "Bonjour", original: "Hello")
    translate("es", "Adiós")
    expect public_in("fr") == "Hello"

    publish("stable/128")
    expect admin().delete("/notes/1/translations/DE").status() == 204
    expect public_in("de") == "Hallo"
      and public_in("fr") == "Bonjour"
      and public_in("es") == "Hello"
    expect not team.database_allows("delete from published_translation")
    expect not team.database_allows("update published_translation set text = 'Other'")
  })
}
