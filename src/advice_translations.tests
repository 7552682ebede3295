import json
import random
import server/scenarios
import ./team { add_bug, add_note, admin, advise, translate_advice, with_server }

with scenarios

test "translations need advice, and are deleted with it" {
  with_server(() => {
    add_bug(1)
    expect admin().get("/bugs/1/advice/translations").status() == 404
    expect admin().put("/bugs/1/advice/translations/de", `{"text":"Hallo"}`).status() == 404

    advise(1, "Hello")
    translate_advice(1, "de", "Hallo")
    expect admin().delete("/bugs/1/advice").status() == 204
    advise(1, "Hello")
    expect admin().get("/bugs/1/advice/translations").json_at("items") == "[]"
  })
}

// Makes a request of note 1's translations and of those of bug 1's advice.
fn expect_same_answer(method: Str, rest: Str, body: Str = "") {
  of_note = admin().call(method, "/notes/1/translations{rest}", body)
  of_advice = admin().call(method, "/bugs/1/advice/translations{rest}", body)
  expect of_advice.status() == of_note.status()
  if method == "GET" {
    expect of_advice.json_at("items") == of_note.json_at("items")
  }
}

const wordings: List<Text> = ["One", "Two", "Three"]
const tags: List<Text> = ["de", "DE", "de-AT", "fr", "de_AT"]

test "advice is translated just as a note is" {
  var rng = random.new(1)
  with_server(() => {
    add_bug(1)
    _ = add_note("One", [1])
    advise(1, "One")
    for turn in 0..120 {
      (words, tag) = (wordings[rng.below(wordings.size)], tags[rng.below(tags.size)])
      translation = json.object().put("text", "Nummer {turn}")
      match rng.below(7) {
        0 => {
          expect admin().patch("/notes/1", json.object().put("text", words).finish()).status()
            == 200
          advise(1, words)
        }
        1 => expect_same_answer("DELETE", "/{tag}")
        2 | 3 => expect_same_answer("PUT", "/{tag}", translation.finish())
        else => expect_same_answer("PUT", "/{tag}", translation.put("original", words).finish())
      }

      expect_same_answer("GET", "?limit={1 + turn % 4}")
    }
  })
}
