// Language tags, such as de, pt-BR or zh-Hant-TW.
import server/http

pub type Locale = Text where is_tag(it), "must be a language tag such as de or pt-BR"

fn is_tag(text: Str) -> Bool {
  text.size <= 64 and text.split('-').all(part => {
    1 <= part.size <= 8 and part.bytes.all(byte => byte.is_letter() or byte.is_digit())
  })
}

// Case means nothing in a tag, so one is stored and shown in lower case.
pub fn normalize(locale: Locale) -> Text { locale.lower_ascii() }

// The language that a reader asked for.
pub data Language is http.Query { locale: Locale? = none }

// The tags whose translations the reader can use: the one they asked for, and its shorter forms.
pub fn Language.tags(self) -> List<Text> {
  parts = normalize(@locale else return []).split('-').map(part => copy part)
  List.filled_by(parts.size, last => parts[..last + 1].join("-"))
}

expect Language { locale: "zh-Hant-TW" }.tags() == ["zh", "zh-hant", "zh-hant-tw"]
expect not is_tag(each("", "-", "de-", "de_AT", "dé", "languages"))
