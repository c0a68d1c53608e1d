// The words of a line that have the form key=value.
import ./values { Mistake, expected }

pub type Fields { by_key: Map<Text, Text> }

// An unknown or repeated key is refused, so that a misspelling can't fall back to a default.
pub fn Fields.new(words: [Str], keys: [Str]) -> Fields {
  var by_key = Map<Text, Text>()
  for word in words {
    (key, some(value)) = word.cut('=') else fail expected("key=value", word)
    if not keys.has(key) { fail expected("one of {keys.join(", ")}", key) }
    if by_key.has(key) { fail Mistake { message: "{key}= is given twice" } }
    by_key[key] = value
  }

  Fields { by_key }
}

pub fn Fields.optional(self, key: Str) -> Text? { @by_key.get(key) }

pub fn Fields.required(self, key: Str) -> Text {
  @optional(key) else fail Mistake { message: "{key}= is missing" }
}
