// Puts a label's data into its design's strings. {name} stands for a value, and {{ and }} for
// braces. A value goes in just as it is, even if it has braces of its own.

pub type Values = Map<Text, Text>

pub type TemplateError = stray_brace | no_value(name: Text)

pub TemplateError is Shown {
  fn text(self) -> Text {
    match self {
      :stray_brace => "has a stray brace. To print one, double it"
      :no_value(name) => "needs \{{name}}, which isn't in the data"
    }
  }
}

const braces = ascii_set(`{}`)

pub fn fill(template: Str, values: Values) -> Text {
  var filled = "", rest = template
  while rest.find_in(braces) is some(at) {
    filled.add(rest[..at])
    rest = rest[at..]
    if rest.starts_with(`{{`) or rest.starts_with(`}}`) {
      filled.add(rest[..1])
      rest = rest[2..]
      continue
    }

    opened = rest.strip_prefix(`{`) else fail TemplateError.stray_brace
    (name, some(after)) = opened.cut('}') else fail TemplateError.stray_brace
    filled.add(values.get(name) else fail TemplateError.no_value(name))
    rest = after
  }

  filled.add(rest)
  filled
}
