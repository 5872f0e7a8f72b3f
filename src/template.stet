// Puts a label's data into its design's strings. {name} stands for a value, and {{ and }} for
// braces. A value goes in just as it is, even if it has braces of its own.

pub type Values = Map<Text, Text>

pub type TemplateError = stray_brace | no_value(name: Text)

pub TemplateError is Shown {
  fn text(self) -> Text {
    match self {
      :stray_brace => "has a stray brace. To print one, double it"
      :no_value(name) => "needs \{{name}}, which isn't in the data"
    }
  }
}

const braces = ascii_set(`{}`)

type Part = fixed(Str) | name(Str)

// Returns a template's first part, and what follows it.
fn first_part(template: Str) -> (Part, Str) {
  at = template.find_in(braces) else template.size
  if at > 0 { return (:fixed(template[..at]), template[at..]) }
  if template.starts_with(`{{`) or template.starts_with(`}}`) {
    return (:fixed(template[..1]), template[2..])
  }

  opened = template.strip_prefix(`{`) else fail TemplateError.stray_brace
  (name, some(rest)) = opened.cut('}') else fail TemplateError.stray_brace
  (:name(name), rest)
}

pub fn fill(template: Str, values: Values) -> Text {
  var filled = "", rest = template
  while not rest.is_empty() {
    (part, after) = first_part(rest)
    match part {
      :fixed(text) => filled.add(text)
      :name(name) => filled.add(values.get(name) else fail TemplateError.no_value(name))
    }

    rest = after
  }

  filled
}

// Returns the template cut at each name, so there's one more stretch than there are names. Braces
// stay doubled. It fails just as `fill` would with values for these names.
pub fn fixed_stretches(template: Str, names: Set<Text>) -> List<Str> {
  from template

  var stretches = List<Str>(), since_name = template, rest = template
  while not rest.is_empty() {
    (part, after) = first_part(rest)
    if part is :name(name) {
      if not names.has(name) { fail TemplateError.no_value(name) }
      stretches.push(since_name[..since_name.size - rest.size])
      since_name = after
    }

    rest = after
  }

  stretches.push(since_name)
  stretches
}
