fn sample_value(placeholder: Placeholder) -> Text {
  match (placeholder.source, placeholder.field[..]) {
    (:ancestor(0), "title") => "optics"
    (:ancestor(0), "code") => "101"
    (:ancestor(1), "title") => "light"
    (:ancestor(2), "title") => "waves"
    (:department, "name") => "physics"
    else => ""
  }
}

fn rendered(text: Str) -> Text {
  pattern = parse(text)
  base = match pattern.base {
    :root => ""
    :parent => "/p"
    :department => "/d"
  }

  pattern.render(base, pattern.placeholders.map(sample_value))
}

test rendered {
  `/about`                                  => "/about"
  `{parent}/{title}`                        => "/p/optics"
  `{department}/courses/phys{code}-{title}` => "/d/courses/phys101-optics"
  `/{department.name}/{parent.parent.title}/{parent.title}` => "/physics/waves/light"
  `/课程/{title}`                           => "/课程/optics"
  `/news/{year}/{title}`                    => "/news/optics"
  `/{year}-{title}-{year}-{code}`           => "/optics-101"
  `{parent}/{year}`                         => "/p/untitled"
}

test "a malformed pattern is refused" {
  expect parse(each("", "news", `{title}`, `{parent}`, `{parent}x/y`)) fails :bad_start
  expect parse(each("/", "/a//b", `{parent}/a/`)) fails :empty_segment
  expect parse(`/{title`) fails :unclosed_brace
  expect parse(each("/_api", "/News", "/a b", "/..", "/a}", "/a?b", "/é")) fails :bad_words
  expect parse(each(`/{}`, `/{a.b}`, `/{parent.}`, `/{department.parent.a}`)) fails :bad_placeholder
  expect parse(each(`/a/{parent}`, `/{parent.department}`)) fails :misplaced_address
}

test "a pattern lists the fields that it reads" {
  expect parse(`/{parent.a}/x{b}`).placeholders == [
    Placeholder { source: :ancestor(1), field: "a" },
    Placeholder { source: :ancestor(0), field: "b" },
  ]
}

test "no values can make an address that's malformed, or the service's own" (a: Text, b: Text) {
  address = parse(`/{a}/{a}{b}`).render("", [a, a, b])
  expect address.starts_with("/") and not address.contains("//") and not address.has('_')
  expect slug.normal_path(address) == address
}

// Random text rarely gets past a pattern's start, or puts a mark after a letter that keeps it.
const syntax: List<Text> = ["/", "-", ".", `{`, `}`, `{a}`, `{parent.a}`, "parent"]
const letters: List<Text> = ["a", "α", "ΐ", "ᾳ", "İ", "\u{1100}", "\u{1161}", "\u{fdfa}"]
const marks: List<Text> = ["\u{301}", "\u{316}", "\u{345}", "\u{34f}", "'"]
const fragments: List<Text> = syntax + letters + marks

fn joined(picks: [u8]) -> Text { picks.map(pick => fragments[pick % fragments.size]).join("") }

// The proofs suppose that none of this panics.
test "any pattern is refused, or gives an address in its usual spelling" (
  text: List<u8>,
  value: List<u8>,
) {
  pattern = try_parse("/{joined(text)}") else parse(`/α{a}{a}`)
  slugs = pattern.placeholders.map(_ => slug.shortened(joined(value)))
  address = pattern.render("", slugs)
  expect address.size > 1 and not address.contains("//") and not address.has('.')
  expect slug.normal_path(address) == address and slug.normal_path("{address}/") == address
}
