import unicode

fn sample_value(placeholder: Placeholder) -> Text {
  match (placeholder.source, placeholder.field[..]) {
    (:ancestor(0), "title") => "optics"
    (:ancestor(0), "code") => "101"
    (:ancestor(1), "title") => "light"
    (:ancestor(2), "title") => "waves"
    (:department, "name") => "physics"
    else => ""
  }
}

fn rendered(text: Str) -> Text {
  pattern = parse(text)
  base = match pattern.base {
    :root => ""
    :parent => "/p"
    :department => "/d"
  }

  pattern.render(base, pattern.placeholders.map(sample_value))
}

test rendered {
  `/about`                                  => "/about"
  `{parent}/{title}`                        => "/p/optics"
  `{department}/courses/phys{code}-{title}` => "/d/courses/phys101-optics"
  `/{department.name}/{parent.parent.title}/{parent.title}` => "/physics/waves/light"
  `/课程/{title}`                           => "/课程/optics"
  `/news/{year}/{title}`                    => "/news/optics"
  `/{year}-{title}-{year}-{code}`           => "/optics-101"
  `{parent}/{year}`                         => "/p/untitled"
}

test "a malformed pattern is refused" {
  expect parse(each("", "news", `{title}`, `{parent}`, `{parent}x/y`)) fails :bad_start
  expect parse(each("/", "/a//b", `{parent}/a/`)) fails :empty_segment
  expect parse(`/{title`) fails :unclosed_brace
  expect parse(each("/_api", "/News", "/a b", "/..", "/a}", "/a?b", "/É")) fails :bad_words
  expect parse(each(`/{}`, `/{a.b}`, `/{parent.}`, `/{department.parent.a}`)) fails :bad_placeholder
  expect parse(each(`/a/{parent}`, `/{parent.department}`)) fails :misplaced_address
}

fn address_from(word: Str) -> Text? { (try try_parse("/{word}")).render("", []) }

test "a word may have any letter or digit but a capital, and is spelled as a title is" {
  set_time_limit(120s)
  for code in 0..0x20000 {
    c = Char.of(u32(code)) else continue
    if c is '/' | '-' { continue }
    word = "é{c}ß"
    is_wanted = match unicode.category(c) {
      :lowercase_letter | :decimal_number => true
      :other_letter | :nonspacing_mark | :spacing_mark => not unicode.is_default_ignorable(c)
      :modifier_letter => unicode.lower(unicode.nfkd(word)) == unicode.nfkd(word)  // ʰ, but not ᴬ
      else => false
    }

    expect address_from(word) == if is_wanted { "/{slug.shortened(word)}" } else { none }
  }
}

// Saved patterns have such words, and have to go on giving the same addresses.
test "a word that's spelled as an address already is kept as it is" {
  set_time_limit(120s)
  for code in 0..0x20000 {
    c = Char.of(u32(code)) else continue
    for word in ["{c}", "α{c}", "{c}\u{316}"] {
      if slug.of(word) == word { expect address_from(word) == "/{word}" }
    }
  }

  expect address_from("a".repeat(299)) == "/{"a".repeat(299)}"
}

test address_from {
  "e\u{301}\u{323}s" => "/es"
  "ทำ"               => "/ท\u{e4d}\u{e32}"
  "\u{301}e"         => none
  "e-\u{301}"        => none
  "é1\u{301}"        => none
}

test "a pattern lists the fields that it reads" {
  expect parse(`/{parent.a}/x{b}`).placeholders == [
    Placeholder { source: :ancestor(1), field: "a" },
    Placeholder { source: :ancestor(0), field: "b" },
  ]
}

test "no values can make an address that's malformed, or the service's own" (a: Text, b: Text) {
  address = parse(`/{a}/{a}{b}`).render("", [a, a, b])
  expect address.starts_with("/") and not address.contains("//") and not address.has('_')
  expect slug.normal_path(address) == address
}

// Random text rarely gets past a pattern's start, or puts a mark after a letter that keeps it.
const syntax: List<Text> = ["/", "-", ".", `{`, `}`, `{a}`, `{parent.a}`, "parent"]
const letters: List<Text> = ["a", "α", "ΐ", "ᾳ", "İ", "\u{1100}", "\u{1161}", "\u{fdfa}"]
const marks: List<Text> = ["\u{301}", "\u{316}", "\u{345}", "\u{34f}", "'"]
const fragments: List<Text> = syntax + letters + marks

fn joined(picks: [u8]) -> Text { picks.map(pick => fragments[pick % fragments.size]).join("") }

// The proofs suppose that none of this panics.
test "any pattern is refused, or gives an address in its usual spelling" (
  text: List<u8>,
  value: List<u8>,
) {
  pattern = try_parse("/{joined(text)}") else parse(`/α{a}{a}`)
  slugs = pattern.placeholders.map(_ => slug.shortened(joined(value)))
  address = pattern.render("", slugs)
  expect address.size > 1 and not address.contains("//") and not address.has('.')
  expect slug.normal_path(address) == address and slug.normal_path("{address}/") == address
}
