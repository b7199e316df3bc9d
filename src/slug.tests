test of {
  "Physics & Astronomy"   => "physics-astronomy"
  "  PHYS 101: Optics!  " => "phys-101-optics"
  "Women's and Women’s"   => "womens-and-womens"
  "Études françaises"     => "etudes-francaises"
  "E\u{301}tudes"         => "etudes"
  "Straße ﬁve ²"          => "strasse-five-2"
  "soft\u{ad}ware"        => "software"
  "物理 学"               => "物理-学"
  "Русский"               => "русский"
  "हिन्दी"                 => "हिन्दी"
  "Σπουδές"               => "σπουδέσ"
  "Yazılım YAZILIM"       => "yazılım-yazilim"
  "二〇二五年"            => "二-二五年"
  "../_api/%2F?x#y"       => "api-2f-x-y"
  "?!"                    => ""
  ""                      => ""
}

test "a long value is cut between words, if it has any" {
  expect shortened("a".repeat(80)) == "a".repeat(80)
  expect shortened("é".repeat(5_000)) == "e".repeat(80)
  expect shortened("学".repeat(81)) == "学".repeat(80)
  expect shortened("2025 {"学".repeat(100)}") == "2025"
  expect shortened("{"a".repeat(70)} {"b".repeat(10)}") == "a".repeat(70)
  expect shortened("{"a".repeat(70)} {"b".repeat(9)} c") == "{"a".repeat(70)}-{"b".repeat(9)}"
}

test normal_path {
  "/Physics/Optics/" => "/physics/optics"
  "/РУССКИИ\u{306}"  => "/русский"
}

fn expect_safe(slug: Str) {
  expect slug.bytes.all(c => c >= 128 or c is 'a'..='z' | '0'..='9' | '-')
  expect not slug.starts_with("-") and not slug.ends_with("-") and not slug.contains("--")

  // Otherwise one record's address could be another spelling of another's.
  expect normal_path(slug) == slug
}

test "any text gives a slug that's safe in a path" (text: Text) {
  expect_safe(of(text))
  expect_safe(shortened(text))
}

test "each character gives a safe slug, after a letter that keeps its marks" {
  set_time_limit(120s)
  for code in 0..0x20000 {
    if Char.of(u32(code)) is some(c) { expect_safe(of("α{c}")) }
  }
}
