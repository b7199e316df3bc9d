test parse {
  "/Dept/Phys/"             => "/dept/phys"
  "/Optics%20Notes.HTML"    => "/optics notes.html"
  "/Optics Notes.HTML"      => "/optics notes.html"
  "/~smith/a+b_(1).pdf;v2"  => "/~smith/a+b_(1).pdf;v2"
  "/100%25"                 => "/100%"
  "/a%252Fb"                => "/a%2fb"
  "/a%3Fb%23c%3B/d%5C"      => "/a?b#c;/d\\"
  "/ÉTUDES/%C3%89/E\u{301}" => "/études/é/é"
  "/Straße"                 => "/strasse"
  "/a/_b/..."               => "/a/_b/..."
}

test "a path that can't be an address is refused" {
  for written in [
    "", "old.html", "%2Fa", " /a", "https://example.edu/a", "/", "//", "/a//", "/a?", "/a#top",
    "/_", "/%5fhealth", "/a%2fb", "/100%", "/%FF", "/a%00", "/a\n", "/a%7F", "/a/./b", "/a/%2E%2e/",
    "/a/..;b", "/a%5C..", "/a\\b", "/a;b/c", "/a;b/",
  ] {
    expect parse(written) is none
  }
}

// Otherwise a link could be another spelling of an address, and take that one's visitors.
fn expect_one_spelling(written: Str) {
  if parse(written) is some(path) { expect slug.normal_path(path) == path }
}

test "any path is kept in its usual spelling" (text: Text) {
  for written in [text, "/{text}", "/{text.percent_encode()}/"] { expect_one_spelling(written) }
}

test "each character is kept in its usual spelling, alone and among marks" {
  set_time_limit(120s)
  for code in 0..0x20000 {
    if Char.of(u32(code)) is some(c) { expect_one_spelling("/{c}/ᾼ{c}\u{301}\u{323}") }
  }
}
