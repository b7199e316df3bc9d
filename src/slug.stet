// Turns what people write into the words of an address.
import unicode

// The most characters that one field's value puts in an address.
const max_chars = 80

// Only the start of a long value is read, so that a pattern may name a field of any size.
const max_bytes_read = 1_000

// Returns the letters and digits of `text` in lower case, with one hyphen between words. The
// letters a to z lose their accents. Other scripts keep their marks, without which they'd be other
// words.
pub fn of(text: Str) -> Text {
  if text.is_ascii() { return join_words(text.lower_ascii()) }
  unicode.nfc(join_words(unicode.nfkd(unicode.fold_full(unicode.nfkd(text)))))
}

// Like `of`, but cuts a long slug short, between two words if it can.
pub fn shortened(text: Str) -> Text {
  whole = of(text.first_bytes(max_bytes_read))
  if whole.char_count() <= max_chars { return whole }
  var start = ""
  for c in whole.char_list().first_items(max_chars) { start.push_char(c) }
  if whole[start.size] == '-' { start } else { start.cut_last('-').0 }
}

// Returns a path as an address would spell it: in lower case, and with no slash at its end.
pub fn normal_path(path: Str) -> Text { unicode.nfc(unicode.fold_full(path.trim_suffix("/"))) }

// Whether `text` has only digits, and letters that aren't capitals, with any accents. A slug's own
// words all count, though Cherokee's are in capitals.
pub fn is_lower_case_word(text: Str) -> Bool {
  if of(text) == text { return true }
  var is_after_letter = false
  for c in text.chars {
    match role_of(c) {
      :word => is_after_letter = unicode.is_letter(c)
      :mark if is_after_letter => {}
      else => return false
    }
  }

  // Taking letters apart also finds the capital in one like ǅ.
  not unicode.nfkd(text).chars.any(c => unicode.is_upper(c))
}

type Role = word | mark | silent | gap

fn role_of(c: Char) -> Role {
  if c is 'a'..='z' | '0'..='9' { return :word }
  if c is '\'' | '’' { return :silent }
  if Int(c) < 128 { return :gap }
  if unicode.is_default_ignorable(c) { return :silent }
  if unicode.is_letter(c) or unicode.is_digit(c) { return :word }
  if unicode.category(c) is :nonspacing_mark | :spacing_mark { :mark } else { :gap }
}

fn join_words(folded: Str) -> Text {
  var slug = "", is_in_gap = false, keeps_marks = false
  for c in folded.chars {
    match role_of(c) {
      :word => {
        if is_in_gap and not slug.is_empty() { slug.push('-') }
        slug.push_char(c)
        is_in_gap = false
        keeps_marks = Int(c) >= 128
      }
      :mark => if keeps_marks and not is_in_gap { slug.push_char(c) }
      :silent => {}
      :gap => is_in_gap = true
    }
  }

  slug
}
