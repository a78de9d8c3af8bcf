// Reads a text roughly as a JavaScript engine would. It knows nothing of links.

pub type Place = code | line_comment | block_comment | string(Char)

// Returns what's outside comments and strings, without its spacing, and where the text ends up.
pub fn code_in(text: Str) -> (Text, Place) {
  chars = text.char_list()
  var code = "", place = Place.code, at = 0
  while at < chars.size {
    (char, next) = (chars[at], chars.get(at + 1))
    ends_line = char is '\n' | '\r' | '\u{2028}' | '\u{2029}'
    at += 1
    match place {
      :code if char == '/' and next == '/' => place = :line_comment
      :code if char == '/' and next == '*' => (place, at) = (:block_comment, at + 1)
      :code if char is '\'' | '"' | '`' => place = :string(char)
      :code => if not ends_line and not char.is_space() { code.push_char(char) }
      :line_comment => if ends_line { place = :code }
      :block_comment => if char == '*' and next == '/' { (place, at) = (:code, at + 1) }
      :string(quote) => if char == quote { place = :code }
    }
  }

  (code, place)
}
