// A slow, plain model of linking, which keeps an origin beside every character. It calls nothing of
// the package's, and ../drawn_links.tests compares the two.

import ./pages { Cell, cells_of, text_of }

pub fn is_link(line: Str) -> Bool {
  if line.starts_with(" ") or line.starts_with("\t") { return is_link(line[1..]) }
  words = line.trim_suffix("\n").trim_suffix("\r")
  ["#", "@"].any(sign => line.starts_with("//{sign} sourceMappingURL="))
    and not ["\r", "\u{2028}", "\u{2029}", "'", "\"", "`", "*/"].any(part => words.contains(part))
}

fn escaped(url: Str) -> Text {
  digits = "0123456789ABCDEF"
  url.bytes
    .map(byte => {
      if byte < 33 or byte > 126 or "'\"`*".bytes.has(byte) {
        "%{Char(digits[byte / 16])}{Char(digits[byte % 16])}"
      } else {
        "{Char(byte)}"
      }
    })
    .join("")
}

pub fn linked(page: [Cell], url: Str) -> List<Cell> {
  var kept = List<Cell>(), start = 0
  for at, cell in page {
    if cell.char == '\n' or at == page.size - 1 {
      if not is_link(text_of(page[start..at + 1])) { kept.extend(page[start..at + 1]) }
      start = at + 1
    }
  }

  gap = if (kept.last()?.char else '\n') == '\n' { "" } else { "\n" }
  added = "{gap}//# sourceMappingURL={escaped(url)}\n"
  kept + cells_of(added)
}
