// A source's details are its text, and its mark, which says that a debugger should ignore it. This
// file has those, and what happens to them when two sources meet under one name.

import ./lines { Lines }

// A text is shared by all the maps that have it, so passing one on doesn't copy it.
pub type Content = missing | known(Frozen<Lines>) | clash

pub data Details { content: Content = :missing, is_ignored: Bool = false }

pub fn Details.of_text(take text: Text) -> Details {
  claim result.text() == old text and not result.is_ignored

  Details { content: :known(Frozen.of(Lines(text))) }
}

pub fn Details.is_blank(self) -> Bool { @content is :missing and not @is_ignored }

// A clash has no text to show.
pub fn Details.text(self) -> Text? {
  claim (result is none) == (@content is :missing | :clash)

  if @content is :known(lines) { lines.text } else { none }
}

// Returns what's known once the two are one source.
pub fn Details.met(self, other: Details) -> Details {
  spec differ = @text() is some(ours) and other.text() is some(theirs) and ours != theirs
  claim (result.content is :clash) == (@content is :clash or other.content is :clash or differ)
  claim result.content is :clash or result.text() == (@text() else other.text())
  claim result.is_ignored == (@is_ignored or other.is_ignored)
  claim every bound: Details {
    bound.includes(result) == (bound.includes(self) and bound.includes(other))
  }

  content: Content = match (@content, other.content) {
    (_, :missing) => @content
    (:missing, _) => other.content

    // A shared text equals itself without being read. The newer one is kept, since it's the one
    // that's likely to come again.
    (:known(ours), :known(theirs)) if ours == theirs => other.content
    else => :clash
  }

  Details { content, is_ignored: @is_ignored or other.is_ignored }
}

// Whether this says all that `other` does. A clash stands for every text at once.
pub spec fn Details.includes(self, other: Details) -> Bool {
  (@is_ignored or not other.is_ignored)
    and (other.content is :missing or @content is :clash or @content == other.content)
}

// The details that have been gathered for a map that isn't finished yet.
pub type Catalog { pub readonly by_name: Map<Text, Details> = Map() }

pub fn Catalog.new() -> Catalog { Catalog {} }

pub fn Catalog.add(edit self, source: Str, details: Details) {
  claim @is_with(old self, source, details)

  if not details.is_blank() { @by_name[source] = @details_of(source).met(details) }
}

pub fn Catalog.details_of(self, source: Str) -> Details { @by_name.get(source) else Details {} }

// Whether it only differs from the other catalog in that this source has met `details`.
pub spec fn Catalog.is_with(self, before: Catalog, source: Str, details: Details) -> Bool {
  every name: Text {
    had = before.details_of(name)
    @details_of(name) == if name == source { had.met(details) } else { had }
  }
}
