// What's known about a source apart from its name, and what happens when two sources meet.

import ./lines { Lines }

// A text is shared by all the maps that have it, so passing one on doesn't copy it.
pub type Content = missing | known(Frozen<Lines>) | clash

pub data Details { content: Content = :missing, is_ignored: Bool = false }

pub fn Details.of_text(take text: Text) -> Details {
  Details { content: :known(Frozen.of(Lines(text))) }
}

pub fn Details.is_blank(self) -> Bool { @content is :missing and not @is_ignored }

// A clash has no text to show.
pub fn Details.text(self) -> Text? {
  if @content is :known(lines) { lines.text } else { none }
}

// Returns what's known once the two are one source.
pub fn Details.met(self, other: Details) -> Details {
  content: Content = match (@content, other.content) {
    (_, :missing) => @content
    (:missing, _) => other.content

    // A shared text equals itself without being read. The newer one is kept, since it's the one
    // that's likely to come again.
    (:known(ours), :known(theirs)) if ours == theirs => other.content
    else => :clash
  }

  Details { content, is_ignored: @is_ignored or other.is_ignored }
}

// The details that have been gathered for a map that isn't finished yet.
pub type Catalog { pub readonly by_name: Map<Text, Details> = Map() }

pub fn Catalog.new() -> Catalog { Catalog {} }

pub fn Catalog.add(edit self, source: Str, details: Details) {
  if not details.is_blank() { @by_name[source] = @details_of(source).met(details) }
}

pub fn Catalog.details_of(self, source: Str) -> Details { @by_name.get(source) else Details {} }
