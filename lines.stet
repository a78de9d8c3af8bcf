// A source's text.

pub type Lines { pub readonly text: Text }

pub fn Lines.new(take text: Text) -> Lines { Lines { text } }
