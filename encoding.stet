// Writes a map as Source Map version 3 (ECMA-426).

import json { Json }
import ./segments { Segment, Segments, Tag }
import ./vlq

data Document is Json {
  version: Int,
  file: Text?,
  sources: List<Text>,
  names: List<Text>,
  mappings: Text,
}

pub fn to_json(segments: Segments, file: Str?) -> Text {
  json.encode(Document {
    version: 3,
    file,
    sources: segments.sources.keys(),
    names: segments.names.keys(),
    mappings: mappings(segments.list),
  })
}

// Each number is written as its difference from the last one of its kind.
fn mappings(list: [Segment]) -> Text {
  var out = "", line = 0, column = 0, name = 0
  var previous = Tag { source: 0, line: 0, column: 0, name: none }
  for index, segment in list {
    if segment.start.line > line {
      out.add(";".repeat(segment.start.line - line))
      (line, column) = (segment.start.line, 0)
    } else if index > 0 {
      out.push(',')
    }

    vlq.write(edit out, segment.start.column - column)
    column = segment.start.column

    tag = segment.tag else continue
    vlq.write(edit out, tag.source - previous.source)
    vlq.write(edit out, tag.line - previous.line)
    vlq.write(edit out, tag.column - previous.column)
    previous = tag

    next_name = tag.name else continue
    vlq.write(edit out, next_name - name)
    name = next_name
  }

  // Some readers only recognize an untagged segment by the separator that follows it.
  if not list.is_empty() { out.push(';') }
  out
}
