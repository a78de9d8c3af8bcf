// A finished map to and from JSON. What a caller can rely on is claimed here, and encoding.stet and
// decoding.stet do the work.

part of maps

// Returns the map as Source Map version 3 JSON. `file` is the name of the output that it describes.
pub fn SourceMap.encode(self, file: Str? = none) -> Text {
  // A reader that follows the standard finds the same answer as this map, at every position. So
  // does one that searches back through lines. It finds each source's text and mark too, and no
  // source or name that no position has.
  claim any document: encoding.Document {
    json.spells(result, document)
      and document.version == 3
      and document.file == file
      and (every source: Text { document.sources.has(source) == @maps_to(source) })
      and (every name in document.names { @segments.uses_name(name) })
      and document.holds_details(at => @details_of(document.sources.get(at) else ""))
      and every position: Position { document.fields().gives(position, @lookup(position)) }
      and every position: Position { document.fields().suits_searching_back(position) }
  }

  encoding.to_json(@segments, @details, file)
}

// Reads Source Map version 3 JSON. It keeps the positions, sources, names, texts and marks, and no
// other field.
pub fn SourceMap.decode(encoded: Str) -> SourceMap fails decoding.DecodeError {
  claim succeeds
    == (json.decode<decoding.Document>(encoded) returns document and document.is_valid())
  claim if succeeds and json.decode<decoding.Document>(encoded) returns document {
    every position: Position { document.fields().gives(position, result.lookup(position)) }
  }

  // A source that's used has the meeting of the texts and marks that are listed under its name.
  claim if succeeds and json.decode<decoding.Document>(encoded) returns document {
    every name: Text {
      not result.maps_to(name)
        or document.gives_details(read_details(encoded), name, result.details_of(name))
    }
  }

  // A small map can't make it keep a lot of bytes in labels.
  claim if succeeds and json.decode<decoding.Document>(encoded) returns document {
    result.segments.label_bytes() <= decoding.label_bytes_allowed(document.sources, document.names)
  }

  SourceMap.of(decoding.from_json(encoded))
}
