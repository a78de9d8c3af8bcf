// Laws that take more than one call. Nothing imports this file, which is only here to be proved.

part proofs/proved

import ./builder {
  Builder, Indent, Output, before_link, data_url, escaped, link_line, linking_again, without_links,
}
import ./cells { Cell, copied, placed, stamped }
import ./details { Details }
import ./maps { SourceMap }
import ./positions { Origin, Position }

pub data BodyFailed {}

// `indented` calls its body once, with the text, origins and details so far, and with the indent
// after the outer indentation. It keeps what the body wrote, and fails just if the body did.
//
// A claim on `indented` would only cover this package's closures. This one stands for any body,
// since it leaves any builder at all, and may fail.
pub fn indent_any_body(
  edit out: Builder,
  indent: Indent,
  edit given: List<Builder>,
  left: Builder,
  should_fail: Bool,
) fails BodyFailed {
  claim given.size == old given.size + 1
  claim given.last() is some(inner)
    and inner.cells() == (old out).cells()
    and inner.indentation.bytes == (old out).indentation.bytes + indent.bytes
  claim out.cells() == left.cells() and out.indentation == (old out).indentation
  claim given.last() is some(inner) and identical(inner.draft.catalog, (old out).draft.catalog)
  claim identical(out.draft.catalog, left.draft.catalog)
  claim fails == should_fail

  out.indented(indent, (edit body) => {
    given.push(body)
    body = left
    if should_fail { fail BodyFailed {} }
  })
}

// Nested indents add up, from the outside in, and a fragment keeps its origin under them.
pub fn add_nested(edit out: Builder, outer: Indent, inner: Indent, fragment: Str, origin: Origin?) {
  spec indentation = (old out).indentation.bytes + outer.bytes + inner.bytes
  claim out.cells() == placed((old out).cells(), indentation, stamped(fragment, origin))

  out.indented(
    outer,
    (edit block) => block.indented(inner, (edit body) => body.add(fragment, origin)),
  )
}

// Copying a stage's whole output, and then chaining through its map, gives the new text the origins
// that `append` would have. The builder may hold any text, and be under any indentation.
pub fn copy_and_append(out: Builder, stage: Output, source: Str, name: Text?) -> (Output, Output) {
  claim result.0.cells().size == result.1.cells().size
  claim every at in out.cells().size..result.0.cells().size {
    result.0.cells()[at] == result.1.cells()[at]
  }

  start = Origin { source, line: 0, column: 0, name }
  var copying = copy out, appending = copy out
  copying.add_copied(stage.text, start)
  appending.append(stage)
  unchained = copying.finish()
  chained = Output { text: unchained.text, map: unchained.map.through(source, stage.map) }

  spec cells = copied(stage.text, start)
  proof placing_keeps_chains(out.cells(), out.indentation, cells, stage.cells(), source, stage.map)

  (chained, appending.finish())
}

// It doesn't matter in what order sources meet, or how often.
pub proof fn meeting_ignores_order(a: Details, b: Details, c: Details) {
  claim a.met(b) == b.met(a) and a.met(b).met(c) == a.met(b.met(c)) and a.met(a) == a
}

// Renaming changes only the source in each origin, and texts and marks go with their sources. The
// table stands for any rule, as the closure in `indent_any_body` does for any body.
pub fn rename_by_any_rule(map: SourceMap, new_names: Map<Text, Text>) -> SourceMap {
  claim every position: Position {
    result.lookup(position)
      == if map.lookup(position) is some(origin) {
        Origin { ..origin, source: new_names.get(origin.source) else origin.source }
      } else {
        none
      }
  }

  claim result.gathers(position => map.details_at(position))

  // A line is never swapped for another, and only a clash hides it.
  claim every position: Position {
    if map.original_line(position) is some(line) {
      result.original_line(position) == line or result.details_at(position).content is :clash
    }
  }

  map.with_sources_renamed(source => new_names.get(source) else source)
}

// After a link in either form, linking to a URL gives the text, origins and details that it would
// have given without that link.
pub fn link_again_to(output: Output, first: Text?, url: Str) -> (Output, Output) {
  claim result.0.text == result.1.text and result.0.cells() == result.1.cells()
  claim every name: Text {
    result.0.map.details_of(name) == result.1.map.details_of(name)
  }

  (linked_either_way(output, first).linked_to(url), output.linked_to(url))
}

// The same holds for an inline link, up to where that link starts. That two such maps are then
// encoded byte for byte alike is only tested.
pub fn link_again_inline(output: Output, first: Text?) -> (Output, Output) {
  spec kept = before_link(output.cells())
  claim result.0.cells() == kept + stamped(link_line(data_url(result.0.map.encode())), none)
  claim result.1.cells() == kept + stamped(link_line(data_url(result.1.map.encode())), none)
  claim every name: Text {
    result.0.map.details_of(name) == result.1.map.details_of(name)
  }

  (linked_either_way(output, first).linked_inline(), output.linked_inline())
}

fn linked_either_way(output: Output, url: Text?) -> Output {
  claim without_links(result.cells()) == before_link(output.cells())
  claim before_link(result.cells()) == before_link(output.cells())
  claim every name: Text {
    result.brought_by(without_links(result.cells()), name)
      == output.brought_by(without_links(output.cells()), name)
  }

  if url is some(given) {
    proof linking_again(output.cells(), escaped(given))
    return output.linked_to(given)
  }

  linked = output.linked_inline()
  encoded = linked.map.encode()
  proof linking_again(output.cells(), data_url(encoded))
  linked
}
