// Laws that take more than one call. Nothing imports this file, which is only here to be proved.

import ./builder { Builder, Indent }
import ./cells { placed, stamped }
import ./positions { Origin }

pub data BodyFailed {}

// `indented` calls its body once, with the text and the origins so far, and with the indent after
// the outer indentation. It keeps what the body wrote, and fails just if the body did.
//
// A claim on `indented` would only cover this package's closures. This one stands for any body,
// since it leaves any builder at all, and may fail.
pub fn indent_any_body(
  edit out: Builder,
  indent: Indent,
  edit given: List<Builder>,
  left: Builder,
  should_fail: Bool,
) fails BodyFailed {
  claim given.size == old given.size + 1
  claim given.last() is some(inner)
    and inner.cells() == (old out).cells()
    and inner.indentation.bytes == (old out).indentation.bytes + indent.bytes
  claim out.cells() == left.cells() and out.indentation == (old out).indentation
  claim fails == should_fail

  out.indented(indent, (edit body) => {
    given.push(body)
    body = left
    if should_fail { fail BodyFailed {} }
  })
}

// Nested indents add up, from the outside in, and a fragment keeps its origin under them.
pub fn add_nested(edit out: Builder, outer: Indent, inner: Indent, fragment: Str, origin: Origin?) {
  spec indentation = (old out).indentation.bytes + outer.bytes + inner.bytes
  claim out.cells() == placed((old out).cells(), indentation, stamped(fragment, origin))

  out.indented(
    outer,
    (edit block) => block.indented(inner, (edit body) => body.add(fragment, origin)),
  )
}
