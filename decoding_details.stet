// Reads the texts and marks in an encoded map. They never get a map refused, so whatever doesn't
// have the right form is skipped.

// The input comes from outside.
must only panic explicitly

import format { Reader }
import json { RawJson }
import ./details { Content, Details }

// The details as the JSON lists them. Both fields go by a source's index there.
pub data ListedDetails { contents: List<Content>, ignored: Set<Int> }

pub fn ListedDetails.details_at(self, index: Int) -> Details {
  Details { content: @contents.get(index) else :missing, is_ignored: @ignored.has(index) }
}

// `encoded` has to be a JSON object.
pub fn read_details(encoded: Str) -> ListedDetails {
  lists = json.read<Lists>(encoded, (edit input) => read_lists(edit input)) catch _ {
    panic("a map's syntax is checked before its texts are read")
  }

  texts = lists.sources_content else []
  indexes = lists.ignore_list else lists.google_ignore_list else []
  ListedDetails { contents: texts.map(content_in), ignored: Set.of(indexes.filter_map(index_in)) }
}

// Each is none if its field is missing or isn't a list.
data Lists {
  sources_content: List<RawJson>? = none,
  ignore_list: List<RawJson>? = none,
  google_ignore_list: List<RawJson>? = none,
}

// This is written by hand, since a declared type's reader would refuse a field that's repeated.
fn read_lists(edit input: json.In) -> Lists? {
  var lists = Lists {}, count = 0
  _ = try input.begin_map()
  while try input.more_entries(count) {
    match try input.key() {
      "sourcesContent" => lists.sources_content = items_in(try json.get<RawJson>(edit input))
      "ignoreList" => lists.ignore_list = items_in(try json.get<RawJson>(edit input))
      "x_google_ignoreList" =>
        lists.google_ignore_list = items_in(try json.get<RawJson>(edit input))
      else => _ = try input.skip()
    }

    count += 1
  }

  lists
}

fn items_in(value: RawJson) -> List<RawJson>? { json.try_decode<List<RawJson>>(value.text()) }

fn content_in(item: RawJson) -> Content {
  if json.unquote(item.text()) is some(text) { Details.of_text(text).content } else { :missing }
}

// As in JavaScript, 2.0 and 2e0 are both 2.
fn index_in(item: RawJson) -> Int? {
  number = try json.try_decode<F64>(item.text())
  if number == number.floor() { number.to_int() } else { none }
}
