// JSON for a record that refuses an unknown field, whichever of json's readers a caller uses.
//
// A line for Json has no option for that, and one that replaces the reader has to replace the
// writer too. A field that collected the unknown ones would be shorter, but it would also be in
// every other format that callers save these records in.

import format { Coded, Levels, Names, Reader }
import json { Json }
import type_parts { Each, Optional }

// Any record of Json fields has these, for its own line for Json to call.
pub trait KnownFields reads, builds {
  put_fields(self, edit out: json.Out, depth: Levels) uses nothing
  get_fields<I: Reader of json.In>(edit input: I, depth: Levels) -> Self? uses nothing
}

every record of Json + Owned is KnownFields {
  const names: Names = {
    var all = List<Str>()
    for field in Self { all.push(field.name) }
    Names { all, are_plain: false }
  }

  fn put_fields(self, edit out: json.Out, depth: Levels) {
    var count = 0
    out.open_map(names.all.size)
    for field<F> in Self {
      is_none = F.is_optional and json.encode(self[field]) == "null"
      if not is_none {
        out.key(field.name, count)
        self[field].put_to(edit out, depth)
        count += 1
      }
    }

    out.close(:map)
  }

  fn get_fields<I: Reader of json.In>(edit input: I, depth: Levels) -> Self? {
    var given = Each<Self, Optional> { for _ => none }, count = 0
    record = try input.begin_record()
    loop {
      at = try input.member(names, due: 0, n: count)
      if at == names.all.size { break }
      count += 1
      match at {
        for field<F> in Self => {
          if given[field] is not none {
            input.unfit(:duplicate)
            return none
          }

          // The ordinary reader takes null for an empty list.
          is_list = F.takes_limit and not F.is_optional
          given[field] = if is_list and input.is_null_list() {
            field.default()
          } else {
            some(try F.get_from(edit input, depth))
          }
        }
        else => {
          // A strict reader refuses it here, and can suggest the name that was meant.
          _ = try input.skip_unknown(record)
          return input.read_or_unfit(none, "isn't a known field")
        }
      }
    }

    (Self {
      for field => given[field].take() else field.default() else {
        input.missing(field.name)
        return none
      }
    }) catch _ {
      input.unfit(:where_failed)
      none
    }
  }
}
