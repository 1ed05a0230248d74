// JSON for a record that refuses an unknown field, whichever of json's readers a caller uses.
//
// A line for Json has no option for that, and one that replaces the reader has to replace the
// writer too. A field that collected the unknown ones would be shorter, but it would also be in
// every other format that callers save these records in.
//
// Careful: change only comments and local names here. If a caller has recorded a saved type that
// holds one of these records, any other edit, even moving lines into a helper, stops their build
// with `old-bytes` until they vouch for it with `stet accept`. This package's own checks won't
// notice.

import format { Coded, Levels, Names, Reader }
import json { Json }
import type_parts { Each, Optional }

// Any record of Json fields has these, for its own line for Json to call.
pub trait KnownFields reads, builds {
  put_fields(self, edit out: json.Out, depth: Levels) uses nothing
  get_fields<I: Reader of json.In>(edit input: I, depth: Levels) -> Self? uses nothing
}

every record of Json + Owned is KnownFields {
  const names: Names = {
    var all = List<Str>()
    for field in Self { all.push(field.name) }

    // This has the reader decode each name before it looks it up, which is right for any name.
    Names { all, are_plain: false }
  }

  // Writes what json's own code would, so a field that's none is left out.
  fn put_fields(self, edit out: json.Out, depth: Levels) {
    var written = 0
    out.open_map(names.all.size)
    for field<F> in Self {
      // Generic code can't test an F with `is none`, but none is what an optional writes as null.
      is_none = F.is_optional and json.encode(self[field]) == "null"
      if not is_none {
        out.key(field.name, written)
        self[field].put_to(edit out, depth)
        written += 1
      }
    }

    out.close(:map)
  }

  // Reads the object's members into `given`, and then builds the record from that. To refuse the
  // object, it tells `input` why and returns none.
  fn get_fields<I: Reader of json.In>(edit input: I, depth: Levels) -> Self? {
    // This has an optional for each field, which is none until that field is read.
    var given = Each<Self, Optional> { for _ => none }, members_read = 0
    record = try input.begin_record()
    loop {
      // `member` gives the next name's position in `names`, or -1 for an unknown name, or the count
      // of names at the object's end. `due` is only a guess at the answer, so any field will do.
      position = try input.member(names, due: 0, n: members_read)
      if position == names.all.size { break }
      members_read += 1
      match position {
        // A known field is read as its own type F, and may only come once.
        for field<F> in Self => {
          if given[field] is not none {
            input.unfit(:duplicate)
            return none
          }

          // The ordinary reader takes null for an empty list. Generic code can't ask whether F is
          // a list, but only a collection, or an optional one, takes a limit on its items.
          is_list = F.takes_limit and not F.is_optional
          given[field] = if is_list and input.is_null_list() {
            field.default()
          } else {
            some(try F.get_from(edit input, depth))
          }
        }
        // An unknown field is refused.
        else => {
          // A strict reader does that itself here, and can suggest the name that was meant.
          _ = try input.skip_unknown(record)
          return input.read_or_unfit(none, "isn't a known field")
        }
      }
    }

    // A field that wasn't given gets its default. Building fails if the record breaks its `where`.
    (Self {
      for field => given[field].take() else field.default() else {
        input.missing(field.name)
        return none
      }
    }) catch _ {
      input.unfit(:where_failed)
      none
    }
  }
}
