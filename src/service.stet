// The services that a pharmacy lists, and which names are the same service.
import json { Json }
import text_search
import unicode

// Unless the directory says otherwise, a service stops when the pharmacist is away.
pub data Service { name: Text, needs_pharmacist: Bool = true }

// A listing may write null, which says nothing.
pub data ListedService is Json { name: Text, needs_pharmacist: Bool? = none }

pub Service is StandIn {
  fn stand_in(self) -> ListedService {
    ListedService { name: @name, needs_pharmacist: @needs_pharmacist }
  }

  fn from_stand_in(take listed: ListedService) -> Service? {
    Service { name: listed.name, needs_pharmacist: listed.needs_pharmacist else true }
  }
}

// ## Names

pub fn Service.is_named(self, name: Str) -> Bool { key(@name) == key(name) }

pub fn is_blank(name: Str) -> Bool { key(name).is_empty() }

// People type and paste these names, so case, accents, spaces, punctuation and invisible characters
// don't count. Names are always compared by this key.
fn key(name: Str) -> Text {
  plain = if name.is_ascii() { name.lower_ascii() } else { without_case_or_accents(name) }
  var kept = ""
  for char in plain.chars {
    if not is_space_or_punctuation(char) { kept.push_char(char) }
  }

  kept
}

fn without_case_or_accents(name: Str) -> Text {
  visible = unicode.split_where(name, unicode.is_default_ignorable).join("")

  // `fold` drops accents, and joins the Turkish i's, but doesn't know every capital or accented
  // letter.
  text_search.fold(unicode.nfd(unicode.name_key(visible)))
}

// A modifier symbol is an accent by itself, such as ´, which often stands in for an apostrophe.
fn is_space_or_punctuation(char: Char) -> Bool {
  category = unicode.category(char)
  char.is_space() or category.label.starts_with("P") or category == :modifier_symbol
}

// ## A pharmacy's list of services

// Returns what the list says of this service, under the name that was asked for.
pub fn find(listed: [Service], name: Str) -> Service? {
  claim (result is not none) == listed.any(each => each.is_named(name))
  claim if result is some(found) {
    found.name == name
      and found.needs_pharmacist
        == listed.any(each => each.is_named(name) and each.needs_pharmacist)
  }

  // Filtering first is quicker than making a map of every service.
  wanted = key(name)
  entries = listed.filter(entry => key(entry.name) == wanted)
  Service { name, needs_pharmacist: try needs_by_key(entries).get(wanted) }
}

// Whether both lists offer the same services on the same terms, however they're written.
pub fn lists_agree(one: [Service], other: [Service]) -> Bool {
  one == other or needs_by_key(one) == needs_by_key(other)
}

// Says whether each service needs a pharmacist. One that's listed twice does if either entry says
// so.
fn needs_by_key(listed: [Service]) -> Map<Text, Bool> {
  claim sums_up(result, listed)

  var needs = Map<Text, Bool>()
  for at, entry in listed {
    invariant sums_up(needs, listed[..at])

    edit needs_pharmacist = needs.get_or_insert(key(entry.name), false)
    if entry.needs_pharmacist { needs_pharmacist = true }
  }

  needs
}

spec fn sums_up(needs: Map<Text, Bool>, listed: [Service]) -> Bool {
  (every entry in listed {
    needs.get(key(entry.name)) is some(needed) and (needed or not entry.needs_pharmacist)
  })
    and every name_key, needed in needs {
      any entry in listed {
        key(entry.name) == name_key and entry.needs_pharmacist == needed
      }
    }
}
