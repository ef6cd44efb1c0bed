// Pharmacies' ids, as both servers write them.
import json { RawJson }

pub type Id = Text where not it.is_blank(), "can't be blank"

// Returns the ids in the member `name` of an object that couldn't be decoded. The damage may be in
// that very member, so it may be repeated, or be a number.
pub fn ids_in(damaged: RawJson, name: Str) -> List<Text> {
  options = json.Options { allow_duplicates: true, keep_deeper_raw: true }
  doc = json.parse_with(damaged.text(), options) catch _ { return [] }
  var ids = Set<Text>()
  for member in doc.root().as_object() else json.no_members {
    if member.name == name and member.value.value() is :text(id) | :number(id) { ids.add(id) }
  }

  ids.filter(id => not id.is_blank()).into_list()
}
