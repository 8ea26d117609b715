// Edits a JSON object, and leaves the rest of it as it's written. The library's own writers would
// respell escapes, and lose a repeated name.
import json { Node }

// The value as it's written, but with no spaces between tokens.
pub fn compact(node: Node) -> Text { node.raw().json() }

// `label` is the name as it's written, with its quotes and its colon.
data Member { name: Text, label: Text, value: Text }

pub type Object { members: List<Member> }

// The node has to be an object.
pub fn Object.of(node: Node) -> Object {
  written = compact(node)
  var parts = json.Parts.of(written), members = List<Member>(), start = 1
  while parts.next_member() is some((name, value)) {
    end = written.size - parts.bytes_left()
    members.push(Member { name, label: written[start..end - value.size], value })
    start = end + 1
  }

  Object { members }
}

// Changes the member where it stands, or else adds it last. The value is already JSON.
pub fn Object.set(edit self, name: Str, value: Str) {
  claim @members.size
    == old @members.size + (if (old @members).any(each => each.name == name) { 0 } else { 1 })
  claim every i, before in old @members { before.name == name or @members[i] == before }

  if not @members.any(each => each.name == name) {
    @members.push(Member { name, label: "{json.quote(name)}:", value })
    return
  }

  for edit each in @members {
    if each.name == name { each.value = value }
  }
}

pub fn Object.remove(edit self, name: Str) { @members.retain(each => each.name != name) }

pub fn Object.json(self) -> Text {
  "\{" + @members.map(each => each.label + each.value).join(",") + "}"
}
