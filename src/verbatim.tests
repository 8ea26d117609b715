fn object(text: Str) -> Object {
  Object.of(json.parse_with(text, json.Options { allow_duplicates: true }).root())
}

test "an object loses only the spaces between its tokens" {
  expect object(` { "\ud83d\u00e9" : "a, \/\"" , "" : [ 1.50E+2 , { } ] , "" : -0 } `).json()
    == `{"\ud83d\u00e9":"a, \/\"","":[1.50E+2,{}],"":-0}`
  expect object("\{ }").json() == "\{}"
}

test "any object is written back as it was read" (members: List<(Text, json.Sample)>) {
  text = json.Sample.object(members).tree().json()
  expect object(json.pretty(text)).json() == text
}

test "a member is set in its place, or else last, however its name is spelled" {
  var edited = object(`{"\u0061":1,"b":2,"c":3,"a":4,"b":5}`)
  edited.set("a", "[6]")
  edited.remove("b")
  edited.set("d", "7")
  expect edited.json() == `{"\u0061":[6],"c":3,"a":[6],"d":7}`
}
