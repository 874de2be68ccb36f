fn found(pointer: Pointer) -> Text? {
  message = json.parse(`{"a":{"b":[10,{"c":null}]},"x/y":1,"m~n":2,"~1":3,"":4,"0":5}`).tree()
  (try find(message, pointer)).json()
}

test "a pointer steps through objects and lists" {
  expect found("/a/b/0") == "10"
  expect found("/a/b/1") == `{"c":null}`
  expect found("/a/b/1/c") == "null"
  expect found("/0") == "5"
}

test "a name can have any character, or none" {
  expect found("/x~1y") == "1"
  expect found("/m~0n") == "2"
  expect found("/~01") == "3"
  expect found("/") == "4"
}

test "a part that isn't there isn't found" {
  expect found(each("/z", "/a/", "/a/b/2", "/a/b/-1", "/a/b/01", "/a/b/+1", "/a/b/0/c")) is none
}

expect is_pointer("/" + "a".repeat(255))
expect ["", "a", "/~", "/~2", "/~~0", "/" + "a".repeat(256)].all(text => not is_pointer(text))

// The claims about reading a message rely on `find`, so these check it from the other direction:
// they build a message around a part, and then write the pointer to it.
table Awkward | key: Str | escaped: Str {
  empty       | ""       | ""
  zero        | "0"      | "0"
  slash       | "/"      | "~1"
  tilde       | "~"      | "~0"
  tilde_0     | "~0"     | "~00"
  tilde_1     | "~1"     | "~01"
  accent      | "é"      | "é"
}

type Index = Int where 0 <= it <= 11
type Step = member(Awkward) | item(Index)
type Steps = List<Step> where 1 <= it.size <= 20

// Every place that the steps pass by holds "decoy".
fn message_around(part: Str, steps: [Step]) -> Text {
  step = steps.first() else return part
  inner = message_around(part, steps[1..])
  match step {
    :member(chosen) => {
      members = Awkward.all.map(name => {
        json.quote(name.key) + ":" + if name == chosen { inner } else { `"decoy"` }
      })

      "\{{members.join(",")}}"
    }
    :item(index) => "[" + `"decoy",`.repeat(index) + inner + `,"decoy"]`
  }
}

fn pointer_along(steps: [Step]) -> Text {
  steps
    .map(step => match step {
      :member(name) => "/{name.escaped}"
      :item(index) => "/{index}"
    })
    .join("")
}

test "a pointer finds the part at the end of its steps, and nothing past it" (
  steps: Steps,
  extra: Step,
) {
  message = json.parse(message_around(`"part"`, steps)).tree()
  expect find(message, pointer_along(steps))?.json() == `"part"`
  expect find(message, pointer_along(steps + [extra])) is none
}
