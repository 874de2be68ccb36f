fn found(pointer: Pointer) -> Text? {
  message = json.parse(`{"a":{"b":[10,{"c":null}]},"x/y":1,"m~n":2,"~1":3,"":4,"0":5}`).tree()
  (try find(message, pointer)).json()
}

test "a pointer steps through objects and lists" {
  expect found("/a/b/0") == "10"
  expect found("/a/b/1") == `{"c":null}`
  expect found("/a/b/1/c") == "null"
  expect found("/0") == "5"
}

test "a name can have any character, or none" {
  expect found("/x~1y") == "1"
  expect found("/m~0n") == "2"
  expect found("/~01") == "3"
  expect found("/") == "4"
}

test "a part that isn't there isn't found" {
  expect found(each("/z", "/a/", "/a/b/2", "/a/b/-1", "/a/b/01", "/a/b/+1", "/a/b/0/c")) is none
}

expect is_pointer("/" + "a".repeat(255))
expect ["", "a", "/~", "/~2", "/~~0", "/" + "a".repeat(256)].all(text => not is_pointer(text))
