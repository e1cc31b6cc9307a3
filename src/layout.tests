import ./input { mistake_in }

fn layout_mistake(text: Str) -> Text {
  mistake_in(() => { _ = read(text) })
}

test "a layout runs to its highest slot, and one that's blank or left out is empty" {
  expect read(" Slot ,KEY\r\n3, A \r\n\r\n 5 , \r\n1,\",\"\r\n2,").names
    == [none, ",", none, "A", none, none]
  expect read("key,slot\nA,65534").names.size == 65535
}

test "a mistake in the layout says what it is" {
  expect layout_mistake("key,slot\n{each("A", "")},{each("65535", "-1", "1.0", "", "x")}")
    == "line 2: slot must be a whole number from 0 to 65534"
  expect layout_mistake("key,slot\n{each("A", "")},1\n{each("B", "")},01")
    == "line 3: slot 1 is listed twice"
  expect layout_mistake("key,slot\nA,1\n A,2") == "line 3: key A is listed twice"
  expect layout_mistake("key\nA") == "the first line doesn't name the column slot"
  expect layout_mistake(each("", "slot\n1")) == "the first line doesn't name the column key"
  expect layout_mistake("key,slot,row\nA,0,0") == "the column row isn't key or slot"
  expect layout_mistake(each("key,slot\n", "key,slot\n,0\n,1")) == "the layout has no keys"
}
