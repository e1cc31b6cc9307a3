test "fields cross bytes, lowest bit first" {
  var writer = Writer.new()
  put(edit writer, 5, 3)
  put(edit writer, 0, 0)
  put(edit writer, 0x1ff, 9)
  bytes = finish(writer)
  expect bytes == [0xfd, 0x0f]

  var reader = Reader(bytes)
  expect reader.next(3) == 5 and reader.bytes_read() == [0xfd]
  expect reader.next(0) == 0 and reader.next(9) == 0x1ff
  expect reader.next(5) is none
}
