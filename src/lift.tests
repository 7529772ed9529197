test "a list of tools has only their numbers, and commas between them" {
  expect ToolList.read("5,012,0")?.tools == [5, 12, 0]
  expect ToolList.read(each("", "5,", ",5", "5,,12", "5, 12", "T5", "-5", "5.5", "4294967301"))
    is none
}
