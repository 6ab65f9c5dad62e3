expect parse("FETCH 1,2,3") == :fetch(Brick { x: 1, y: 2, z: 3 })
expect parse("NEXT 86400 604800") == :next(24h, 24h * 7)

test "a number that's malformed or out of range is refused" {
  line = each(
    "FETCH 1,2",
    "FETCH 1,2,3,4",
    "FETCH -1,0,0",
    "FETCH 1048577,0,0",
    "NEXT 86401 1",
    "NEXT 0 0",
    "NEXT 0 604801",
    "SUGGEST 0",
    "SUGGEST 10001",
    "DONE 0",
    "STALE 9223372036854775808",
    "UPLOAD 0,0,0 0 1 {"ab".repeat(32)}",
    "UPLOAD 0,0,0 1 1 {"ab".repeat(31)}",
    "UPLOAD 0,0,0 1 1 {"zz".repeat(32)}",
  )
  expect parse(line) is none
}

test "a name has 1 to 32 ASCII letters, digits or hyphens" {
  request = each("WITHDRAWAL NAME", "RESTORE NAME", "WITHDRAW NAME 0,0,0 0,0,0")
  for name in ["a", "-", "7", "Fold-09-az-AZ", "x".repeat(32)] {
    expect parse(request.replace("NAME", name)) is not none
  }

  for name in ["", "a_b", "a b", "a.b", "a,b", "é", "a\0", "@", "[", "x".repeat(33)] {
    expect parse(request.replace("NAME", name)) is none
  }
}

test "a box's first corner isn't beyond its last on any axis" {
  expect parse("WITHDRAW a 1,1,1 {each("1,1,1", "1048576,1048576,1048576")}") is not none
  expect parse("WITHDRAW a 1,1,1 {each("0,2,2", "2,0,2", "2,2,0", "1048577,1,1")}") is none
}
