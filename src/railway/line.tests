fn is_line(places: [(Name, Km, Metres)]) -> Bool {
  Line.of(places.map(((name, km, siding)) => Place { name, km, siding })) is not none
}

test "a line has two yards, and its places are in order and can be told apart" {
  expect is_line([("A", 0, 0), ("B", 1, 0)])
  expect is_line([("A", 0, 0), ("B", 5, 100), ("C", 9, 0)])
  expect not is_line([("A", 0, 0)])
  expect not is_line([("A", 0, 0), ("B", 0, 0)])
  expect not is_line([("A", 5, 0), ("B", 1, 0)])
  expect not is_line([("A", 0, 0), ("a", 1, 0)])
  expect not is_line([("A", 0, 100), ("B", 1, 0)])
  expect not is_line([("A", 0, 0), ("B", 1, 100)])
}

expect Directory(the_hills).find("summit") == 5 and Directory(the_hills).find("Atlantis") is none
expect km_between(the_hills, 5, 2) == 14 and km_between(the_hills, 2, 5) == 14
