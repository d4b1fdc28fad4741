import ../rules/voyage { crossings }

test "every crossing's name can be lettered" {
  for crossing in crossings {
    (letters, _) = set_out(crossing.name.replace(" ", ""))
    expect letters.all(letter => not letter.path.is_empty())
  }
}
