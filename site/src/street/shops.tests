test "every letter that a shop uses can be bent from tube" {
  for sign in Sign.all {
    words = wording(sign)
    for letter in (words.name + words.lines[0] + words.lines[1] + words.blade).chars {
      expect letter == ' ' or alphabet.across("{letter}") != alphabet.across(" ")
    }
  }
}
