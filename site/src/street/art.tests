// Each length of glass, with the transform that puts it in its place.
fn lengths(strokes: [Stroke]) -> List<(Text, Text?)> {
  var found = List<(Text, Text?)>()
  for stroke in strokes {
    for length in stroke.path.split('M') {
      if not length.is_blank() { found.push((length.trim(), stroke.transform)) }
    }
  }

  found
}

test "each length of glass in a sign belongs to just one of its three circuits" {
  for sign in Sign.all {
    picture = of(sign)
    (first, second) = (lengths(picture.frames[0].strokes), lengths(picture.frames[1].strokes))
    expect first.filter(it => second.has(it)) == []
    expect lengths(picture.steady).filter(it => first.has(it) or second.has(it)) == []
  }
}
