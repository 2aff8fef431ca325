import ../rules/island { borders }

test "districts touch on the map exactly when the rules say so" {
  for a in District.all {
    for b in District.all {
      if a == b { continue }
      shared = corners(a).count(corner => corners(b).has(corner))
      expect shared == (if borders(a, b) { 2 } else { 0 })
    }
  }
}
