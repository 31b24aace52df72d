test "a game that's rebuilt from part of another is just what its tries make of a new one" (
  drawn: [Pair; 10],
  others: [Pair; 6],
  shared: u8,
) {
  within = (drawn[..] + others).map(pair => Pair { lid: pair.lid % 4, bowl: pair.bowl % 4 })
  earlier = replayed(4, within[..10])
  tries = within[..shared % 11] + within[10..]
  expect replayed(4, tries, so_far: earlier) == replayed(4, tries)
}
