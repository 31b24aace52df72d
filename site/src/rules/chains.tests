import ./model { clues_of }

test "a chain runs from small to large, and through a fit either way" {
  clues = clues_of("C<7 A<3 B>7 C=3 D<1")
  expect chain_for(clues_of("A<7")[0], clues) == clues_of("A<3 C=3 C<7")
  expect chain_for(clues_of("B>3")[0], clues) == clues_of("C=3 C<7 B>7")
  expect chain_for(clues_of("B>2")[0], clues_of("A>2 A=1 B>1")) == clues_of("A>2 A=1 B>1")
  expect chain_for(clues_of("A>7")[0], clues) is none
  expect chain_for(clues_of("A<1")[0], clues) is none
}

test "of two chains the shorter is found, whichever was learned first" {
  (short, long) = (clues_of("A<1 B>1 B<9"), clues_of("A<2 C>2 C<3 D>3 D<9"))
  expect chain_for(clues_of("A<9")[0], each(short + long, long + short)) == short
}

test "shortcuts and repeats aren't essential, but one of two equal clues is" {
  expect essential(clues_of("A<2 A<1 B>1 B<2 A<1")) == clues_of("A<1 B>1 B<2")
  expect essential(clues_of("A=1 B=2 A<2 B>1")) == clues_of("A=1 B=2 A<2")
}
