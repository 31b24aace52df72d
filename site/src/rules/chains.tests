import ./model { clues_of }

test "a chain runs from small to large, and through a fit either way" {
  clues = clues_of("C<7 A<3 B>7 C=3 D<1")
  expect chain_for(clues_of("A<7")[0], clues) == clues_of("A<3 C=3 C<7")
  expect chain_for(clues_of("B>3")[0], clues) == clues_of("C=3 C<7 B>7")
  expect chain_for(clues_of("B>2")[0], clues_of("A>2 A=1 B>1")) == clues_of("A>2 A=1 B>1")
  expect chain_for(clues_of("A>7")[0], clues) is none
  expect chain_for(clues_of("A<1")[0], clues) is none
}

test "shortcuts and repeats aren't essential, but one of two equal clues is" {
  expect essential(clues_of("A<2 A<1 B>1 B<2 A<1")) == clues_of("A<1 B>1 B<2")
  expect essential(clues_of("A=1 B=2 A<2 B>1")) == clues_of("A=1 B=2 A<2")
}
