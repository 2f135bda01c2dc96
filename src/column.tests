fn three_beds() -> Column {
  var column = Column.new(-10)
  column.settle(:shale, :laminated, 10)
  column.settle(:coal, :massive, 5)
  column.settle(:shale, :rippled, 1)
  column
}

test "each bed settles on the one before, and a boundary belongs to the upper bed" {
  column = three_beds()
  expect column.bed_at(-10) == 0 and column.bed_at(-1) == 0
  expect column.bed_at(0) == 1 and column.bed_at(4) == 1
  expect column.bed_at(5) == 2 and column.top == 6
}

test "there's no rock outside the pile" {
  expect three_beds().bed_at(each(-11, 6)) is none
  expect Column.new(0).bed_at(0) is none
}

test "a rock that occurs twice can be mistaken, even if its grain differs" {
  expect three_beds().is_unmistakable(1)
  expect not three_beds().is_unmistakable(each(0, 2))
}
