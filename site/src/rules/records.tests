test "a walk-in's best is saved beside a regular's from before there were walk-ins" {
  var records = json.decode<Records>(`{"by_patient":{"bramble":{"score":1500,"stars":3}}}`)
  expect records.enter(:walk_in(417), 900, 1)
  expect json.encode(records)
    == `{"by_patient":{"bramble":{"score":1500,"stars":3},"walkin-417":{"score":900,"stars":1}}}`
  expect records.best(:regular(:bramble)) == Best { score: 1500, stars: 3 }
  expect records.best(:walk_in(41)) == Best {}
}

test "only walk-ins with all three stars are counted, and each just once" {
  var records = Records {}
  _ = records.enter(:regular(:bramble), 1500, 3)
  _ = records.enter(:walk_in(2), 1500, 2)
  expect records.three_star_walk_ins() == 0
  for number in [1, 9999, 1] { _ = records.enter(:walk_in(number), 1500, 3) }
  expect records.three_star_walk_ins() == 2
}

test "a saved best is read with its fields in either order, and one that's missing is nothing" {
  records = json.decode<Records>(
    `{"by_patient":{"bramble":{"stars":2,"score":1600},"brine":{"score":700},"walkin-7":{"stars":3}}}`
  )

  expect records.best(:regular(:bramble)) == Best { score: 1600, stars: 2 }
  expect records.best(:regular(:brine)) == Best { score: 700, stars: 0 }
  expect records.best(:walk_in(7)) == Best { score: 0, stars: 3 }
}
