test "the counts have the right mean and variance, and none is below the fewest" {
  mean = each(0.0, 1e-9, 0.5, 1.0, 7.25, 800.0, 1500.0, 1e6)
  found = counts(mean)

  var average = 0.0, variance = 0.0
  for i, chance in found.chances {
    average += chance * F64(found.first + i)
    variance += chance * (F64(found.first + i) - mean).powi(2)
  }

  expect average.is_near(mean, mean * 1e-12) and variance.is_near(mean, mean * 1e-12)
  expect F64(found.first) >= fewest(mean)
}
