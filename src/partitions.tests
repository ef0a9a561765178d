expect log_partitions(0, 3) == 0.0

// 6, 5+1, 4+2, 3+3, 4+1+1, 3+2+1 and 2+2+2.
expect log_partitions(6, 3).exp2().round() == 7.0

// MacMahon's count of the partitions of 200.
expect log_partitions(200, 1000).exp2().round() == 3_972_999_029_388.0

test "the estimate is within a tenth of a bit" {
  total = each(257, 600, 50_000)
  var ways = List.filled(total + 1, 0.0)
  ways[0] = 1.0
  for parts in 1..=700 {
    for sum in parts..=total { ways[sum] += ways[sum - parts] }
    expect (log_partitions(total, parts) - ways[total].log2()).abs() < 0.1
  }
}

test "the estimate holds at both ends of its table" {
  total = 1 << 30
  expect log_partitions(total, 1).abs() < 0.1

  hardy_ramanujan = pi * (2.0 * F64(total) / 3.0).sqrt() - (F64(total) * F64(48).sqrt()).ln()
  expect (log_partitions(total, total) - hardy_ramanujan / ln_2).abs() < 0.1
}
