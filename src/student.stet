// Student's t, for a two-sided 95% range.

// For 1 to 30 degrees of freedom.
const critical_values: List<F64> = [
  12.706, 4.303, 3.182, 2.776, 2.571, 2.447, 2.365, 2.306, 2.262, 2.228,
  2.201, 2.179, 2.160, 2.145, 2.131, 2.120, 2.110, 2.101, 2.093, 2.086,
  2.080, 2.074, 2.069, 2.064, 2.060, 2.056, 2.052, 2.048, 2.045, 2.042,
]

// Past the table, the formula is within 0.002, and errs on the wide side.
pub fn t95(degrees_of_freedom: F64) -> F64 {
  if degrees_of_freedom >= 31.0 { return 1.96 + 2.5 / degrees_of_freedom }
  row = degrees_of_freedom.floor().to_int(1, 30) else panic("a variance needs two values")
  critical_values[row - 1]
}

expect t95(4.0) == 2.776 and t95(4.9) == 2.776 and t95(30.0) == 2.042
expect 2.021 <= t95(40.0) <= 2.023 and 1.980 <= t95(120.0) <= 1.982
