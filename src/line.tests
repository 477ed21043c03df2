test "turns compare just as the fractions do, even at the largest backlog" {
  (a, b) = (each(1..=100), each(1..=100))
  base = 81_920  // A user may have 8,192,000 cores in line.
  for extra in 0..a {
    (backlog, near) = (base * a + extra, base * b + extra * b / a)
    for other in near..=near + 1 {
      expect (turn_of(backlog, a) - turn_of(other, b)).sign() == (backlog * b - other * a).sign()
    }
  }
}
