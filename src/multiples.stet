// Facts about two repeats that run side by side. Only proofs use this module.

// The least common multiple.
pub spec fn joint_repeat(a: Int, b: Int) -> Int {
  require a > 0, b > 0
  claim result > 0 and result % a == 0 and result % b == 0
  claim result == a * (b / a.gcd(b))

  a / a.gcd(b) * b
}

// Bezout's identity, by Euclid's algorithm: so many of each number add up to their gcd.
spec fn bezout(a: Int, b: Int) -> (Int, Int) {
  opaque

  require a > 0, b >= 0
  claim result.0 * a + result.1 * b == a.gcd(b)
  decreases b

  if b == 0 { return (1, 0) }
  (x, y) = bezout(b, a % b)
  prove a.gcd(b) == b.gcd(a % b) by {
    prove a.gcd(b) % b.gcd(a % b) == 0
    prove b.gcd(a % b) % a.gcd(b) == 0
  }

  (y, x - a / b * y)
}

pub proof fn joint_repeat_divides(a: Int, b: Int, multiple: Int) {
  require a > 0, b > 0, multiple % a == 0, multiple % b == 0
  claim multiple % joint_repeat(a, b) == 0

  (x, y) = bezout(a, b)
  prove multiple == joint_repeat(a, b) * (x * (multiple / b) + y * (multiple / a))
}

// The Chinese remainder theorem: the pick that's `p` into one repeat, and `q` into the other.
pub spec fn meeting_pick(a: Int, b: Int, p: Int, q: Int) -> Int {
  opaque

  require a > 0, b > 0, (p - q) % a.gcd(b) == 0
  claim 0 <= result < joint_repeat(a, b) and (result - p) % a == 0 and (result - q) % b == 0

  (x, y) = bezout(a, b)
  gap = (p - q) / a.gcd(b)
  pick = p - gap * x * a
  prove pick == q + gap * y * b
  pick.floor_mod(joint_repeat(a, b))
}

pub proof fn same_remainder(a: Int, b: Int, repeat: Int) {
  require a >= 0, b >= 0, repeat > 0
  claim (a % repeat == b % repeat) == ((a - b) % repeat == 0)
}
