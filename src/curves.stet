// Frequency responses, and how closely two of them agree.

// Decibels are exact, so that rounding never decides whether a pair is within a tolerance.
pub type Decibels = Decimal(6)
pub type Level = Decibels where -1000 <= it <= 1000
pub type Tolerance = Decibels where 0 <= it <= 2000

// A driver's level at each measured frequency.
pub type Curve = List<Level>

pub type Grade = premium | standard

pub data Tolerances { premium: Tolerance, standard: Tolerance } where premium <= standard

pub fn Tolerances.of_grade(self, grade: Grade) -> Tolerance {
  match grade {
    :premium => @premium
    :standard => @standard
  }
}

// The meaning of "within tolerance" in every claim.
pub spec fn agree(a: [Level], b: [Level], tolerance: Decibels) -> Bool {
  a.size == b.size
    and every at in 0..a.size { a[at] - b[at] <= tolerance and b[at] - a[at] <= tolerance }
}

// Returns the largest difference between two curves, or none as soon as one is over `limit`.
pub fn gap_within(a: [Level], b: [Level], limit: Tolerance) -> Tolerance? {
  require a.size == b.size
  claim (result is not none) == agree(a, b, limit)
  claim if result is some(gap) {
    gap <= limit and every other: Tolerance { agree(a, b, other) == (gap <= other) }
  }

  var gap: Tolerance = 0
  for at, level in a {
    difference = (level - b[at]).abs()
    if difference > limit { return none }
    if difference > gap { gap = difference }
  }

  gap
}

// Returns the best grade that two curves meet.
pub fn Tolerances.grade(self, a: [Level], b: [Level]) -> Grade? {
  require a.size == b.size
  claim (result == :premium) == agree(a, b, @premium)
  claim (result is not none) == agree(a, b, @standard)

  gap = try gap_within(a, b, @standard)
  if gap <= @premium { :premium } else { :standard }
}
