stet 55

limits
  // Noise has to come from the caller's Random, since numbers that can be predicted hide nothing.
  nobody may use Random.implement
