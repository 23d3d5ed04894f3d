// Why allowing for a rise in her pen can only make a fall harder to find.
part of falls

proof fn a_rise_shrinks_nothing(size: F64, rise: F64, limit: F64) {
  claim if size > 0.0 and not (rise < 1.0) and size * rise <= limit { size <= limit }
}
