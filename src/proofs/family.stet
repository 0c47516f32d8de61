// Why each end of a range is in just one of a group's halves.
part of family

pub proof fn ends_in_halves(family: Family, from: Int, middle: Int, to: Int) {
  require from <= middle <= to
  claim family.ends_between(from, to)
    == family.ends_between(from, middle) + family.ends_between(middle, to)
}
