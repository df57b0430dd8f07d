// When a value or some data counts as unchanged.
//
// A tree replaces a value with an equal one, such as 0.0 with -0.0, and tells no reader. It may do
// that many times, so this allows a series of equal items. The claims then hold for any type's
// `==`, but the two ends of a series are only equal if that's transitive.

part of tree

spec data Series<T: Owned> { items: [T?] }

// There was nothing to read, or it has only been replaced by equal things.
spec fn is_as_it_was<T: Owned>(before: T?, after: T?) -> Bool {
  opaque
  before is none or any series: Series<T> { series.leads(before, after) }
}

spec fn Series.leads(self, from: T?, to: T?) -> Bool {
  @items.size > 0
    and identical(@items[0], from)
    and identical(@items[@items.size - 1], to)
    and every i in 1..@items.size {
      @items[i - 1] is some(earlier) and @items[i] is some(later) and earlier == later
    }
}

proof fn series_is_enough<T: Owned>(series: Series<T>, before: T?, after: T?) {
  claim if series.leads(before, after) { is_as_it_was(before, after) }
}

proof fn kept_or_equal_is_as_it_was<T: Owned>(before: T?, after: T?) {
  about is_as_it_was(before, after)
  claim if is_kept(before, after)
      or (before is some(earlier) and after is some(later) and earlier == later) {
    is_as_it_was(before, after)
  }

  unfold is_as_it_was(before, after)
  series_is_enough(Series { items: [before] }, before, after)
  series_is_enough(Series { items: [before, after] }, before, after)
}

proof fn runs_join<T: Owned>(first: T?, second: T?, third: T?) {
  about is_as_it_was(first, second), is_as_it_was(second, third)
  claim if is_as_it_was(first, second) and is_as_it_was(second, third) {
    is_as_it_was(first, third)
  }

  unfold is_as_it_was(first, second)
  unfold is_as_it_was(second, third)
  prove every early: Series<T> {
    every late: Series<T> {
      if early.leads(first, second) and late.leads(second, third) { is_as_it_was(first, third) }
    }
  } by {
    series_is_enough(Series { items: early.items + late.items[1..] }, first, third)
  }
}
