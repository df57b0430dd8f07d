// The types that the random tests use as data and as values. Each stands for the model's numbers.

import type_parts { Optional }

pub trait Payload: Key + Copy + Owned {
  holding(number: Int) -> Self
  number(self) -> Int
}

pub Int is Payload {
  fn holding(number: Int) -> Int { number }
  fn number(self) -> Int { self }
}

// This owns memory, of a size that depends on its number, and has more than one case.
pub type Parcel = empty | labeled(Text, List<Int>)

pub Parcel is Payload {
  fn holding(number: Int) -> Parcel {
    if number == 0 { return :empty }
    :labeled("{number}".pad_start(40), List.filled(number % 5, number))
  }

  fn number(self) -> Int {
    :labeled(text, _) = self else return 0
    number = text.trim().to_int() else panic("a label is a number")
    expect self == Parcel.holding(number)
    number
  }
}

// A value that's none mustn't be taken for a missing one.
pub Optional<T: Payload> is Payload {
  fn holding(number: Int) -> T? {
    if number == 0 { none } else { T.holding(number) }
  }

  fn number(self) -> Int { self?.number() else 0 }
}
