// The things that go wrong in a lace row, and what each does to the count at its end.
import json { Json }

pub table Cause    | count_change: Int | title: Str {
  extra_yarn_over  | 1                 | "Extra yarn over"
  missed_decrease  | 1                 | "Missed decrease"
  missed_yarn_over | -1                | "Missed yarn over"
  extra_decrease   | -1                | "Extra decrease"
  dropped_stitch   | -1                | "Dropped stitch"
  wrong_lean       | 0                 | "Wrong lean"
  swapped          | 0                 | "Swapped order"
  miscount         | 0                 | "Miscounted knits"
}

pub Cause is Json

pub fn Cause.cancels(self, other: Cause) -> Bool { @count_change + other.count_change == 0 }
