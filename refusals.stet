// Why loading refused its input, and how that's put to a user.

import ./stretch { Width, max_count }

pub data WrongWidth { found: u8, expected: Width }

// `size` has a Size's range. If it were declared as one, a caller's list of these sizes would
// become a List<Size>, and code that adds a -1 to it would no longer build.
pub data OverLimit { size: Int, max_values: Size } where 0 <= size <= max_count

// `damaged` has the offset of the first thing that's missing, impossible or left over.
pub type Refusal = wrong_width(WrongWidth) | over_limit(OverLimit) | damaged(Size)

Refusal is Shown {
  fn text(self) -> Text {
    match self {
      :wrong_width(e) => "the packed values have a width of {e.found}, and not {e.expected}"
      :over_limit(e) => "there are {e.size} packed values, but max_values is {e.max_values}"
      :damaged(offset) => "the packed values are damaged at byte {offset}"
    }
  }
}

pub data PartWrongWidth { offset: Size, found: u8, expected: Width }

// `size` counts up to the end of the refused part, and so may be beyond a Size.
pub data PartOverLimit { offset: Size, size: Int, max_values: Size }

// The same kinds as a Refusal, but each has the offset where the refused part begins.
pub type PartRefusal = wrong_width(PartWrongWidth) | over_limit(PartOverLimit) | damaged(Size)

// The byte where the refused part begins. The bytes before it load under the same limit.
pub fn PartRefusal.offset(self) -> Size {
  match self {
    :wrong_width(e) => e.offset
    :over_limit(e) => e.offset
    :damaged(offset) => offset
  }
}

PartRefusal is Shown {
  fn text(self) -> Text {
    place = "at byte {@offset()}"
    match self {
      :wrong_width(e) => "the packed values {place} have a width of {e.found}, and not {e.expected}"
      :over_limit(e) =>
        "there are {e.size} packed values with the part {place}, but max_values is {e.max_values}"
      :damaged(_) => "the packed values are damaged {place}"
    }
  }
}
