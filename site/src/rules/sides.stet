// The two candidates. The player is the challenger, and the rival is the sitting mayor.

pub type Side = you | rival

pub fn Side.other(self) -> Side {
  claim result != self

  if self == :you { :rival } else { :you }
}

// One value for each candidate.
pub data Both<T> { you: T, rival: T }

pub fn Both.of(self, side: Side) -> read T {
  claim identical(result, match side {
    :you => @you
    :rival => @rival
  })

  if side == :you { @you } else { @rival }
}
