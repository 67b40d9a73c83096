// The measures of paper and type. Their limits are far beyond any certificate, and are there to
// catch a number in the wrong unit.

pub type Mm = Decimal(2)
pub type Length = Mm where 0 <= it <= 2000

pub type Points = Decimal(1)
pub type TypeSize = Points where 1 <= it <= 200

// How wide letters are drawn, as a percentage of their natural width.
pub type Scale = Int where 1 <= it <= 100

// The height of a line, as a percentage of the type size.
pub type Spacing = Int where 100 <= it <= 500
