// The quantities that the fitter types in. Their upper limits are far beyond any rooftop job, and
// are there to catch a slip of the keys.

pub type Euros = Decimal(2)
pub type Metres = Decimal(1)

pub type Price = Euros where 0 < it <= 100_000, "Enter a price from €0.01 to €100,000."
pub type Reach = Metres where 0 < it <= 200, "Enter a reach from 0.1 to 200 m."
pub type Kilograms = Int where 1 <= it <= 1_000_000, "Enter a weight from 1 to 1,000,000 kg."
pub type Name = Text where not it.is_blank(), "Enter a name."
