// The prices that a change of division is weighed by.

pub const max_refill = 1_000_000_000_000_000
pub const max_epochs = 1_000_000

pub type RefillCycles = Int where 0 <= it <= max_refill
pub type Epochs = Int where 1 <= it <= max_epochs

// The stated cost of refilling one way, and the number of epochs in which it has to pay for itself.
pub data Tariff { refill: RefillCycles, horizon: Epochs }

// At this tariff, the greatest gain is the greatest saving.
pub const free_refills = Tariff { refill: 0, horizon: 1 }
