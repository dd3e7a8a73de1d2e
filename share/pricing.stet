// What a gown costs.

pub const currency = "USD"

pub type Money = Decimal(2)
pub type Amount = Money where 0 <= it <= 1_000_000, "Enter an amount from 0 to 1,000,000."

pub data Prices { gown: Amount, per_cm_altered: Amount, custom_pattern: Amount }
