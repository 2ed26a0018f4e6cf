// What's known of a settlement.
import ./trip { Km, Name }

pub type Households = Int where 1 <= it <= 9_999, "Enter a number from 1 to 9,999."

// A settlement as the register has it, before anyone has called there.
pub data Place { name: Name, km: Km, households: Households }
