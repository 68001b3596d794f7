// The things that a buyer has to deal with.
import time { Date }

pub type Problem = shortage(Shortage) | waste(Loss) | recalled(Loss) | late(Late)

// A run of days without enough stock. `until` is the last, or none if the end isn't in sight.
pub data Shortage { from: Date, until: Date?, units: Size }

// `lot` is a name such as "batch B1" or "delivery P7".
pub data Loss { lot: Text, units: Size }

pub data Late { purchase: Text, due: Date }
