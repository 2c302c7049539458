// Coins for the tests to throw.
import ./currency { Kind, Stock }

pub const minnow: Kind = Stock.minnow.kind()
pub const tide: Kind = Stock.tide.kind()
pub const compass: Kind = Stock.compass.kind()
pub const tower: Kind = Stock.tower.kind()
pub const sol: Kind = Stock.sol.kind()
pub const moon: Kind = Stock.moon.kind()
