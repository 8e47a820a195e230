// Records for the tests of several modules.
import ./records { Records }

pub const sample_lots: Str = embed "../sample/lots.csv"
pub const sample_transfers: Str = embed "../sample/transfers.csv"

pub fn sample() -> Records {
  records.read(sample_lots, sample_transfers) catch _ { panic("the sample is valid") }
}
