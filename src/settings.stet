// What a run is asked to do, and how it goes about it.
import ./calendar { Season, Unit }
import ./horizons { Horizons }

// The command's options, with their defaults filled in.
pub data Rules {
  unit: Unit,
  season: Season,
  exclude: List<Text> = [],
  prefer: Text? = none,
  horizons: Horizons = Horizons.undivided(),
  by_group: Bool = false,  // whether each group has its own table of lead times
  top: Size = 10,          // how many of the products that overrides harmed are listed
}

// How many products share a batch.
pub type BandSize = u32 where it > 0

// How the work is cut up, which doesn't change the findings. Tests make these small.
pub data Sizes {
  band: BandSize = 256,
  chunk_bytes: Size where it > 0 = 1 << 17,  // read at once, and small enough to stay in the cache
  job_bytes: Size where it > 0 = 1 << 20,    // the least that's worth another core's while
  reach: Size = 1 << 16,                     // how many bytes a probe may read to find a row
}
