// What a run is asked to do. These terms and the first crews decide every plan.
import ./climate { Amount, World }
import ./forecasts { Forecast }

// All three leaders and the ledger are told this before the run. No field has a default, so none
// can be left out by mistake.
pub data Terms {
  world: World,
  policy: Policy,
  prices: Prices,
  forecast: Frozen<Forecast>?,
  cooldown: Cooldown,
}

pub type Policy =
  | lend     // lend workers and reshape grids
  | reshape  // only move rows within a component
  | fixed    // keep the first allocation

// How long a component pauses for each worker that joins it, and each row that changes owner.
pub data Prices { worker: Amount, row: Amount }

// The ticks that have to pass from the start of one transfer's first interval to that of the
// next's.
pub type Cooldown = Int where 0 <= it <= 1_000_000_000
