// Makes up what each load asks for, minute by minute, from a seed.
import fnv
import splitmix
import extra/perlin
import ./loads { Load }

pub type Profiles { weather: perlin.Noise, curves: List<Curve> }
type Curve { noise: perlin.Noise, rating: Int }

// A load's noise is seeded by its name, so adding, removing or moving one load in the list leaves
// the others' profiles as they were, and two replays can be compared.
pub fn Profiles.new(loads: [Load], seed: u64) -> Profiles {
  claim result.ratings() == loads.map(load => load.rating.units)

  mixed = splitmix.mix(seed)
  Profiles {
    weather: perlin.Noise { grid_spacing: 900.0, seed: mixed, octaves: 2 },
    curves: loads.map(load => Curve {
      noise: perlin.Noise {
        grid_spacing: 240.0,
        seed: splitmix.mix(mixed ^ fnv.hash_64(load.name.bytes)),
        octaves: 4,
      },
      rating: load.rating.units,
    }),
  }
}

// What each load asks for in a minute, in watts, which is from 20% to 100% of its rating. Half of
// the swing is shared by the whole building, as weather and occupancy are, so that peaks coincide.
pub fn Profiles.demands(self, minute: Size) -> List<Int> {
  claim result.size == @ratings().size
  claim every i, rating in @ratings() { 0 <= result[i] <= rating }

  weather = sample(@weather, minute)
  @curves.map(curve => {
    share = 0.6 + 0.2 * weather + 0.2 * sample(curve.noise, minute)
    (F64(curve.rating) * share).round().to_int(0, curve.rating) else panic("noise is from -1 to 1")
  })
}

pub spec fn Profiles.ratings(self) -> [Int] { @curves.map(curve => curve.rating) }

// Noise is 0 at its origin whatever the seed, so this follows a line that keeps away from there.
fn sample(noise: perlin.Noise, minute: Size) -> F64 { noise.sample(F64(minute), 12_345.0) }
