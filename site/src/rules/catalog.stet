// The species and the mixes of them that can be painted onto the map.
import json { Json }
import ./landscape { Altitude }
import ./species { Profile, Species, Year, species_count }

pub const mix_count = 4
pub type MixId = Int where 0 <= it < mix_count
pub const all_mixes: List<MixId> = List.filled_by(mix_count, id => id)

// In percent.
pub type Share = Int where 0 <= it <= 100

// There's a share for each species, in the order of `Species.all`.
pub data Mix { name: Text, shares: List<Share> }
  where shares.size == species_count and shares.sum() == 100

pub Mix is Json

pub fn Mix.share(self, species: Species) -> Share { @shares[Int(species)] }

pub proof fn shares_make_a_whole(mix: Mix) {
  claim Species.all.sum(species => mix.share(species)) == 100
}

pub fn Mix.species(self) -> List<Species> { Species.all.filter(species => @share(species) > 0) }

pub data Catalog { profiles: List<Profile>, mixes: List<Mix> }
  where profiles.size == species_count and mixes.size == mix_count

pub Catalog is Json

pub fn Catalog.profile(self, species: Species) -> Profile { @profiles[Int(species)] }

// The first species in a mix whose entered range leaves out this altitude.
pub fn Catalog.misfit(self, mix: MixId, altitude: Altitude) -> Species? {
  claim (result is none) == every species: Species {
    @mixes[mix].share(species) == 0
      or @profile(species).lowest <= altitude <= @profile(species).highest
  }

  Species.all.first_where(species => {
    @mixes[mix].share(species) > 0 and not @profile(species).can_grow_at(altitude)
  })
}

// The lowest and highest altitudes that suit all of a mix's species, if any do.
pub fn Catalog.range(self, mix: MixId) -> (Altitude, Altitude)? {
  claim every altitude: Altitude {
    (@misfit(mix, altitude) is none) == (result is some((low, high)) and low <= altitude <= high)
  }

  profiles = @mixes[mix].species().map(species => @profile(species))
  lowest = try profiles.map(profile => profile.lowest).max()
  highest = try profiles.map(profile => profile.highest).min()
  if lowest <= highest { (lowest, highest) } else { none }
}

// The average height of a mix's trees, in centimeters, rounded down.
pub fn Catalog.canopy(self, mix: MixId, altitude: Altitude, year: Year) -> Int {
  spec hundred_trees = Species.all.sum(
    species => @mixes[mix].shares[Int(species)] * @profiles[Int(species)].height(altitude, year)
  )
  claim result * 100 <= hundred_trees < (result + 1) * 100

  Species.all.sum(species => @mixes[mix].share(species) * @profile(species).height(altitude, year))
    / 100
}

// A canopy is no lower than the shortest species in its mix, and no higher than the tallest.
pub proof fn canopy_is_among_its_trees(
  catalog: Catalog,
  mix: MixId,
  altitude: Altitude,
  year: Year,
  least: Int,
  most: Int,
) {
  require every species: Species {
    if catalog.mixes[mix].share(species) > 0 {
      least <= catalog.profile(species).height(altitude, year) <= most
    }
  }

  claim least <= catalog.canopy(mix, altitude, year) <= most

  weighted_sum_is_between(
    catalog.mixes[mix],
    Species.all.map(kind => catalog.profile(kind).height(altitude, year)),
    least,
    most,
  )
}

proof fn weighted_sum_is_between(mix: Mix, heights: [Int], least: Int, most: Int) {
  require heights.size == species_count
  require every kind: Species {
    if mix.share(kind) > 0 { least <= heights[Int(kind)] <= most }
  }

  claim least * 100 <= Species.all.sum(kind => mix.share(kind) * heights[Int(kind)]) <= most * 100

  shares_make_a_whole(mix)
  prove every kind: Species {
    mix.share(kind) * least <= mix.share(kind) * heights[Int(kind)] <= mix.share(kind) * most
  }
}

// A canopy is at least as high if it's older, or lower down.
pub proof fn Catalog.canopies_only_grow(
  self,
  mix: MixId,
  high: Altitude,
  low: Altitude,
  early: Year,
  late: Year,
) {
  require low <= high and early <= late
  claim @canopy(mix, high, early) <= @canopy(mix, low, late)

  prove every kind: Species {
    share = @mixes[mix].share(kind)
    share * @profile(kind).height(high, early) <= share * @profile(kind).height(low, late)
  } by {
    species.trees_only_grow(@profile(kind), high, low, early, late)
  }
}

// These figures are plausible, but they're made up. A planner enters their own.
pub fn starting_catalog() -> Catalog {
  Catalog {
    profiles: Species.all.map(starting_profile),
    mixes: [
      Mix { name: "Valley shade", shares: [60, 20, 20, 0, 0, 0, 0] },
      Mix { name: "Quick pioneers", shares: [0, 60, 40, 0, 0, 0, 0] },
      Mix { name: "Church forest", shares: [0, 0, 0, 40, 30, 30, 0] },
      Mix { name: "Highland", shares: [0, 0, 0, 0, 0, 40, 60] },
    ],
  }
}

table starting_profile(species: Species) -> Profile {
  :wanza  => Profile { lowest: 1500, highest: 2200, loss: 25, growth: 80, full_height: 18 }
  :girar  => Profile { lowest: 1500, highest: 2700, loss: 15, growth: 110, full_height: 7 }
  :bisana => Profile { lowest: 1500, highest: 2600, loss: 10, growth: 130, full_height: 11 }
  :zigba  => Profile { lowest: 1900, highest: 2700, loss: 40, growth: 60, full_height: 30 }
  :weira  => Profile { lowest: 1800, highest: 2900, loss: 30, growth: 40, full_height: 14 }
  :tid    => Profile { lowest: 2000, highest: 3200, loss: 35, growth: 55, full_height: 28 }
  :koso   => Profile { lowest: 2450, highest: 3300, loss: 30, growth: 85, full_height: 18 }
}
