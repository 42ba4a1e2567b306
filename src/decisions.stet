// Decides whether a lot may be released into a reach.
import time { Date }
import ./conditions { Breach, asks_anything, qualifies }
import ./lots { Lot }
import ./names { Name }
import ./network { Level, ReachId, Step }
import ./objections { objectors_among }
import ./river { River }
import ./screens { find_screens }
import ./spread { Spread, Swim, is_path, no_reach_is_missed }

// `site` is a position, where an edited survey may have another reach. `site_name` says which one
// is meant.
pub data Release { lot: Frozen<Lot>, site: ReachId, site_name: Name, date: Date }

// Whether the river has the release's own reach at the release's position.
pub fn Release.fits(self, river: River) -> Bool {
  @site < river.reaches.size and river.reaches[@site].name == @site_name
}

pub type Verdict =
  | allowed      // The lot qualifies for every reach that it can get to, even in a flood.
  | conditional  // It does at normal level, but not in a flood.
  | refused      // It doesn't even at normal level.

pub data Decision {
  verdict: Verdict,
  // The nearest reach that objects. For an allowed release it's the nearest that has conditions, or
  // else the site.
  deciding_reach: ReachId,
  // How fish get from the site to that reach, and the lowest level at which they can.
  path: List<Step>,
  level: Level,
  // The conditions that the lot doesn't meet there.
  breaches: List<Breach> = [],
  // The other reaches that object at that level, nearest first.
  other_objectors: List<ReachId> = [],
  // The flood crossings that all have to be closed to fish before a conditional release.
  screens: List<Step> = [],
}

// Whether the released fish can swim this way, and so get to a reach that they don't qualify for.
pub spec fn does_harm(river: River, release: Release, level: Level, swim: Swim) -> Bool {
  is_path(river.network, level, release.site, swim.steps, swim.end)
    and river.reaches.get(swim.end) is some(reach)
    and not qualifies(release.lot, reach, release.date)
}

pub spec fn is_harmless(river: River, release: Release, level: Level) -> Bool {
  every swim: Swim { not does_harm(river, release, level, swim) }
}

// Whether fish can swim this way from the site, and so get to a reach that has any conditions.
pub spec fn finds_conditions(river: River, site: ReachId, level: Level, swim: Swim) -> Bool {
  is_path(river.network, level, site, swim.steps, swim.end)
    and river.reaches.get(swim.end) is some(reach)
    and asks_anything(reach)
}

pub spec fn is_unrestricted(river: River, site: ReachId, level: Level) -> Bool {
  every swim: Swim { not finds_conditions(river, site, level, swim) }
}

// Follows the river from the site, at normal level and then in flood, and asks each reach on the
// way.
pub fn decide(river: River, release: Release) -> Decision {
  require release.fits(river)
  claim (result.verdict is :allowed)
    == (is_harmless(river, release, :normal) and is_harmless(river, release, :flood))
  claim (result.verdict is :refused) == not is_harmless(river, release, :normal)
  claim is_path(river.network, result.level, release.site, result.path, result.deciding_reach)
  claim if result.verdict is :refused { result.level is :normal }
  claim (result.verdict is :allowed)
    == qualifies(release.lot, river.reaches[result.deciding_reach], release.date)

  // An allowed release shows a reach with conditions if it can get to one, and otherwise its site.
  claim if result.verdict is :allowed {
    if is_unrestricted(river, release.site, :normal)
        and is_unrestricted(river, release.site, :flood) {
      result.deciding_reach == release.site and result.path.is_empty() and result.level is :normal
    } else {
      asks_anything(river.reaches[result.deciding_reach])
        and (result.level is :flood) == is_unrestricted(river, release.site, :normal)
    }
  }

  // No reach that could have decided is nearer, and there's no shorter way to the one that did.
  claim every swim: Swim {
    if does_harm(river, release, result.level, swim) { result.path.size <= swim.steps.size }
  }

  claim if result.verdict is :allowed {
    every swim: Swim {
      if finds_conditions(river, release.site, result.level, swim) {
        result.path.size <= swim.steps.size
      }
    }
  }

  // Every way to do harm goes through a screen, and no screen is in the way at normal level.
  claim if result.verdict is :conditional {
    every swim: Swim {
      if does_harm(river, release, :flood, swim) {
        any step in swim.steps { result.screens.has(step) }
      }
    }
  }

  claim every screen in result.screens {
    river.network.can_swim(screen, :flood) and not river.network.can_swim(screen, :normal)
  }

  normal = Spread.new(river.network, release.site, :normal)
  normal_objectors = find_objectors(river, release, normal)
  if not normal_objectors.is_empty() {
    return hold_back(:refused, river, release, normal, normal_objectors)
  }

  flood = Spread.new(river.network, release.site, :flood)
  flood_objectors = find_objectors(river, release, flood)
  if not flood_objectors.is_empty() {
    screens = find_screens(river.network, normal, flood_objectors)
    return hold_back(:conditional, river, release, flood, flood_objectors, screens)
  }

  if nearest_with_conditions(river, normal) is some(id) { return allow(normal, id) }
  if nearest_with_conditions(river, flood) is some(id) { return allow(flood, id) }
  allow(normal, release.site)
}

// The reaches in the spread that the lot doesn't qualify for, nearest first.
fn find_objectors(river: River, release: Release, spread: Spread) -> List<ReachId> {
  proved require spread.start == release.site and spread.is_of(river.network)
  claim every id in result { spread.has(id) and id < river.reaches.size }
  claim every id, reach in river.reaches {
    result.has(id) == (spread.has(id) and not qualifies(release.lot, reach, release.date))
  }

  claim every swim: Swim {
    if does_harm(river, release, spread.level, swim) {
      result.has(swim.end) and spread.distance_to(result[0]) <= swim.steps.size
    }
  }

  claim result.is_empty() == is_harmless(river, release, spread.level)

  objectors = objectors_among(river, spread.reaches, release.lot, release.date)

  prove every swim: Swim {
    if does_harm(river, release, spread.level, swim) {
      objectors.has(swim.end) and spread.distance_to(objectors[0]) <= swim.steps.size
    }
  } by {
    no_reach_is_missed(spread, river.network, swim.steps, swim.end)
  }

  prove if objectors.first() is some(end) {
    does_harm(river, release, spread.level, Swim { steps: spread.traced(end), end })
  }

  objectors
}

fn nearest_with_conditions(river: River, spread: Spread) -> ReachId? {
  proved require spread.is_of(river.network)
  claim (result is none) == is_unrestricted(river, spread.start, spread.level)
  claim if result is some(id) { spread.has(id) and asks_anything(river.reaches[id]) }
  claim every swim: Swim {
    if finds_conditions(river, spread.start, spread.level, swim) {
      result is some(id) and spread.distance_to(id) <= swim.steps.size
    }
  }

  nearest = spread.reaches.first_where(id => river.reaches[id].has_conditions())

  prove every swim: Swim {
    if finds_conditions(river, spread.start, spread.level, swim) {
      nearest is some(id) and spread.distance_to(id) <= swim.steps.size
    }
  } by {
    no_reach_is_missed(spread, river.network, swim.steps, swim.end)
  }

  prove if nearest is some(end) {
    finds_conditions(river, spread.start, spread.level, Swim { steps: spread.traced(end), end })
  }

  nearest
}

// A decision that the nearest of these objectors stands in the release's way.
fn hold_back(
  verdict: Verdict,
  river: River,
  release: Release,
  spread: Spread,
  objectors: [ReachId],
  take screens: List<Step> = [],
) -> Decision {
  nearest = objectors[0]
  Decision {
    verdict,
    deciding_reach: nearest,
    path: spread.path_to(nearest),
    level: spread.level,
    breaches: river.reaches[nearest].breaches(release.lot, release.date),
    other_objectors: copy objectors[1..],
    screens,
  }
}

fn allow(spread: Spread, id: ReachId) -> Decision {
  Decision { verdict: :allowed, deciding_reach: id, path: spread.path_to(id), level: spread.level }
}

// The harm that matters most, stated without the conditions: wherever the fish of an allowed
// release swim, at either level, they never meet a protected population that they could hybridize.
pub proof fn natives_are_never_hybridized(
  river: River,
  release: Release,
  level: Level,
  swim: Swim,
) {
  require release.fits(river) and decide(river, release).verdict is :allowed
  require is_path(river.network, level, release.site, swim.steps, swim.end)
  claim every population in river.reaches[swim.end].populations {
    every source in release.lot.sources {
      if source.fertility is :fertile { source.strain == population.strain }
    }
  }
}
