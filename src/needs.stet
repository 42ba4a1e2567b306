// Which more certificates would make a release allowed.
part proofs/needs_lemmas

import time { Date }
import ./conditions { is_barred_from, is_required_in }
import ./lots { Lot }
import ./names { Name }
import ./nearest { nearest_goals }
import ./network { Network, ReachId, Step }
import ./objections { Bars }
import ./paths { can_get_to, can_stay, every_step_leads_on, marks_spread_back }
import ./river { River }

// A certificate that one source lacks.
pub data Need { source: Name, disease: Name }

// For each site, the diseases that are required anywhere that its fish could get to, even in a
// flood, in the order of their bytes. A site has none if certificates alone couldn't clear the lot.
pub fn diseases_to_certify(bars: Bars) -> List<List<Name>> {
  spec lot = bars.lot

  claim result.size == bars.river.reaches.size
  claim every site, diseases in result {
    every disease: Name {
      diseases.has(disease) == is_to_certify(bars.river, lot, site, disease)
    }
  }

  river = bars.river
  is_barred = find_barred(bars)
  inlets = flood_inlets(river.network, is_barred)

  // Each disease is passed back from the reaches that require it, to those that lead there. That
  // stops at a barred site, since whatever leads to one is barred too.
  var pending = requirements(river), diseases = List.filled(river.reaches.size, Set<Name>())
  while pending.pop() is some((site, disease)) {
    invariant is_all_required(river, is_barred, diseases, pending)
    invariant is_none_lost(river, is_barred, inlets, diseases, pending)

    if is_barred[site] or not diseases[site].add(disease) { continue }
    proof inlets_require_as_much(river, site, disease)
    pending.append(inlets[site].map(neighbor => (neighbor, disease)))
  }

  prove every disease: Name {
    every site in 0..diseases.size {
      if is_to_certify(river, lot, site, disease) { diseases[site].has(disease) }
    }
  } by {
    no_site_is_missed(river, lot, diseases.map(found => found.has(disease)), disease)
  }

  // This step keeps the proof quick.
  prove every site, found in diseases {
    every disease: Name {
      found.has(disease) == is_to_certify(river, lot, site, disease)
    }
  }

  diseases.map(each => in_order(each))
}

fn in_order(diseases: Set<Name>) -> List<Name> {
  claim every disease: Name { result.has(disease) == diseases.has(disease) }

  diseases.keys().sorted()
}

// For each site, whether its fish could get to a reach that bars the lot, even in a flood.
fn find_barred(bars: Bars) -> List<Bool> {
  claim result.size == bars.river.reaches.size
  claim every site, is_barred in result { is_barred == is_barred_at(bars.river, bars.lot, site) }

  nearest_goals(bars.river.network, :flood, bars.by_reach).map(goal => goal is not none)
}

// Each reach, paired with each disease that it asks about.
fn requirements(river: River) -> List<(ReachId, Name)> {
  claim every (id, disease) in result {
    id < river.reaches.size and is_required_at(river, id, disease)
  }

  claim every id, reach in river.reaches {
    every disease: Name {
      if is_required_in(disease, reach) { result.has((id, disease)) }
    }
  }

  var pairs = List<(ReachId, Name)>()
  for id, reach in river.reaches {
    proof can_stay(river.network, :flood, id)
    for disease in reach.required_diseases() { pairs.push((id, disease)) }
  }

  pairs
}

// For each reach, the neighbors that fish can come from in a flood, apart from those that are
// barred. These are found once, so that the other connections aren't tried again for each disease.
fn flood_inlets(network: Network, is_barred: [Bool]) -> List<List<ReachId>> {
  proved require is_barred.size == network.exits.size
  claim result.size == network.exits.size
  claim every reach, inlets in result {
    every inlet in inlets {
      inlet < result.size and any exit in network.exits[reach] {
        exit.to == inlet and network.can_swim(exit.reversed(), :flood)
      }
    }
  }

  claim every inlets in result {
    every inlet in inlets { not is_barred[inlet] }
  }

  claim every step: Step {
    if network.can_swim(step, :flood) and not is_barred[step.from] {
      result[step.to].has(step.from)
    }
  }

  prove every step: Step {
    if network.can_swim(step, :flood) { network.exits[step.to].has(step.reversed()) }
  }

  network.exits.map(exits => {
    exits
      .filter(exit => network.is_open(exit.reversed(), :flood) and not is_barred[exit.to])
      .map(exit => exit.to)
  })
}

// What the lot lacks on that date for each site's diseases. Most sites have the same diseases as
// many others, and those share one list.
pub fn needs_by_site(lot: Lot, diseases: [List<Name>], date: Date) -> List<Frozen<List<Need>>> {
  claim result.size == diseases.size
  claim every site, needs in result { are_needs(needs, lot, diseases[site], date) }

  var known = Map<List<Name>, Frozen<List<Need>>>(), needs = List<Frozen<List<Need>>>()
  for each in diseases {
    invariant every listed, found in known { are_needs(found, lot, listed, date) }

    needs.push(known.get_or_insert_by(each, () => Frozen.of(find_needs(lot, each, date))))
  }

  needs
}

// The certificates for these diseases that the lot lacks on that date, a source at a time.
fn find_needs(lot: Lot, diseases: [Name], date: Date) -> List<Need> {
  claim are_needs(result, lot, diseases, date)

  var needs = List<Need>()
  for source in lot.sources {
    for disease in diseases {
      invariant every need in needs { diseases.has(need.disease) and is_lacking(lot, need, date) }

      if not source.is_certified(disease, date) {
        needs.push(Need { source: source.name, disease })
      }
    }
  }

  prove every source in lot.sources {
    every disease in diseases {
      source.holds(disease, date) or needs.has(Need { source: source.name, disease })
    }
  }

  needs
}

// The rest of this file defines the terms that the claims above use.

// Whether a reach that the fish could get to, even in a flood, objects to a strain or a fertility.
pub spec fn is_barred_at(river: River, lot: Lot, site: ReachId) -> Bool {
  any id, reach in river.reaches {
    can_get_to(river.network, :flood, site, id)
      and any source in lot.sources { is_barred_from(source, reach) }
  }
}

// Whether a reach that the fish could get to, even in a flood, asks about the disease.
pub spec fn is_required_at(river: River, site: ReachId, disease: Name) -> Bool {
  any id, reach in river.reaches {
    can_get_to(river.network, :flood, site, id) and is_required_in(disease, reach)
  }
}

pub spec fn is_to_certify(river: River, lot: Lot, site: ReachId, disease: Name) -> Bool {
  not is_barred_at(river, lot, site) and is_required_at(river, site, disease)
}

pub spec fn is_lacking(lot: Lot, need: Need, date: Date) -> Bool {
  any source in lot.sources {
    source.name == need.source and not source.holds(need.disease, date)
  }
}

// Whether these are just the certificates for those diseases that the lot lacks on that date.
pub spec fn are_needs(needs: [Need], lot: Lot, diseases: [Name], date: Date) -> Bool {
  every need: Need {
    needs.has(need) == (diseases.has(need.disease) and is_lacking(lot, need, date))
  }
}
