// Which more certificates would make a release allowed.
import time { Date }
import ./lots { Lot }
import ./names { Name }
import ./nearest { nearest_goals }
import ./network { Network, ReachId }
import ./river { River }

// A certificate that one source lacks.
pub data Need { source: Text, disease: Text }

// For each site, the diseases that are required anywhere that its fish could get to, even in a
// flood, in the order of their bytes. A site has none if certificates alone couldn't clear the lot.
pub fn diseases_to_certify(river: River, lot: Lot) -> List<List<Name>> {
  bars_lot = river.reaches.map(reach => lot.sources.any(source => reach.bars(source)))
  is_barred = nearest_goals(river.network, :flood, bars_lot).map(goal => goal is not none)

  // Each disease is passed back from the reaches that require it, to those that lead there. That
  // stops at a barred site, since whatever leads to one is barred too.
  var pending = List<(ReachId, Name)>()
  for id, reach in river.reaches {
    for disease in reach.required_diseases() { pending.push((id, disease)) }
  }

  inlets = flood_inlets(river.network, is_barred)
  var diseases = List.filled(river.reaches.size, Set<Name>())
  while pending.pop() is some((site, disease)) {
    if is_barred[site] or not diseases[site].add(disease) { continue }
    for neighbor in inlets[site] { pending.push((neighbor, disease)) }
  }

  diseases.map(each => each.keys().sorted())
}

// For each reach, the neighbors that fish can come from in a flood, apart from those that are
// barred. These are found once, so that the other connections aren't tried again for each disease.
fn flood_inlets(network: Network, is_barred: [Bool]) -> List<List<ReachId>> {
  network.exits.map(exits => {
    exits
      .filter(exit => network.is_open(exit.reversed(), :flood) and not is_barred[exit.to])
      .map(exit => exit.to)
  })
}

// What the lot lacks on that date for each site's diseases. Most sites have the same diseases as
// many others, and those share one list.
pub fn needs_by_site(lot: Lot, diseases: [List<Name>], date: Date) -> List<Frozen<List<Need>>> {
  var known = Map<List<Name>, Frozen<List<Need>>>(), needs = List<Frozen<List<Need>>>()
  for each in diseases {
    needs.push(known.get_or_insert_by(each, () => Frozen.of(find_needs(lot, each, date))))
  }

  needs
}

// The certificates for these diseases that the lot lacks on that date, a source at a time.
fn find_needs(lot: Lot, diseases: [Name], date: Date) -> List<Need> {
  var needs = List<Need>()
  for source in lot.sources {
    for disease in diseases {
      if not source.is_certified(disease, date) {
        needs.push(Need { source: source.name, disease })
      }
    }
  }

  needs
}
