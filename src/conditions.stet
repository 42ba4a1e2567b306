// What a reach demands of the fish that get to it.
import json { Json }
import time { Date }
import ./lots { Lot, Source }
import ./names { Name }

pub data Conditions {
  // The only strains that are permitted. None permits any, and an empty list permits no fish.
  strains: List<Name>? = none,
  sterile_only: Bool = false,
  // The diseases that fish have to be certified free of on the day of their release.
  certificates: List<Name> = [],
}

// Some programs write an empty list as null, so a null mustn't be read as "any strain".
pub Conditions is Json { null_is_none = false }

// Protected native fish. Whatever their conditions say, no other strain may breed with them.
pub data Population { name: Name, strain: Name, conditions: Conditions = Conditions {} }

pub data Reach {
  name: Name,
  conditions: Conditions = Conditions {},
  populations: List<Frozen<Population>> = [],
}

pub type Fault =
  | strain_not_permitted
  | not_sterile
  | not_certified(disease: Text)
  | could_interbreed

// One source's failure to meet one condition. With no population, the condition is the reach's own.
pub data Breach { source: Text, population: Text?, fault: Fault }

// These spec functions state the rules for the claims, and share no code with what applies them.
pub spec fn qualifies(lot: Lot, reach: Reach, date: Date) -> Bool {
  every source in lot.sources { is_welcome(source, reach, date) }
}

pub spec fn is_welcome(source: Source, reach: Reach, date: Date) -> Bool {
  meets(source, reach.conditions, date) and every population in reach.populations {
    meets(source, population.conditions, date)
      and (source.fertility is :sterile or source.strain == population.strain)
  }
}

pub spec fn meets(source: Source, conditions: Conditions, date: Date) -> Bool {
  (if conditions.strains is some(permitted) { permitted.has(source.strain) })
    and (if conditions.sterile_only { source.fertility is :sterile })
    and every disease in conditions.certificates {
      any held in source.certificates {
        held.disease == disease and held.issued <= date and date <= held.expires
      }
    }
}

pub spec fn asks_anything(reach: Reach) -> Bool {
  reach.populations.size > 0
    or reach.conditions.strains is not none
    or reach.conditions.sterile_only
    or reach.conditions.certificates.size > 0
}

pub spec fn is_barred_from(source: Source, reach: Reach) -> Bool {
  is_barred_by(source, reach.conditions) or any population in reach.populations {
    is_barred_by(source, population.conditions)
      or (source.fertility is :fertile and source.strain != population.strain)
  }
}

pub spec fn is_barred_by(source: Source, conditions: Conditions) -> Bool {
  (conditions.strains is some(permitted) and not permitted.has(source.strain))
    or (conditions.sterile_only and source.fertility is not :sterile)
}

pub spec fn is_required_in(disease: Name, reach: Reach) -> Bool {
  reach.conditions.certificates.has(disease)
    or any population in reach.populations { population.conditions.certificates.has(disease) }
}

// Everything that keeps the lot out of this reach, if it's released on that date. It reads every
// source's certificates, so it's for explaining a verdict. To find which of many reaches object,
// use objections.stet.
pub fn Reach.breaches(self, lot: Lot, date: Date) -> List<Breach> {
  claim result.is_empty() == qualifies(lot, self, date)

  var breaches = List<Breach>()
  for source in lot.sources {
    for fault in @conditions.faults(source, date) {
      breaches.push(Breach { source: source.name, population: none, fault })
    }

    for population in @populations {
      for fault in population.faults(source, date) {
        breaches.push(Breach { source: source.name, population: population.name, fault })
      }
    }
  }

  breaches
}

pub fn Reach.has_conditions(self) -> Bool {
  claim result == asks_anything(self)

  // No reach that could turn a fish away is passed over as having nothing to say.
  claim result or every source: Source {
    every date: Date { is_welcome(source, self, date) }
  }

  @conditions != Conditions {} or not @populations.is_empty()
}

// Whether the reach objects to any source's strain or fertility, which no certificate can mend.
pub fn Reach.bars_any(self, lot: Lot) -> Bool {
  claim result == any source in lot.sources { is_barred_from(source, self) }

  lot.sources.any(source => @bars(source))
}

fn Reach.bars(self, source: Source) -> Bool {
  claim result == is_barred_from(source, self)

  @conditions.bars(source) or @populations.any(population => {
    population.conditions.bars(source) or population.could_interbreed(source)
  })
}

// Whether the reach and its populations ask about no diseases but these.
pub fn Reach.requires_only(self, diseases: Set<Name>) -> Bool {
  claim result == every disease: Name {
    if is_required_in(disease, self) { diseases.has(disease) }
  }

  @conditions.requires_only(diseases)
    and @populations.all(population => population.conditions.requires_only(diseases))
}

// The diseases that the reach or any of its populations asks about. Some may be listed twice.
pub fn Reach.required_diseases(self) -> List<Name> {
  claim every disease: Name { result.has(disease) == is_required_in(disease, self) }

  @conditions.certificates + @populations.flat_map(population => population.conditions.certificates)
}

fn Population.faults(self, source: Source, date: Date) -> List<Fault> {
  var faults = @conditions.faults(source, date)
  if @could_interbreed(source) { faults.push(:could_interbreed) }
  faults
}

fn Population.could_interbreed(self, source: Source) -> Bool {
  source.fertility is :fertile and source.strain != @strain
}

fn Conditions.bars(self, source: Source) -> Bool { @bars_strain(source) or @bars_fertility(source) }

fn Conditions.requires_only(self, diseases: Set<Name>) -> Bool {
  @certificates.all(disease => diseases.has(disease))
}

fn Conditions.bars_strain(self, source: Source) -> Bool {
  @strains is some(permitted) and not permitted.has(source.strain)
}

fn Conditions.bars_fertility(self, source: Source) -> Bool {
  @sterile_only and source.fertility is :fertile
}

fn Conditions.faults(self, source: Source, date: Date) -> List<Fault> {
  claim result.is_empty() == meets(source, self, date)

  var faults = List<Fault>()
  if @bars_strain(source) { faults.push(:strain_not_permitted) }
  if @bars_fertility(source) { faults.push(:not_sterile) }
  for disease in @certificates {
    if not source.is_certified(disease, date) { faults.push(:not_certified(disease)) }
  }

  faults
}

// Mixing neither hides a source that a reach would refuse, nor spoils a lot that it would take.
pub proof fn mix_qualifies_as_its_parts_do(name: Str, parts: [Lot], reach: Reach, date: Date) {
  require not parts.is_empty()
  claim if Lot.mix(name, parts) returns mix {
    qualifies(mix, reach, date) == every part in parts { qualifies(part, reach, date) }
  }
}

pub spec fn is_unbarred_and_certified(source: Source, reach: Reach, date: Date) -> Bool {
  not is_barred_from(source, reach) and every disease: Name {
    if is_required_in(disease, reach) { source.holds(disease, date) }
  }
}

// A reach can only object to a source's strain, its fertility or a certificate that it lacks.
proof fn welcome_takes_just_certificates(source: Source, reach: Reach, date: Date) {
  claim is_welcome(source, reach, date) == is_unbarred_and_certified(source, reach, date)
}

// The same goes for each source of a lot, at each of these reaches.
pub proof fn lots_take_just_certificates(lot: Lot, reaches: [Reach], date: Date) {
  claim every reach in reaches {
    every source in lot.sources {
      is_welcome(source, reach, date) == is_unbarred_and_certified(source, reach, date)
    }
  } by {
    welcome_takes_just_certificates(source, reach, date)
  }
}
