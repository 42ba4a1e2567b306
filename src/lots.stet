// The hatchery's fish.
import json { Json }
import time { Date }
import ./names { Name }

pub type Fertility = fertile | sterile

// Says that fish are free of a disease, from the day that it's issued through the day it expires.
pub data Certificate { disease: Name, issued: Date, expires: Date }
  where issued <= expires, "expires before it's issued"

// Fish that share a strain, a fertility and a set of certificates.
pub data Source is Json {
  name: Name,
  strain: Name,
  fertility: Fertility,
  certificates: List<Certificate>,
}

// Fish that are released together. A lot with no sources would pass every test, so there's none.
pub type Lot { pub readonly name: Name, pub readonly sources: Set<Source> }
  claim not @sources.is_empty()
  // A report gives just a source's name, so that has to say which fish are meant.
  claim have_own_names(@sources)

spec fn have_own_names(sources: Set<Source>) -> Bool {
  every one in sources {
    every other in sources {
      if one.name == other.name { one == other }
    }
  }
}

pub fn Lot.of(take source: Source) -> Lot {
  claim every other: Source { result.sources.has(other) == (other == old source) }

  Lot { name: source.name, sources: Set.of([source]) }
}

// The parts may be mixes themselves. A source that several of them share is kept once.
// It panics if the name is blank, or if two different sources have one name.
pub fn Lot.mix(name: Str, parts: [Lot]) -> Lot {
  require not parts.is_empty()
  claim result.name == name
  claim every source: Source {
    result.sources.has(source) == any part in parts { part.sources.has(source) }
  }

  var sources = Set<Source>()
  for part in parts { sources.add_all(part.sources) }
  if repeated_name(sources) is some(repeated) {
    panic("two different sources are named {repeated}")
  }

  // A Name can't be blank, so making one is what refuses a blank name.
  Lot { name: Name(name), sources }
}

fn repeated_name(sources: Set<Source>) -> Name? {
  claim (result is none) == have_own_names(sources)

  var names = Set<Name>()
  for source in sources {
    if not names.add(source.name) { return source.name }
  }

  none
}

pub spec fn Source.holds(self, disease: Str, date: Date) -> Bool {
  any held in @certificates {
    held.disease == disease and held.issued <= date and date <= held.expires
  }
}

pub fn Source.is_certified(self, disease: Str, date: Date) -> Bool {
  claim result == @holds(disease, date)

  @certificates.any(each => each.disease == disease and each.counts_on(date))
}

// The diseases that every source is certified free of on that date.
pub fn Lot.certified_diseases(self, date: Date) -> Set<Name> {
  claim every disease: Name {
    result.has(disease) == every source in @sources { source.holds(disease, date) }
  }

  var diseases = @sources.key_at(0).certified_diseases(date)
  for at in 1..@sources.size {
    invariant every disease: Name {
      diseases.has(disease) == every done in 0..at { @sources.key_at(done).holds(disease, date) }
    }

    diseases.retain_all(@sources.key_at(at).certified_diseases(date))
  }

  diseases
}

fn Source.certified_diseases(self, date: Date) -> Set<Name> {
  claim every disease: Name { result.has(disease) == @holds(disease, date) }

  Set.of(@certificates.filter(held => held.counts_on(date)).map(held => held.disease))
}

pub fn Certificate.counts_on(self, date: Date) -> Bool { @issued <= date <= @expires }
