import ./samples { certified, day, fish, healthy_fish }

const today = day("2027-04-15")
const natives = Population { name: "greenbacks", strain: "greenback" }

fn faults_at(reach: Reach, source: Source) -> List<Fault> {
  reach.breaches(Lot.of(source), today).map(breach => breach.fault)
}

fn home_of(population: Population) -> Reach {
  Reach { name: "creek", populations: [Frozen.of(population)] }
}

test "a reach with no conditions takes any fish" (source: Source) {
  reach = Reach { name: "creek" }
  expect faults_at(reach, source) == [] and not reach.has_conditions()
}

test "a population keeps out fertile fish of other strains" {
  reach = home_of(natives)
  expect faults_at(reach, fish("rainbow", :fertile)) == [:could_interbreed]
  expect faults_at(reach, fish("rainbow", :sterile)) == []
  expect faults_at(reach, fish("greenback", :fertile)) == []
}

test "permitting a strain doesn't let it breed with a population" {
  reach = home_of(Population { ..natives, conditions: Conditions { strains: ["rainbow"] } })
  expect faults_at(reach, fish("rainbow", :fertile)) == [:could_interbreed]
}

test "two populations of different strains leave room only for sterile fish" {
  others = Population { name: "bull trout", strain: "bull" }
  reach = Reach { name: "creek", populations: [Frozen.of(natives), Frozen.of(others)] }
  expect faults_at(reach, fish(each("greenback", "bull"), :fertile)) == [:could_interbreed]
  expect faults_at(reach, fish("bull", :sterile)) == []
}

test "an empty list of strains closes a reach" (source: Source) {
  reach = Reach { name: "creek", conditions: Conditions { strains: [] } }
  expect faults_at(reach, source) == [:strain_not_permitted] and reach.has_conditions()
}

test "every condition that isn't met is listed" {
  conditions = Conditions { strains: ["brown"], sterile_only: true, certificates: ["IPN", "VHS"] }
  source = certified(fish("rainbow", :fertile), "IPN", "2027-01-01", "2027-12-31")
  expect faults_at(Reach { name: "creek", conditions }, source)
    == [:strain_not_permitted, :not_sterile, :not_certified("VHS")]
}

test "one source's certificate doesn't cover the rest of a mix" {
  reach = home_of(Population { ..natives, conditions: Conditions { certificates: ["IPN"] } })
  mix = Lot.mix("mix", [Lot.of(healthy_fish("healthy")), Lot.of(fish("brown", :sterile))])
  expect reach.breaches(mix, today)
    == [Breach { source: "sterile brown", population: "greenbacks", fault: :not_certified("IPN") }]
}
