// What the proofs need, to follow each disease as it's passed back through the river.
part of needs

// Fish that can swim into a site can get to all that those released there can.
proof fn inlets_require_as_much(river: River, site: ReachId, disease: Name) {
  require is_required_at(river, site, disease)
  claim every step: Step {
    if step.to == site and river.network.can_swim(step, :flood) {
      is_required_at(river, step.from, disease)
    }
  }

  every_step_leads_on(river.network, :flood)
}

// Once nothing is pending, a disease has been passed to every site that has to certify for it.
proof fn no_site_is_missed(river: River, lot: Lot, has_disease: [Bool], disease: Name) {
  require has_disease.size == river.reaches.size
  require every id, reach in river.reaches {
    if is_required_in(disease, reach) { has_disease[id] or is_barred_at(river, lot, id) }
  }

  require every step: Step {
    if river.network.can_swim(step, :flood) and has_disease[step.to] {
      has_disease[step.from] or is_barred_at(river, lot, step.from)
    }
  }

  claim every site in 0..has_disease.size {
    if is_to_certify(river, lot, site, disease) { has_disease[site] }
  }

  every_step_leads_on(river.network, :flood)
  spec is_marked =
    range_list(0, has_disease.size).map(id => has_disease[id] or is_barred_at(river, lot, id))
  marks_spread_back(river.network, :flood, is_marked)
}
