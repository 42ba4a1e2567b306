// What the proofs need, to follow each disease as it's passed back through the river.
part of needs

// Whether each disease that's found or pending for a site is really required there.
spec fn is_all_required(
  river: River,
  is_barred: [Bool],
  diseases: [Set<Name>],
  pending: [(ReachId, Name)],
) -> Bool {
  is_barred.size == diseases.size
    and (every (id, each) in pending { id < diseases.size and is_required_at(river, id, each) })
    and every id, found in diseases {
      every each in found { not is_barred[id] and is_required_at(river, id, each) }
    }
}

// Whether each site has its own reach's diseases and those of the sites that it leads to, found or
// pending. A barred site needn't.
spec fn is_none_lost(
  river: River,
  is_barred: [Bool],
  inlets: [List<ReachId>],
  diseases: [Set<Name>],
  pending: [(ReachId, Name)],
) -> Bool {
  is_barred.size == river.reaches.size
    and inlets.size == river.reaches.size
    and diseases.size == river.reaches.size
    and (every id, reach in river.reaches {
      every each: Name {
        if is_required_in(each, reach) and not is_barred[id] {
          diseases[id].has(each) or pending.has((id, each))
        }
      }
    })
    and every id, found in diseases {
      every each in found {
        every inlet in inlets[id] {
          inlet < diseases.size and (diseases[inlet].has(each) or pending.has((inlet, each)))
        }
      }
    }
}

// Fish that can swim into a site can get to all that those released there can.
proof fn inlets_require_as_much(river: River, site: ReachId, disease: Name) {
  require is_required_at(river, site, disease)
  claim every step: Step {
    if step.to == site and river.network.can_swim(step, :flood) {
      is_required_at(river, step.from, disease)
    }
  }

  every_step_leads_on(river.network, :flood)
}

// Once nothing is pending, a disease has been passed to every site that has to certify for it.
proof fn no_site_is_missed(river: River, lot: Lot, has_disease: [Bool], disease: Name) {
  require has_disease.size == river.reaches.size
  require every id, reach in river.reaches {
    if is_required_in(disease, reach) { has_disease[id] or is_barred_at(river, lot, id) }
  }

  require every step: Step {
    if river.network.can_swim(step, :flood) and has_disease[step.to] {
      has_disease[step.from] or is_barred_at(river, lot, step.from)
    }
  }

  claim every site in 0..has_disease.size {
    if is_to_certify(river, lot, site, disease) { has_disease[site] }
  }

  every_step_leads_on(river.network, :flood)
  spec is_marked =
    range_list(0, has_disease.size).map(id => has_disease[id] or is_barred_at(river, lot, id))
  marks_spread_back(river.network, :flood, is_marked)
}
