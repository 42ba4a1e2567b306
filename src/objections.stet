// Whether a reach objects to a lot. Every verdict, of a release or of a site, gets that from here.
//
// A reach objects if it bars a source's strain or fertility, or requires a certificate that some
// source lacks. The two are asked apart so that a large mix stays quick: a bar holds on every day,
// and one reading of the day's certificates serves every reach. To learn why a reach objects, call
// `Reach.breaches`, which is much slower. Both are proved to agree with `qualifies`.
import time { Date }
import ./conditions { Reach, lots_take_just_certificates, qualifies }
import ./lots { Lot }
import ./names { Name }
import ./network { ReachId }
import ./river { River }

// Those of these reaches that object to the lot on that date, in the same order. It asks no others,
// so it suits one release, whose fish may get to little of the river.
pub fn objectors_among(river: River, ids: [ReachId], lot: Lot, date: Date) -> List<ReachId> {
  proved require every id in ids { id < river.reaches.size }
  claim result == ids.filter(id => not qualifies(lot, river.reaches[id], date))

  applicant = Applicant.new(lot, date)
  ids.filter(id => applicant.is_objected_to(river.reaches[id], river.reaches[id].bars_any(lot)))
}

// Which of a river's reaches bar a lot. It suits asking the whole river, on one day after another.
pub type Bars {
  pub readonly river: read River,
  pub readonly lot: read Lot,
  pub readonly by_reach: List<Bool>,
}
  claim @by_reach == @river.reaches.map(reach => reach.bars_any(@lot))

pub fn Bars.new(river: River, lot: Lot) -> Bars {
  claim identical(result.river, river) and identical(result.lot, lot)

  Bars { river, lot, by_reach: river.reaches.map(reach => reach.bars_any(lot)) }
}

// For each reach of the river, whether it objects to the lot on that date.
pub fn Bars.objections_on(self, date: Date) -> List<Bool> {
  claim result.size == @river.reaches.size
  claim every id, reach in @river.reaches { result[id] == not qualifies(@lot, reach, date) }

  applicant = Applicant.new(@lot, date)
  List.filled_by(@by_reach.size, id => applicant.is_objected_to(@river.reaches[id], @by_reach[id]))
}

// A lot on one day, with the diseases that all its sources are then certified free of.
type Applicant { lot: read Lot, date: Date, certified: Set<Name> }
  claim every disease: Name {
    @certified.has(disease) == every source in @lot.sources { source.holds(disease, @date) }
  }

fn Applicant.new(lot: Lot, date: Date) -> Applicant {
  Applicant { lot, date, certified: lot.certified_diseases(date) }
}

// It's inline because it runs for each reach that a release gets to.
inline fn Applicant.is_objected_to(self, reach: Reach, is_barred: Bool) -> Bool {
  proved require is_barred == reach.bars_any(@lot)
  claim result == not qualifies(@lot, reach, @date)

  proof lots_take_just_certificates(@lot, [reach], @date)
  is_barred or not reach.requires_only(@certified)
}
