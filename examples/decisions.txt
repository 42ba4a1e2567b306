ALLOWED: RB-1 into Upper Alder on 2027-04-15
  Deciding reach: Reservoir, at normal level
  Path: Upper Alder
    downstream to Mill Pool
    downstream to Reservoir

CONDITIONAL: RB-2 into Reservoir on 2027-04-15
  Deciding reach: Spring Creek, in a flood
  Path: Reservoir
    upstream to Mill Pool
    upstream past Mill Weir (flood only) to Spring Creek
  Not met: RB-2 is fertile and not of the native strain (protecting Alder cutthroat)
  Screen first: from Mill Pool upstream past Mill Weir (flood only) to Spring Creek

REFUSED: Raceway 4 into Upper Alder on 2027-05-15
  Deciding reach: Reservoir, at normal level
  Path: Upper Alder
    downstream to Mill Pool
    downstream to Reservoir
  Not met: RB-2 has no current certificate for IPN
