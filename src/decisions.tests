import ./lots { Source }
import ./samples { day, fish }

// Top has the native fish. Side joins Middle from above a weir, and Lake is at the bottom.
fn valley(falls: Str) -> River {
  River.from_json(
    `
      {
        "reaches": [
          {"name": "Top"},
          {"name": "Middle"},
          {"name": "Side", "conditions": {"strains": ["rainbow", "greenback"]}},
          {"name": "Lake"},
          {"name": "Pond"}
        ],
        "connections": [
          {"from": "Top", "to": "Middle", "barrier": {"name": "Falls", "upstream": "FALLS"}},
          {"from": "Side", "to": "Middle", "barrier": {"name": "Weir", "upstream": "flood_only"}},
          {"from": "Middle", "to": "Lake"}
        ],
        "populations": [{"name": "Natives", "strain": "greenback", "reaches": ["Top"]}]
      }
      `.replace("FALLS", falls)
  )
}

fn release_into(river: River, site: Str, source: Source) -> Decision {
  lot = Frozen.of(Lot.of(source))
  decide(river, Release { lot, site: river.find(site), site_name: site, date: day("2027-04-15") })
}

fn names_along(river: River, decision: Decision) -> List<Text> {
  decision.path.map(step => river.reaches[step.to].name)
}

test "a release that can climb to a population is refused" {
  river = valley("passable")
  decision = release_into(river, "Lake", fish("rainbow", :fertile))
  expect decision.verdict == :refused and decision.level == :normal
  expect names_along(river, decision) == ["Middle", "Top"]
  expect decision.breaches
    == [Breach { source: "fertile rainbow", population: "Natives", fault: :could_interbreed }]
}

test "a release into the population's own reach is refused, with an empty path" {
  river = valley("blocked")
  decision = release_into(river, "Top", fish("rainbow", :fertile))
  expect decision.verdict == :refused and decision.path == []
  expect decision.deciding_reach == river.find("Top")
}

test "a release that only a flood takes to objecting reaches is conditional" {
  river = valley("flood_only")
  decision = release_into(river, "Lake", fish("brown", :fertile))
  expect decision.verdict == :conditional and decision.level == :flood
  expect names_along(river, decision) == ["Middle", "Top"]
  expect decision.other_objectors == [river.find("Side")]
  expect decision.screens.map(step => river.reaches[step.to].name) == ["Top", "Side"]
}

test "an objection at normal level decides, even if a flood's is as near" {
  river = valley("passable")
  decision = release_into(river, "Middle", fish("brown", :fertile))
  expect decision.verdict == :refused and decision.other_objectors == []
}

test "an allowed release shows the nearest reach whose conditions it met" {
  river = valley("blocked")
  decision = release_into(river, "Lake", fish("rainbow", :fertile))
  expect decision.verdict == :allowed and decision.level == :flood
  expect names_along(river, decision) == ["Middle", "Side"]
}

test "a population alone makes its reach the one that decides an allowed release" {
  river = valley("passable")
  decision = release_into(river, "Lake", fish("rainbow", :sterile))
  expect decision.verdict == :allowed and decision.level == :normal
  expect names_along(river, decision) == ["Middle", "Top"]
}

test "a release that meets with no conditions is decided by its site" {
  river = valley("passable")
  expect release_into(river, "Pond", fish("brown", :fertile))
    == Decision { verdict: :allowed, deciding_reach: river.find("Pond"), path: [], level: :normal }
}

test "a release that's made by hand fits just a river with that name at that position" {
  river = valley("passable")
  (site, site_name) = (each(0..=5), each("Lake", "Lake ", "Loch"))
  lot = Frozen.of(Lot.of(fish("brown", :fertile)))
  release = Release { lot, site, site_name, date: day("2027-04-15") }
  expect release.fits(river) == (site == 3 and site_name == "Lake")
}
