// Compares a lot's sites and their report with the model, which proposes each day in turn.
import random { Rng }
import ../decisions { Verdict }
import ../reports/sites_report { describe_sites }
import ../river { River }
import ../sites { Site, find_sites }
import ./expected_reports { expected_sites }
import ./generators { random_plan, random_survey_for_sites, random_window }
import ./model { model_periods }

fn compare_sites_on_random_river(edit rng: Rng) -> List<Site> {
  survey = random_survey_for_sites(edit rng)
  plan = random_plan(edit rng)
  name = plan.releases[0].lot
  window = random_window(edit rng)

  river = River.new(survey)
  lot = plan.resolve(river).lot(name)
  sites = find_sites(river, lot, window)
  expect sites == List.filled_by(survey.reaches.size, reach => Site {
    reach,
    periods: model_periods(survey, plan, name, survey.reaches[reach].name, window),
  })

  expect describe_sites(river, lot, sites) == expected_sites(survey, name, sites)
  sites
}

test "sites match the model, and each kind of period comes up often" {
  var rng = random.new(1), sites = List<Site>()
  for _ in 0..1000 { sites.append(compare_sites_on_random_river(edit rng)) }

  outlooks = sites.flat_map(site => site.periods.map(period => period.outlook))
  expect Verdict.all.all(verdict => outlooks.count(each => each.verdict == verdict) >= 100)
  expect sites.count(site => site.periods.size > 2) >= 100
  expect outlooks.count(each => each.to_clear.size > 2) >= 100
  expect outlooks.count(each => each.verdict == :conditional and each.to_clear.size > 0) >= 100
  expect outlooks.count(each => each.verdict != :allowed and each.to_clear.size == 0) >= 100
}

test "sites match the model, from any seed" (seed: u64) {
  var rng = random.new(seed)
  _ = compare_sites_on_random_river(edit rng)
}
