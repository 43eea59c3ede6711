// The site file: what the forecasters know about their radar.
import json { Json }
import ./bias
import ./blockage
import ./districts
import ./geo
import ./rates
import ./timeline

pub data Site {
  radar: geo.Place,

  // This has no default, since a forgotten shadow would be reported as dry.
  blocked: List<blockage.Sector>,
  formulas: rates.Formulas,
  bias: bias.Settings = bias.Settings {},

  // The longest that one sweep may stand for.
  sweep_holds_seconds: timeline.Seconds where it > 0 = 600,

  // A district that was observed less than this has no total.
  least_observed_percent: districts.LeastObserved = 25,
}

pub Site is Json

// An unknown name is refused, so that a misspelled setting can't leave its default in force.
pub fn parse(bytes: [u8]) -> Site { json.decode_strict<Site>(bytes, accepts_non_finite: false) }
