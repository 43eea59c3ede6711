// The site file: what the forecasters know about their radar.
import json { Json }
import ./blockage
import ./rates

pub data Site {
  // This has no default, since a forgotten shadow would be reported as dry.
  blocked: List<blockage.Sector>,
  formulas: rates.Formulas,
}

pub Site is Json

// An unknown name is refused, so that a misspelled setting can't leave its default in force.
pub fn parse(bytes: [u8]) -> Site { json.decode_strict<Site>(bytes, accepts_non_finite: false) }
