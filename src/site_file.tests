// Site files for the tests that run main. They're spelled out as a user would write them, and not
// encoded from a Site, so that they check the settings' names and can have mistakes in them.
import server/scenarios { write_file }

pub data Hill { from_deg: Int, to_deg: Int, beyond_km: F64 }

// A member that's none is left out, and a Text is written as it is.
pub data SiteFile {
  latitude: F64,
  longitude: F64,
  blocked: List<Hill>? = [],
  unknown_member: Text? = none,
  flat_drops: Text = `"a": 0.0067, "b": 0.927, "c": -3.43`,
  has_hail_formula: Bool = false,
  bias: Text? = none,
  sweep_holds_seconds: Int? = none,
  least_observed_percent: Text? = none,
}

// A tenth of a degree is about 11.1 km here. A hill hides the northwest.
pub const equator_site = SiteFile {
  latitude: 0.0,
  longitude: 0.0,
  blocked: [Hill { from_deg: 270, to_deg: 360, beyond_km: 10.0 }],
}

// Nothing is hidden here, and one sweep does for an hour.
pub const plain_site = SiteFile { latitude: 19.0, longitude: 73.0, sweep_holds_seconds: 3600 }

fn member(name: Str, value: Str) -> Text { "\"{name}\": {value}" }

fn object(members: Str) -> Text { `{` + members + "}" }

fn Hill.text(self) -> Text {
  object("\"from_deg\": {@from_deg}, \"to_deg\": {@to_deg}, \"beyond_km\": {@beyond_km}")
}

// Each of the site's members has a line of its own.
pub fn write_site(site: SiteFile) {
  var formulas: List<Text> = [
    member("round_drops", `{"a": 0.017, "b": 0.714}`),
    member("flat_drops", object(site.flat_drops)),
  ]

  if site.has_hail_formula { formulas.push(member("hail", `{"a": 0.01, "b": 0.714}`)) }
  members: List<Text?> = [
    member("radar", object("\"latitude\": {site.latitude}, \"longitude\": {site.longitude}")),
    site.blocked.map(hills => member("blocked", "[{hills.map(hill => hill.text()).join(", ")}]")),
    site.unknown_member,
    member("formulas", object(formulas.join(", "))),
    site.bias.map(settings => member("bias", object(settings))),
    site.sweep_holds_seconds.map(seconds => member("sweep_holds_seconds", "{seconds}")),
    site.least_observed_percent.map(percent => member("least_observed_percent", percent)),
  ]

  write_file("site", object(members.filter_map(line => line).join(",\n")))
}
