// A named plan, as it's kept in the browser or in a file.
import json { Json }
import ./plan { Plan }

pub data Site { name: Text, plan: Plan }
pub Site is Json { is_saved = true }

// A lenient reader would skip a misspelled field, and open the site without it.
pub fn read_site(text: Str) -> Site? {
  written = json.parse(text) catch _ { return none }
  if not has_whole_network(written.root()) { return none }
  json.decode_strict<Site>(text) catch _ { return none }
}

// Decoding takes a missing list for an empty one, which would show broken separations as in force.
pub fn has_whole_network(site: json.Node) -> Bool {
  network = site.at("plan").at("network")
  network.at("zones").has_value() and network.at("services").has_value()
}
