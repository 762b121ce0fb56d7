// All that the browser keeps for her.
import json { Json }
import ./plan { Plan }
import ./samples
import ./sites { Site, has_whole_network }

// The open site's fields are at the top, so that a save which is just a Site reads as a Desk.
pub data Desk { name: Text, plan: Plan, set_aside: List<Site> = [] }
pub Desk is Json

pub fn Desk.new(first: Site) -> Desk { Desk { name: first.name, plan: first.plan } }

pub fn read_desk(text: Str) -> Desk? {
  written = json.parse(text) catch _ { return none }
  if not has_whole_network(written.root()) { return none }
  if written.at("set_aside").as_list() is some(kept) and not kept.all(has_whole_network) {
    return none
  }

  json.try_decode<Desk>(text)
}

pub fn Desk.current(self) -> Site { Site { name: @name, plan: @plan } }

// Whether she can get to this site without Undo, which a reload or another tab takes away.
spec fn Desk.offers(self, wanted: Site) -> Bool {
  @current() == wanted or @set_aside.has(wanted) or is_built_in(wanted)
}

fn is_built_in(given: Site) -> Bool { given == samples.blank or samples.samples.has(given) }

pub fn Desk.open(edit self, other: Site) {
  claim @current() == other

  // Changing site never loses one.
  claim every wanted: Site {
    @offers(wanted) == ((old self).offers(wanted) or wanted == other)
  }

  replaced = @current()
  @set_aside.retain(kept => kept != other and kept != replaced)
  if replaced != other and not is_built_in(replaced) { @set_aside.insert(0, replaced) }
  @name = other.name
  @plan = other.plan
}

pub fn Desk.discard(edit self, unwanted: Site) {
  claim @current() == (old self).current()
  claim every kept: Site {
    @set_aside.has(kept) == ((old @set_aside).has(kept) and kept != unwanted)
  }

  @set_aside.retain(kept => kept != unwanted)
}
