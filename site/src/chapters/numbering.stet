// The second half of chapter 3, where zones, devices and named parties are given their numbers.
import widgets/shortcuts
import widgets/toasts
import ../job
import ../manual
import ../press
import ../rules/devices { Device, Zone }
import ../rules/numbers { Lan, Slot, lan_of, lans_of, number_in }
import ../rules/plan { Plan }
import ../rules/survey { devices_in }
import ../undo_keys { TextField }
import ../wording { lan_noun, written }

// The last entry, if it was refused. It stays in its field for her to mend.
data Refused { slot: Slot, typed: Text, reason: Text, about: Plan }

var refused: Refused? = none

// After any other change, its reason might no longer be true.
task forget_refusal {
  run while @refused is some(entry) and entry.about != job.plan

  @refused = none
}

// The click that ends an entry may also turn the page, before she has seen that it was refused.
task report_hidden_refusal {
  run while @refused is not none and manual.chapter != :zones

  entry = @refused.take() else return
  toasts.show("{slot_title(entry.slot)} is unchanged. {entry.reason}", kind: :error, duration: 10s)
}

// Short of that, it may cover the field, scroll away from it, or undo a step and so drop the entry.
pub fn repeat_refusal(click: PointerEvent) {
  some(:refusal(notice)) = press.bad_news_from(click) else return
  if manual.chapter == :zones and focused_field() is none {
    toasts.show(notice, kind: :error, duration: 10s)
  }
}

pub view Numbering() {
  live present = devices_in(job.plan)

  <h2>"Give them numbers"</h2>
  <p class="lead">
    "A firewall needs VLANs and addresses. Each is optional, and is saved when you press Enter or leave its field."
  </p>
  for lan in lans_of(job.plan.network, @present) key lan_noun(lan) {
    <ZoneBox
      lan={lan}
      members={@present.filter(device => lan_of(job.plan.network, device) == lan)}
    />
  }
  <section class="box">
    <h3 class="swatch tint-outside">"Outside"</h3>
    for party in Device.all.filter(device => device.is_outside and device != :internet) {
      <NumberField slot={:addresses(party)} label={party.label} hint="Addresses, ranges, subnets"/>
    }
  </section>
}

view ZoneBox(lan: Lan, members: [Device]) {
  live zone = if lan is :shared(shared) { shared } else { Zone.own }

  <section class="box">
    <h3 class="swatch tint-{@zone.name}">{lan_noun(lan).replace("the ", "")}</h3>
    <NumberField slot={:vlan(lan)} label="VLAN" hint="1 to 4094"/>
    <NumberField slot={:subnet(lan)} label="Subnet" hint="Private, /8 to /30"/>
    for device in members {
      <NumberField slot={:addresses(device)} label={device.label} hint="Address, or first-last"/>
    }
  </section>
}

// Nothing is saved as she types, since half of a subnet could cost its devices their addresses.
view NumberField(slot: Slot, label: Str, hint: Str) {
  var typed: Text? = none
  live refusal: Refused? = if @refused is some(entry) and entry.slot == slot { entry } else { none }
  live kept = number_in(job.plan.numbers, slot).map(written) else ""

  fn submit() {
    text = @typed.take() else return
    has_lost = job.enter(slot, text) catch e {
      @refused = Refused { slot, typed: text, reason: e.reason, about: job.plan }
      press.note(:refusal("{slot_title(slot)} wasn't saved. {e.reason}"))
      return
    }

    @refused = none
    press.note(if has_lost { :loss } else { none })
  }

  fn hear(key: KeyEvent) {
    match shortcuts.keys_of(key) else return {
      "enter" => submit()
      "escape" => (@typed, @refused) = (none, none)
      else => return
    }

    key.prevent_default()
  }

  <label>
    <span>{label}</span>
    <TextField
      class="number-field"
      aria-label={slot_title(slot)}
      aria-invalid={@refusal is not none}
      autocomplete="off"
      spellcheck="false"
      placeholder={hint}
      text={@typed else @refusal?.typed else @kept}
      has_typing={@typed is not none or @refusal is not none}
      on.type={@typed = value}
      on.take_back={if @typed.take() is none { @refused = none }}
      on.keydown={hear(event)}
      on.blur={if focused_field() != slot_title(slot) { submit() }}
    />
  </label>
  if @refusal is some(entry) {
    <p class="refused" role="alert">"{entry.reason} Nothing has changed."</p>
  }
}

// A field keeps the focus while she's in another window, where she may be looking its number up.
fn focused_field() -> Text? {
  Window.find(".number-field", "aria-label").first_where(((_, has_focus)) => has_focus)?.0
}

fn slot_title(slot: Slot) -> Text {
  match slot {
    :vlan(lan) => "VLAN for {lan_noun(lan)}"
    :subnet(lan) => "Subnet for {lan_noun(lan)}"
    :addresses(device) => "Address for {device.noun}"
  }
}
