// The second half of chapter 3, where zones, devices and named parties are given their numbers.
import ../ending { NumberField }
import ../job
import ../rules/devices { Device, Zone }
import ../rules/numbers { Lan, lan_of, lans_of }
import ../rules/survey { devices_in }
import ../wording { lan_noun }

pub view Numbering() {
  live present = devices_in(job.plan)

  <h2>"Give them numbers"</h2>
  <p class="lead">
    "A firewall needs VLANs and addresses. Each is optional, and is saved when you press Enter or leave its field."
  </p>
  for lan in lans_of(job.plan.network, @present) key lan_noun(lan) {
    <ZoneBox
      lan={lan}
      members={@present.filter(device => lan_of(job.plan.network, device) == lan)}
    />
  }
  <section class="box">
    <h3 class="swatch tint-outside">"Outside"</h3>
    for party in Device.all.filter(device => device.is_named_party()) {
      <NumberField slot={:addresses(party)} label={party.label} hint="Addresses, ranges, subnets"/>
    }
  </section>
}

view ZoneBox(lan: Lan, members: [Device]) {
  live zone = if lan is :shared(shared) { shared } else { Zone.own }

  <section class="box">
    <h3 class="swatch tint-{@zone.name}">{lan_noun(lan).replace("the ", "")}</h3>
    <NumberField slot={:vlan(lan)} label="VLAN" hint="1 to 4094"/>
    <NumberField slot={:subnet(lan)} label="Subnet" hint="Private, /8 to /30"/>
    for device in members {
      <NumberField slot={:addresses(device)} label={device.label} hint="Address, or first-last"/>
    }
  </section>
}
