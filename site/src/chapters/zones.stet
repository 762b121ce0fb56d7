// Chapter 3, where each device is wired into a zone.
import widgets/menus
import ../drawing/illustration { Thumbnail }
import ../job
import ../manual
import ../rules/devices { Device, Zone }
import ../rules/survey { devices_in, is_in_use }
import ./numbering { Numbering }

pub view ZonesChapter() {
  live present = devices_in(job.plan)

  <h2>"Wire up the zones"</h2>
  <p class="lead">
    "A zone is one VLAN or switch. The firewall never sees what passes inside it, so sharing a zone "
    "can complete a route as surely as a service can. VLANs and addresses go below."
  </p>
  <ul class="entries">
    for device in Device.all.filter(other => not other.is_outside) {
      <DeviceRow device={device} is_present={@present.has(device)}/>
    }
  </ul>
  <Numbering/>
}

view DeviceRow(device: Device, is_present: Bool) {
  live home = job.plan.network.zone_of(device)

  <li class.absent={not is_present}>
    <Thumbnail device={device}/>
    <div><strong>{device.label}</strong></div>
    <menus.Select class="picker" aria-label="Zone for {device.noun}">
      view label() {
        if is_present {
          <span class="swatch tint-{@home.name}">{@home.label}</span>
        } else {
          "Not on site"
        }
      }
      for zone in Zone.all {
        <ZoneOption device={device} zone={zone} is_chosen={is_present and zone == @home}/>
      }
      <menus.Option
        selected={not is_present}
        disabled={is_in_use(job.plan, device)}
        on.click={manual.request(:unplug(device))}
      >
        "Not on site"
        if is_in_use(job.plan, device) { <small>" (in use)"</small> }
      </menus.Option>
    </menus.Select>
  </li>
}

view ZoneOption(device: Device, zone: Zone, is_chosen: Bool) {
  <menus.Option selected={is_chosen} on.click={manual.request(:move(device, zone))}>
    <span class="swatch tint-{zone.name}">{zone.label}</span>
    if job.plan.breach_after([:move(device, zone)]) is not none {
      <small class="refusal">" Unavailable: see why"</small>
    }
  </menus.Option>
}
