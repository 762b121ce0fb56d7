// The fields that several chapters share.
import ../connection_form { ConnectionForm }
import ../rules/devices { Device }
import ../rules/network { Protocol }
import ../text_fields { TiedField }

pub view DeviceField(label: Str, edit device: Device) {
  <label>
    {label}
    <select value={edit @device}>
      for is_outside in [false, true] {
        <optgroup label={if is_outside { "Outside" } else { "On site" }}>
          for choice in Device.all.filter(other => other.is_outside == is_outside) {
            <option value={choice.name}>{choice.label}</option>
          }
        </optgroup>
      }
    </select>
  </label>
}

pub view ConnectionFields(edit form: ConnectionForm) {
  <div class="pair">
    <DeviceField label="From" device={edit @form.from}/>
    <DeviceField label="To" device={edit @form.to}/>
    <TrafficFields form={edit @form}/>
  </div>
}

pub view TrafficFields(edit form: ConnectionForm) {
  <label>
    "Protocol"
    <select value={edit @form.protocol}>
      for protocol in Protocol.all { <option value={protocol.name}>{protocol.name}</option> }
    </select>
  </label>
  <label>"Port" <TiedField inputmode="numeric" autocomplete="off" text={edit @form.port}/></label>
}
