import ../rules/devices { Device }

pub view DeviceField(label: Str, edit device: Device) {
  <label>
    {label}
    <select value={edit @device}>
      for is_outside in [false, true] {
        <optgroup label={if is_outside { "Outside" } else { "On site" }}>
          for choice in Device.all.filter(other => other.is_outside == is_outside) {
            <option value={choice.name}>{choice.label}</option>
          }
        </optgroup>
      }
    </select>
  </label>
}
