import ./drawing/illustration { Illustration }
import ./drawing/projection { Point }
import ./rules/devices { Device }

view Page() {
  <main class="row">
    for device in Device.all {
      <svg viewBox="0 0 200 180" width="200" role="img" aria-label={device.label}>
        <Illustration device={device} at={Point { x: 100.0, y: 130.0 }} scale={2.0}/>
      </svg>
    }
  </main>
}
