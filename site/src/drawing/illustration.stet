// Draws the devices' models.
import icons { Icon }
import ../rules/devices { Device }
import ./models { model_of }
import ./projection { Face, Point }

pub view Illustration(device: Device, at: Point, scale: F64) {
  <g class="illustration" transform="translate({at.x} {at.y}) scale({scale})">
    <Faces faces={model_of(device)}/>
    if emblem_of(device) is some(emblem) {
      // The matrix lays the emblem flat on the model's front.
      <g transform="matrix(0.95 0.2 0 1 -19.5 -30.5)">
        <Icon name={emblem} width="18" height="18"/>
      </g>
    }
  </g>
}

pub view Thumbnail(device: Device, size: Int = 54) {
  <svg viewBox="-42 -62 84 84" width={size} height={size} aria-hidden="true">
    <Illustration device={device} at={Point { x: 0.0, y: 0.0 }} scale={1.0}/>
  </svg>
}

pub view Faces(faces: [Face]) {
  for i, face in faces key i {
    <polygon class="face-{face.shade.name}" points={face.outline}/>
  }
}

// The outside parties share two models, and are told apart by the sign on the front.
table emblem_of(device: Device) -> icons.Drawing? {
  :heating_engineer => icons.flame
  :camera_vendor    => icons.cctv
  :it_support       => icons.wrench
  :card_processor   => icons.credit_card
  :phone_carrier    => icons.phone
  :bookings         => icons.bed_double
  :cloud_office     => icons.cloud
  else              => none
}
