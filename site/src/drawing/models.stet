// A small model of each device, listed from back to front. Each stands on the origin, and fits in
// about 56 units each way.
import ../rules/devices { Device }
import ./projection { Face, block, dial, flat, upright }

pub fn model_of(device: Device) -> List<Face> { pieces_of(device).flat_map(piece => piece) }

type Pieces = List<List<Face>>

table pieces_of(device: Device) -> Pieces {
  :guests      => laptop_and_suitcase()
  :screens     => television()
  :printer     => printer()
  :file_server => server()
  :office_pc   => computer()
  :front_desk  => desk()
  :tablets     => tablets()
  :phones      => phone()
  :till        => till()
  :terminals   => terminal()
  :cameras     => camera()
  :recorder    => recorder()
  :locks       => door()
  :heating     => radiator()
  :heating_engineer or :camera_vendor or :it_support => van()
  :card_processor or :phone_carrier or :bookings or :cloud_office => premises()
  :internet    => globe()
}

fn laptop_and_suitcase() -> Pieces {
  [
    block((15, 23), (-9, -7), (28, 40)), upright((17, 21), -7, (28, 37), :dark),
    block((9, 29), (-13, -3), (0, 29)), upright((13, 25), -3, (5, 18), :accent),
    block((-26, 8), (-2, 0), (2, 26)), upright((-23, 5), 0, (6, 23), :dark),
    block((-26, 8), (0, 20), (0, 3)), flat((-22, 4), (3, 12), 3, :side),
  ]
}

fn television() -> Pieces {
  [
    block((-13, 13), (-8, 8), (0, 3)), block((-3, 3), (-3, 0), (3, 12)),
    block((-29, 29), (-2, 2), (10, 45)), upright((-26, 26), 2, (13, 42), :dark),
    dial(0, 2, 27, 6.0, :accent),
  ]
}

fn printer() -> Pieces {
  [
    upright((-13, 13), -13, (22, 40), :top), block((-24, 24), (-15, 15), (0, 24)),
    block((-22, 10), (-10, 12), (24, 27)), flat((14, 21), (0, 12), 24, :accent),
    upright((-16, 16), 15, (8, 16), :dark), flat((-12, 12), (15, 32), 10, :top),
  ]
}

fn server() -> Pieces {
  var pieces: Pieces = [block((-14, 14), (-15, 15), (0, 44))]
  for z in 5..40 by 9 {
    pieces.push(upright((-10, 4), 15, (z, z + 6), :dark) + dial(9, 15, z + 3, 2.0, :accent))
  }

  pieces
}

fn computer() -> Pieces {
  [
    block((-14, -4), (-8, 0), (0, 12)), block((-28, 10), (-3, 0), (10, 38)),
    upright((-25, 7), 0, (14, 35), :dark), block((16, 29), (-16, 6), (0, 34)),
    dial(22, 6, 27, 2.5, :accent), block((-22, 10), (10, 21), (0, 2)),
    flat((-19, 7), (13, 18), 2, :side),
  ]
}

fn desk() -> Pieces {
  [
    block((-26, 26), (-10, 10), (0, 21)), upright((-20, 20), 10, (4, 14), :side),
    block((-29, 29), (-13, 13), (21, 24)), block((-22, 2), (-4, -2), (24, 43)),
    upright((-20, 0), -2, (28, 41), :dark), dial(16, 3, 29, 5.5, :accent),
    block((10, 23), (2, 7), (24, 27)),
  ]
}

fn tablets() -> Pieces {
  [
    block((-6, 20), (-10, -7), (0, 38)), upright((-3, 17), -7, (6, 35), :dark),
    block((-18, 8), (6, 9), (0, 38)), upright((-15, 5), 9, (6, 35), :dark),
    upright((-12, 2), 9, (26, 31), :accent), upright((-12, 2), 9, (18, 23), :top),
  ]
}

fn keypad(left: Int, back: Int, z: Int) -> List<Face> {
  var keys = List<Face>()
  for y in back..back + 18 by 6 {
    for x in left..left + 21 by 7 { keys += flat((x, x + 5), (y, y + 4), z, :side) }
  }

  keys
}

fn phone() -> Pieces {
  [
    block((-22, 22), (-16, 16), (0, 10)),
    block((-19, -9), (-15, -6), (10, 17)),
    block((-19, -9), (6, 15), (10, 17)),
    block((-19, -9), (-15, 15), (17, 22)),
    block((-4, 20), (-15, -12), (10, 27)),
    upright((-1, 17), -12, (15, 24), :accent),
    keypad(-1, -4, 10),
  ]
}

fn till() -> Pieces {
  [
    block((-24, 24), (-16, 16), (0, 13)), upright((-20, 20), 16, (3, 10), :side),
    dial(0, 16, 6, 2.0, :dark), block((-4, 4), (-11, -6), (13, 24)),
    block((-16, 16), (-8, -5), (21, 42)), upright((-13, 13), -5, (24, 39), :dark),
    upright((0, 10), -5, (27, 32), :accent), keypad(-8, -2, 13),
  ]
}

fn terminal() -> Pieces {
  [
    upright((-8, 8), -17, (22, 36), :top), block((-14, 14), (-22, -6), (0, 25)),
    upright((-10, 10), -6, (13, 22), :dark), block((-14, 14), (-6, 20), (0, 10)),
    keypad(-9, -1, 10), flat((-9, 9), (20, 35), 4, :accent),
  ]
}

fn camera() -> Pieces {
  [
    block((-10, 10), (-12, 6), (0, 3)), block((-3, 3), (-6, 0), (3, 24)),
    block((-10, 10), (-18, 18), (23, 41)), dial(0, 18, 31, 6.5, :dark),
    dial(0, 18, 31, 2.5, :accent), block((-12, 12), (-18, 22), (41, 44)),
  ]
}

fn recorder() -> Pieces {
  [
    block((-27, 27), (-15, 15), (0, 20)), upright((-23, 9), 15, (4, 16), :dark),
    dial(-15, 15, 10, 4.0, :top), dial(1, 15, 10, 4.0, :top), dial(18, 15, 10, 4.0, :accent),
    flat((-18, 18), (-8, -5), 20, :side), flat((-18, 18), (0, 3), 20, :side),
  ]
}

fn door() -> Pieces {
  [
    block((-17, 17), (-3, 3), (0, 50)), upright((-13, 13), 3, (0, 46), :top),
    upright((-5, 5), 3, (36, 41), :side), block((4, 11), (3, 6), (15, 31)),
    dial(7, 6, 27, 2.2, :accent), block((-4, 9), (7, 9), (19, 22)),
  ]
}

fn radiator() -> Pieces {
  var pieces: Pieces = [block((-27, 27), (-2, 2), (5, 9)), block((-27, 27), (-2, 2), (27, 31))]
  for x in -23..20 by 10 { pieces.push(block((x, x + 6), (-5, 5), (0, 37))) }
  pieces + [dial(30, 3, 30, 4.5, :accent)]
}

fn van() -> Pieces {
  [
    block((-25, 15), (-11, 11), (6, 37)), block((15, 31), (-11, 11), (6, 28)),
    upright((18, 28), 11, (17, 25), :dark), dial(-15, 12, 6, 6.0, :dark),
    dial(-15, 12, 6, 2.5, :accent), dial(21, 12, 6, 6.0, :dark), dial(21, 12, 6, 2.5, :accent),
  ]
}

fn premises() -> Pieces {
  [
    block((-22, 13), (-13, 11), (0, 38)), block((-24, 15), (-15, 13), (38, 42)),
    upright((-9, 1), 11, (0, 9), :dark), block((13, 26), (-9, 9), (0, 20)),
    upright((16, 23), 9, (8, 15), :accent),
  ]
}

fn globe() -> Pieces {
  [
    block((-11, 11), (-9, 9), (0, 4)),
    dial(0, 0, 26, 22.0, :front),
    dial(0, 0, 26, 22.0, :top, squeeze: 0.66),
    dial(0, 0, 26, 22.0, :accent, squeeze: 0.25),
    upright((-20, 20), 0, (17, 17), :dark),
    upright((-20, 20), 0, (35, 35), :dark),
  ]
}
