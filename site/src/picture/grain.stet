// The color of each slab at each point, which is measured in millimeters from the slab's middle.
import shading
import ../rules/surface { Surface }
import ./pen { Color, hex }

pub fn color_at(surface: Surface, x: F64, y: F64) -> Color {
  match surface {
    :wood => walnut(x, y)
    :glass => bottle_glass(x, y)
    :stone => marble(x, y)
  }
}

// The plank is cut at a slight slant through the tree's rings, which draws them out into arches.
fn walnut(x: F64, y: F64) -> Color {
  from_pith = (x + 9.0 + 16.0 * noise(x / 50.0, y / 70.0)).hypot(26.0 + y * 0.2)
  ring = (from_pith / 3.4 + 2.2 * noise(from_pith / 7.0, y / 60.0)).floor_mod(1.0)
  late_wood = min(ring * ring, (1.0 - ring) * 7.0)
  pores = noise(x * 3.1, y / 4.0)
  darkness = 0.36 * late_wood + 0.26 * pores * pores + 0.5 * noise(x / 17.0, y / 110.0)
  hex(0x96603a).mix(hex(0x351b0e), darkness)
}

// A window is mirrored in the glass as two slanting bands.
fn bottle_glass(x: F64, y: F64) -> Color {
  depths = hex(0x14544f).mix(hex(0x062224), x.hypot(y * 0.7) / 75.0)
  slant = x + y * 0.55
  window = band(slant + 42.0, 15.0) + 0.7 * band(slant + 17.0, 4.0)
  depths.mix(hex(0xc8f5ee), window * (0.085 - y * 0.0008))
}

fn band(offset: F64, half_width: F64) -> F64 { ((half_width - offset.abs()) / 2.0).clamp(0.0, 1.0) }

fn marble(x: F64, y: F64) -> Color {
  swirl = clouds(x / 34.0, y / 34.0)
  patches = noise(x / 27.0 + 40.0, y / 27.0)
  body = hex(0x2b2e35).mix(hex(0x636770), swirl * 0.85 + noise(x * 2.3, y * 2.3) * 0.18 - 0.1)
  broad = vein((x * 0.8 + y) / 62.0 + swirl * 1.5) * patches
  fine = vein((x - y * 0.35) / 37.0 + swirl * 2.3) * (1.0 - patches)
  body.mix(hex(0xe4e0d6), 0.62 * broad + 0.3 * fine * fine)
}

// This is 1 wherever `level` is halfway between whole numbers, and falls away steeply.
fn vein(level: F64) -> F64 { 1.0 / (1.0 + (level.floor_mod(1.0) - 0.5).abs() * 55.0) }

fn clouds(x: F64, y: F64) -> F64 {
  [1.0, 2.1, 4.3, 8.9, 19.0].sum(detail => noise(x * detail, y * detail) / detail) / 1.9
}

fn noise(x: F64, y: F64) -> F64 { F64(shading.noise(shading.vec2(F32(x), F32(y)))) }
