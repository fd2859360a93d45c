import math { pi }

// The textbook formulas, in metres and kilograms.
fn radius_m(reel: Reel, wound: Position) -> F64 {
  hub = F64(reel.hub_diameter_mm) / 2000.0
  (hub * hub + F64(wound) * F64(reel.thickness_um) / 1e12 / pi).sqrt()
}

fn inertia_kg_m2(reel: Reel, wound: Position) -> F64 {
  hub = F64(reel.hub_diameter_mm) / 2000.0
  ring = radius_m(reel, wound).powi(4) - hub.powi(4)
  F64(reel.empty_inertia_g_cm2) / 1e7 + 1400.0 * pi * F64(reel.width_um) / 1e6 * ring / 2.0
}

// Allows for rounding to whole units, and for the six digits of π.
fn is_close(actual: Int, exact: F64) -> Bool { (F64(actual) - exact).abs() <= 3.0 + exact / 2000.0 }

test "size, inertia and mass follow the textbook" (reel: Reel, wound: Position) {
  radius = radius_m(reel, wound)
  expect is_close(diameter(reel, wound), radius * 2e6)
  expect is_close(inertia(reel, wound), inertia_kg_m2(reel, wound) * 1e7)
  expect is_close(mass(reel, wound), inertia_kg_m2(reel, wound) / (radius * radius) * 1e6)
}

test "2,500 feet of standard play tape fit on a 10.5 inch reel" {
  reel = Reel { length_mm: 762_000 }
  expect diameter(reel, 0) / 1000 == 114
  expect diameter(reel, reel.length()) / 1000 == 248
}
