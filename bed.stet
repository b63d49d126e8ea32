// A drying bed, and how much each of its sections holds.

must only panic explicitly

import ./drying { Load, Shelter }
import ./layer { Grams }

// A row of equal sections.
pub data Bed {
  // From 1 to 1,000. They're numbered from 0.
  sections: Int,
  // The sides of one section, from 1 to 10,000.
  length_cm: Int,
  width_cm: Int,
  // How deep coffee may be spread, from 1 to 1,000.
  depth_mm: Int,
  // Whether there's a clear roof over it, which sheds the rain.
  has_roof: Bool = false,
  // Whether a tarp is over it now.
  is_covered: Bool = false,
}

pub fn Bed.is_sound(self) -> Bool {
  1 <= @sections <= 1000
    and 1 <= @length_cm <= 10_000
    and 1 <= @width_cm <= 10_000
    and 1 <= @depth_mm <= 1000
}

pub type SoundBed = Bed where it.is_sound()

// The grams of dry matter in a millimeter of parchment on a square meter. Parchment hardly shrinks
// as it dries, so its dry matter decides the room that it takes.
const load_per_mm = 350

const square_cm_per_meter = 10_000

// Returns the grams of dry matter that fill one section.
pub fn capacity(bed: SoundBed) -> Size {
  // 350 g for each square meter and millimeter, rounded down.
  claim 0 <= 350 * bed.length_cm * bed.width_cm * bed.depth_mm - 10_000 * result < 10_000

  bed.length_cm * bed.width_cm * bed.depth_mm * load_per_mm / square_cm_per_meter
}

pub fn load(bed: SoundBed, dry_grams: Grams) -> Load {
  (dry_grams * square_cm_per_meter).ceil_div(bed.length_cm * bed.width_cm)
}

pub fn Bed.shelter(self) -> Shelter {
  if @is_covered { :tarp } else if @has_roof { :clear_roof } else { :open_sky }
}
