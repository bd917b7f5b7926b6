// The screens that a banner is shown on.

pub type Pixels = Int where it >= 1

// In CSS pixels, which are the same at every density.
pub data Dimensions { width: Pixels, height: Pixels }

// How many of the device's pixels there are across one CSS pixel.
pub type Density = Decimal(3) where it > 0

// The viewport is the space that a page has. It isn't known for a page in a nested frame, which
// only layout could size.
pub data Screen { viewport: Dimensions?, density: Density }

pub fn Dimensions.label(self) -> Text { "{@width}x{@height}" }

pub fn density_label(density: Density) -> Text { "{density.text().without_trailing_zeros()}x" }

pub fn Screen.pixel_ratio(self) -> F64 { F64(@density.units) / 1000.0 }
