// A panel for the layers' tests.
import ./market { PriceRange }
import ./panel { Panel }
import ./session { Period }

// Ten nanoseconds are a pixel.
pub const test_panel = Panel {
  width: 100,
  height: 100,
  period: Period { start: 1000, end: 2000 },
  prices: PriceRange { low: 0, high: 0 },
}
