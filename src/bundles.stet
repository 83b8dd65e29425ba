// One bundle of cut cloth, and the rules for moving it along the line. Other modules can't write
// its fields.
import server/store
import ./stations { Station }

const max_shirts = 1_000

pub type BundleNumber = Int where 1 <= it <= 999_999_999
pub type Shirts = Int where 1 <= it <= max_shirts
pub type Pieces = Int where 0 <= it <= 2 * max_shirts

pub data Place { station: Station }

// A bundle's bodies, or its sleeves. `pieces` doesn't include those that were scrapped.
pub data Stack { pieces: Pieces, scrapped: Pieces = 0, place: Place }

pub type Bundle {
  pub readonly size: Shirts,
  pub readonly bodies: Stack,
  pub readonly sleeves: Stack,
}
  // No piece is lost or made up. A shirt is cut as one body and two sleeves.
  claim @bodies.pieces + @bodies.scrapped == @size
  claim @sleeves.pieces + @sleeves.scrapped == 2 * @size

pub Bundle is store.Row

pub fn Bundle.new(size: Shirts) -> Bundle {
  Bundle {
    size,
    bodies: Stack { pieces: size, place: Place { station: :shoulder } },
    sleeves: Stack { pieces: 2 * size, place: Place { station: :cuff } },
  }
}
