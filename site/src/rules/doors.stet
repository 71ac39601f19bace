// The row of doors, and what the prize behind one of them is worth.

pub const door_count = 12

// The host stops when two doors are left: the player's and one other.
pub const last_reveal = door_count - 2

// Doors are numbered from the left, as they are on the stage.
pub type Door = Int where 1 <= it <= door_count
pub type Reveals = Int where 0 <= it <= last_reveal
pub type Side = left | right

pub const all_doors: List<Door> = [1, 2, 3, 4, 5, 6, 7, 8, 9, 10, 11, 12]

pub fn Side.opposite(self) -> Side {
  if self == :left { :right } else { :left }
}

pub fn distance(a: Door, b: Door) -> Int { (Int(a) - b).abs() }

// The prize in dollars. It falls slowly while there's little to go on, and then steeply, so that
// reading the host pays better than waiting for him to run out of goats.
pub table prize_after(reveals: Reveals) -> Int {
  0    => 12_000
  1    => 11_000
  2    => 10_000
  3    => 9_000
  4    => 7_500
  5    => 6_000
  6    => 4_500
  7    => 3_000
  8    => 2_000
  9    => 1_000
  else => 500
}

// The prize shrinks with every reveal, and never to nothing.
claim every reveals in 0..last_reveal { prize_after(reveals) > prize_after(reveals + 1) > 0 }
