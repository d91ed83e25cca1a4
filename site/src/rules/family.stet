// How many times something is repeated round the center of the board.
pub type Repeat = Int where 1 <= it <= 12

// What a band is filled with.
pub table Dye | label: Str | color: Literal {
  clear       | "No fill"  | "none"
  rose        | "Rose"     | "#ff3d7f"
  amber       | "Amber"    | "#ffa62b"
  lime        | "Lime"     | "#9be04a"
  teal        | "Teal"     | "#14d6b8"
  blue        | "Blue"     | "#2f7bff"
  violet      | "Violet"   | "#9152ff"
  pearl       | "Pearl"    | "#e6e2ff"
}

// What a band shares with its rotated copies.
pub data Family { id: Int = 0, repeat: Repeat = 1, dye: Dye = :clear }

// Copies overlap, so the more of them there are, the thinner each one's dye is.
pub fn Family.opacity(self) -> F64 { (0.34 / F64(@repeat).pow(0.4)).round_to(2) }
