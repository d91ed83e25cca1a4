// How many times something is repeated round the center of the board.
pub type Repeat = Int where 1 <= it <= 12

// What a band shares with its rotated copies.
pub data Family { key id: Int = 0, repeat: Repeat = 1 }
