// The list of earlier designs, newest first. Each is the text that code.encode gave for it.

pub const capacity = 20

spec fn has_no_repeats(designs: [Text]) -> Bool {
  every later in 0..designs.size {
    every earlier in 0..later { designs[earlier] != designs[later] }
  }
}

// Puts a design at the front. If that's one too many, the oldest goes, but never the one that has
// just been `brought_back`.
pub fn with_newest(designs: [Text], design: Text, brought_back: Text?) -> List<Text> {
  spec others = designs.filter(other => other != design)
  claim result.first() == design
  claim if others.size < capacity { result == [design] + others }
  claim if others.size >= capacity and others.last() != brought_back {
    result == [design] + others[..others.size - 1]
  }

  claim if others.size >= capacity and others.last() == brought_back {
    result == [design] + others[..others.size - 2] + others[others.size - 1..]
  }

  claim if designs.size <= capacity { result.size <= capacity }
  claim if has_no_repeats(designs) { has_no_repeats(result) }

  // A design is only ever lost from a full list, by a new one, and not by being brought back.
  claim every other in designs {
    result.has(other) or (other != brought_back and others.size >= capacity)
  }

  var kept = [design] + without(designs, design)
  if kept.size > capacity {
    oldest = kept.size - 1
    _ = kept.remove(if kept[oldest] == brought_back { oldest - 1 } else { oldest })
  }

  kept
}

pub fn without(designs: [Text], design: Text) -> List<Text> {
  claim every other in designs { result.has(other) == (other != design) }

  designs.filter(other => other != design)
}

fn numbered(from: Int, to: Int) -> List<Text> { List.filled_by(to - from + 1, at => "{from + at}") }

expect with_newest(numbered(1, 20), "0", none) == numbered(0, 19)
expect with_newest(numbered(1, 20), "20", none) == ["20"] + numbered(1, 19)
expect with_newest(numbered(1, 20), "0", "20") == numbered(0, 18) + ["20"]
