// A scent is a blend of six notes, measured in parts per million. It's drawn as a row of colored
// bands, one for each note, and it's kept that way too: as the edges between the bands.

pub const whole = 1_000_000
pub const percent = whole / 100
pub const note_count = 6

pub type Share = Int where 0 <= it <= whole

pub table Note | label: Str   | hex: u32 | color: Literal {
  poppy        | "Poppy"      | 0xf5402c | "#f5402c"
  sunflower    | "Sunflower"  | 0xffd21f | "#ffd21f"
  cornflower   | "Cornflower" | 0x2f9dff | "#2f9dff"
  daisy        | "Daisy"      | 0xfaf6ea | "#faf6ea"
  lavender     | "Lavender"   | 0xa868ff | "#a868ff"
  honey        | "Honey"      | 0xf28a0f | "#f28a0f"
}

pub const flowers: List<Note> = [:poppy, :sunflower, :cornflower, :daisy, :lavender]

// The bands never overlap, and together they cover exactly the whole.
pub type Scent { pub readonly edges: [Share; 7] }
  claim @edges[0] == 0 and @edges[note_count] == whole
  claim every band in 0..note_count { @edges[band] <= @edges[band + 1] }

pub fn Scent.pure(note: Note) -> Scent {
  claim result.share(note) == whole

  var edges: [Share; 7] = [0; 7]
  for edge in 0..=note_count {
    edges[edge] = if edge > Int(note) { whole } else { 0 }
  }

  Scent { edges }
}

pub fn Scent.share(self, note: Note) -> Share { @edges[Int(note) + 1] - @edges[Int(note)] }

// This scent with `amount` of it replaced by the other.
pub fn Scent.mix(self, other: Scent, amount: Share) -> Scent {
  claim if amount == 0 { result == self }
  claim if amount == whole { result == other }

  var edges = @edges
  for edge in 0..=note_count {
    edges[edge] = between(@edges[edge], other.edges[edge], amount)
  }

  Scent { edges }
}

fn between(from: Share, to: Share, amount: Share) -> Share {
  (from * (whole - amount) + to * amount) / whole
}

pub fn average(scents: [Scent]) -> Scent {
  require not scents.is_empty()

  var blend = scents[0]
  for index in 1..scents.size { blend = blend.mix(scents[index], whole / (index + 1)) }
  blend
}

// Each scent in a row trades a little with the next, from the front to the back.
pub fn rub_together(row: [Scent]) -> List<Scent> {
  claim result.size == row.size

  var rubbed: List<Scent> = copy row
  for place in 1..row.size {
    (ahead, behind) = (rubbed[place - 1], rubbed[place])
    rubbed[place - 1] = ahead.mix(behind, 7 * percent)
    rubbed[place] = behind.mix(ahead, 7 * percent)
  }

  rubbed
}

// How much of one scent would have to be replaced to turn it into the other.
pub fn strangeness(a: Scent, b: Scent) -> Share {
  claim 2 * result == Note.all.sum(note => (a.share(note) - b.share(note)).abs())
  claim (result == 0) == (a == b)
  claim (result == whole) == every note: Note { a.share(note) == 0 or b.share(note) == 0 }

  var shared = 0
  for note in Note.all { shared += min(a.share(note), b.share(note)) }
  whole - shared
}
