// The marks that a chain lets its guests choose from.

pub type Mark = Int where 0 <= it <= 10
pub type LowestMark = Int where 0 <= it <= 1, "A scale starts at 0 or 1."
pub type HighestMark = Int where 2 <= it <= 10, "A scale ends at a mark from 2 to 10."

// Every whole number from `lowest` to `highest` is a mark, and a higher one is better.
pub data Scale { lowest: LowestMark, highest: HighestMark }

pub fn Scale.size(self) -> Int { @highest - @lowest + 1 }

pub fn Scale.has(self, mark: Int) -> Bool { @lowest <= mark <= @highest }

pub fn Scale.marks(self) -> List<Mark> {
  claim result.size == @highest - @lowest + 1
  claim every mark in @lowest..=@highest { result[mark - @lowest] == mark }

  List.filled_by(@size(), i => Mark(@lowest + i))
}

pub fn Scale.label(self) -> Text { "{@lowest} to {@highest}" }

expect Scale { lowest: 1, highest: 5 }.marks() == [1, 2, 3, 4, 5]
expect Scale { lowest: 0, highest: 2 }.marks() == [0, 1, 2]
