// The five drummers, and the count that each one keeps.
import json { Json }

pub table Drum | count: Int | title: Str {
  bass         | 2          | "Bass"
  conga        | 3          | "Conga"
  block        | 5          | "Block"
  bell         | 7          | "Bell"
  cymbal       | 11         | "Cymbal"
}

pub Drum is Json

// Every count is a prime, and no two drummers share one.
claim every drum: Drum {
  drum.count >= 2 and every divisor in 2..drum.count { drum.count % divisor != 0 }
}

claim every one: Drum {
  every other: Drum { one == other or one.count != other.count }
}

pub data Stroke { drum: Drum, beat: Int }
pub Stroke is Json
