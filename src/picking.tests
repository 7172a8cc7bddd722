// The random choice that all the writers of programs make.
import random { Rng }

pub fn pick(words: [Text], edit rng: Rng) -> Text { words[rng.below(words.size)] }
