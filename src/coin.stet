// A simulated shared coin. Every office that flips it for the same round sees the same side.
//
// A real one would be made from threshold signatures, so that nobody could know the side in
// advance. Offices agree even if everyone knows it, but a network that knew it could keep them from
// finishing.
import random
import ./message { Choice, Round }

pub data Coin { seed: Int }

pub fn Coin.flip(self, round: Round) -> Choice {
  var seeds = random.stream(@seed, round.author)
  var flips = random.stream(seeds.next(), round.number)
  if flips.below(2) == 0 { :yes } else { :no }
}

test "the coin is about fair over seeds, over votes and over rounds" {
  var by_seed = 0, by_author = 0, by_number = 0
  coin = Coin { seed: 1 }
  for i in 0..1000 {
    if Coin { seed: i }.flip(Round { author: 0, number: 0 }) == :yes { by_seed += 1 }
    if coin.flip(Round { author: i, number: 0 }) == :yes { by_author += 1 }
    if coin.flip(Round { author: 0, number: i }) == :yes { by_number += 1 }
  }

  expect [by_seed, by_author, by_number].all(count => 450 <= count <= 550)
}
