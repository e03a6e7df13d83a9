// All of the game's chance comes from one seed, and from what's being decided. So nothing depends
// on when, or how often, the server works it out.
import random

// The numbers keep each subject's draws apart, and changing one changes a running game.
pub table Subject | number: Int {
  load            | 0
  traffic         | 1
  dock            | 2
  crowd           | 3
}

pub data Luck { seed: Int }

// The same subject and details always give the same dice.
pub fn Luck.dice(self, subject: Subject, details: [Int]) -> random.Rng {
  var dice = random.stream(@seed, subject.number)
  for detail in details { dice = random.stream(dice.next(), detail) }
  dice
}
