// The same keys at the same moments do the same in a practice as in a real chase.
part of chase

// Whether `practice` is just `real` without its hand.
spec fn is_practice_of(practice: Chase, real: Chase) -> Bool {
  real.hand is not none
    and real.status is not :grabbed
    and identical(practice, Chase { ..real, hand: none })
}

// A practice and a real chase begin alike, and stay alike after every command, and after every tick
// but one on which the hand grabs.
pub proof fn practice_begins_alike(room: Room) {
  claim is_practice_of(Chase.new(room, :practice), Chase.new(room, :real))
}

pub fn practice_obeys_alike(
  take practice: Chase,
  take real: Chase,
  command: Command,
) -> ProofOnly<Bool> {
  proved require is_practice_of(practice, real)
  claim result

  practice.obey(command)
  real.obey(command)
  proof_only(is_practice_of(practice, real))
}

pub fn practice_ticks_alike(take practice: Chase, take real: Chase) -> ProofOnly<Bool> {
  proved require is_practice_of(practice, real)
  claim result

  practice.tick()
  real.tick()
  prove identical(practice.shoe, real.shoe)
  prove practice.aim == real.aim and practice.ticks == real.ticks
  prove identical(practice.star_bursts, real.star_bursts)
  prove real.status is :grabbed or practice.status == real.status
  proof_only(real.status is :grabbed or is_practice_of(practice, real))
}
