// Everything that's saved about a reader.
import json { Json }
import ./rules/catalog { VolumeId, WorkId }
import ./rules/choices { Choice }
import ./rules/lists { set_member, set_members }
import ./rules/ticks { Ticks }

pub type Weeks = Int where 1 <= it <= 3

pub type Profile {
  pub ticks: Ticks = Ticks {},
  pub wanted: List<WorkId> = [],
  pub finished: List<WorkId> = [],
  // These are the volumes that have been ticked off the pickup list.
  pub readonly bag: List<VolumeId> = [],
  // These are the volumes from finished trips that haven't been returned.
  pub readonly home: List<VolumeId> = [],
  // These are the volumes that the reader says they've asked the library for.
  pub readonly reserved: List<VolumeId> = [],
  pub readonly weeks_to_trip: Weeks = 3,
  // These are in the order that they were made.
  pub readonly choices: List<Choice> = [],
}
  // No volume is in two places.
  // allow(slow-guard): neither list outgrows the collection.
  claim every id in @home { not @bag.has(id) }
  // allow(slow-guard): nor does this one.
  claim every id in @reserved { not @bag.has(id) and not @home.has(id) }
  // Only the reader knows what's in their hands, so no other step may move a volume.
  claim every method except [set_in_bag, finish_trip] { @bag == old @bag }
  claim every method except [finish_trip, collect, return_volume] { @home == old @home }
  claim every method except [set_reserved, collect] { @reserved == old @reserved }
  claim every method except [set_weeks_to_trip] { @weeks_to_trip == old @weeks_to_trip }
  // A work has one choice at most, and only its boxes change that.
  // allow(slow-guard): so there are no more choices than works.
  claim every later in 0..@choices.size {
    every earlier in 0..later { @choices[earlier].work != @choices[later].work }
  }
  claim every method except [choose_copy, clear_choice] { @choices == old @choices }

pub Profile is Json

pub fn Profile.new() -> Profile { Profile {} }

pub fn Profile.set_wanted(edit self, works: [WorkId], is_wanted: Bool) {
  claim @ticks == old @ticks and @finished == old @finished
  claim every work: WorkId {
    @wanted.has(work) == if works.has(work) { is_wanted } else { old @wanted.has(work) }
  }

  set_members(edit @wanted, works, is_wanted)
}

pub fn Profile.set_finished(edit self, works: [WorkId], is_finished: Bool) {
  claim @ticks == old @ticks
  claim every work: WorkId {
    @finished.has(work) == if works.has(work) { is_finished } else { old @finished.has(work) }
  }

  // Marking a work as read takes it off the list, but clearing the mark doesn't put it back.
  claim every work: WorkId {
    @wanted.has(work) == (old @wanted.has(work) and not (is_finished and works.has(work)))
  }

  set_members(edit @finished, works, is_finished)
  if is_finished { @set_wanted(works, false) }
}

pub fn Profile.choose_copy(edit self, choice: Choice) {
  claim identical(self, Profile { ..old self, wanted: @wanted, choices: @choices })
  claim @choices == (old @choices).filter(other => other.work != choice.work) + [choice]
  claim every work: WorkId {
    @wanted.has(work) == (work == choice.work or old @wanted.has(work))
  }

  set_member(edit @wanted, choice.work, true)
  @choices.retain(other => other.work != choice.work)
  @choices.push(choice)
}

// Another tab may just have chosen a different copy of the work, and then that choice stays.
pub fn Profile.clear_choice(edit self, choice: Choice) {
  claim identical(self, Profile { ..old self, choices: @choices })
  claim @choices == (old @choices).filter(other => other != choice)

  @choices.retain(other => other != choice)
}

// Another tab may just have taken the volume home, and then it stays there. A reservation stays
// too.
pub fn Profile.set_in_bag(edit self, id: VolumeId, is_in_bag: Bool) {
  claim identical(self, Profile { ..old self, bag: @bag })
  claim @bag.has(id) == (is_in_bag and not @home.has(id) and not @reserved.has(id))
  claim every other: VolumeId { other == id or @bag.has(other) == old @bag.has(other) }

  set_member(edit @bag, id, is_in_bag and not @home.has(id) and not @reserved.has(id))
}

pub fn Profile.finish_trip(edit self) {
  claim @ticks == old @ticks and @wanted == old @wanted and @finished == old @finished
  claim @bag.is_empty()
  claim every id: VolumeId { @home.has(id) == (old @home.has(id) or old @bag.has(id)) }

  set_members(edit @home, @bag, true)
  @bag.clear()
}

pub fn Profile.return_volume(edit self, id: VolumeId) {
  claim identical(self, Profile { ..old self, home: @home })
  claim every other: VolumeId { @home.has(other) == (other != id and old @home.has(other)) }

  set_member(edit @home, id, false)
}

pub fn Profile.set_weeks_to_trip(edit self, weeks: Weeks) {
  claim identical(self, Profile { ..old self, weeks_to_trip: weeks })

  @weeks_to_trip = weeks
}

// Another tab may just have collected the volume, and then it stays at home.
pub fn Profile.set_reserved(edit self, id: VolumeId, is_reserved: Bool) {
  claim identical(self, Profile { ..old self, reserved: @reserved })
  claim @reserved.has(id) == (is_reserved and not @bag.has(id) and not @home.has(id))
  claim every other: VolumeId {
    other == id or @reserved.has(other) == old @reserved.has(other)
  }

  set_member(edit @reserved, id, is_reserved and not @bag.has(id) and not @home.has(id))
}

// Another tab may just have cancelled the reservation, and then nothing moves.
pub fn Profile.collect(edit self, id: VolumeId) {
  claim @ticks == old @ticks and @wanted == old @wanted and @finished == old @finished
  claim every other: VolumeId {
    @reserved.has(other) == (other != id and old @reserved.has(other))
  }

  claim every other: VolumeId {
    @home.has(other) == (old @home.has(other) or (other == id and old @reserved.has(id)))
  }

  if not @reserved.has(id) { return }
  set_member(edit @reserved, id, false)
  set_member(edit @home, id, true)
}

// Puts these works back as they were `before`, and keeps whatever else has changed since.
pub fn Profile.restore(edit self, works: [WorkId], before: Profile) {
  claim @ticks == old @ticks
  claim every work: WorkId {
    @finished.has(work)
      == (old @finished.has(work) and (before.finished.has(work) or not works.has(work)))
  }

  claim every work: WorkId {
    @wanted.has(work) == (old @wanted.has(work) or (works.has(work) and before.wanted.has(work)))
  }

  // Undo never marks a work as read, so it can't make a series skip a book.
  claim every work in @finished { old @finished.has(work) }

  set_members(edit @finished, works.filter(work => not before.finished.has(work)), false)
  set_members(edit @wanted, works.filter(work => before.wanted.has(work)), true)
}

// Undo, straight after marking works as read, loses nothing and adds nothing. This is here for its
// claim, and is a plain function because a lemma can't edit.
pub fn undo_is_exact(before: Profile, works: [WorkId]) -> ProofOnly<Bool> {
  claim result

  var after = copy before
  after.set_finished(works, true)
  after.restore(works, before)
  proof_only(
    every id: Text {
      after.wanted.has(id) == before.wanted.has(id)
        and after.finished.has(id) == before.finished.has(id)
        and after.bag.has(id) == before.bag.has(id)
        and after.home.has(id) == before.home.has(id)
        and after.reserved.has(id) == before.reserved.has(id)
    }
  )
}
