// Everything that's saved about a reader.
import json { Json }
import ./rules/catalog { Catalog, VolumeId, WorkId }
import ./rules/lists { set_member, set_members }
import ./rules/ticks { Ticks }

pub type Profile {
  pub ticks: Ticks = Ticks {},
  pub wanted: List<WorkId> = [],
  pub finished: List<WorkId> = [],
  // These are the volumes that have been ticked off the pickup list.
  pub readonly bag: List<VolumeId> = [],
}
  // Only the reader knows what's in their hands, so no other step may move a volume.
  claim every method except [set_in_bag] { @bag == old @bag }

pub Profile is Json

pub fn Profile.new() -> Profile { Profile {} }

spec fn holds_one_of(catalog: Catalog, id: VolumeId, works: [WorkId]) -> Bool {
  any volume in catalog.volumes {
    volume.id == id and any work in works { volume.edition.works.has(work) }
  }
}

// Every volume in the bag has a work that's on the list, so none is still ticked on a later trip.
// A new profile is tidy and each change keeps it so, which covers any order of steps.
spec fn is_tidy(saved: Profile, catalog: Catalog) -> Bool {
  every id in saved.bag { holds_one_of(catalog, id, saved.wanted) }
}

pub proof fn starts_tidy(catalog: Catalog) { claim is_tidy(Profile {}, catalog) }

pub fn Profile.set_wanted(edit self, catalog: Catalog, works: [WorkId], is_wanted: Bool) {
  claim is_tidy(self, catalog)
  claim @ticks == old @ticks and @finished == old @finished
  claim every work: WorkId {
    @wanted.has(work) == if works.has(work) { is_wanted } else { old @wanted.has(work) }
  }

  // A volume leaves the bag with its last wanted work, and no sooner.
  claim every id: VolumeId {
    @bag.has(id) == (old @bag.has(id) and holds_one_of(catalog, id, @wanted))
  }

  set_members(edit @wanted, works, is_wanted)
  @bag.retain(id => is_useful(catalog, id, @wanted))
}

pub fn Profile.set_finished(edit self, catalog: Catalog, works: [WorkId], is_finished: Bool) {
  claim if is_tidy(old self, catalog) { is_tidy(self, catalog) }
  claim @ticks == old @ticks
  claim every work: WorkId {
    @finished.has(work) == if works.has(work) { is_finished } else { old @finished.has(work) }
  }

  // Marking a work as read takes it off the list, but clearing the mark doesn't put it back.
  claim every work: WorkId {
    @wanted.has(work) == (old @wanted.has(work) and not (is_finished and works.has(work)))
  }

  claim every id: VolumeId {
    @bag.has(id) == (old @bag.has(id) and (not is_finished or holds_one_of(catalog, id, @wanted)))
  }

  set_members(edit @finished, works, is_finished)
  if is_finished { @set_wanted(catalog, works, false) }
}

// Another tab may just have taken the volume's last work off the list, and then it stays out.
pub fn Profile.set_in_bag(edit self, catalog: Catalog, id: VolumeId, is_in_bag: Bool) {
  claim if is_tidy(old self, catalog) { is_tidy(self, catalog) }
  claim identical(self, Profile { ..old self, bag: @bag })
  claim @bag.has(id) == (is_in_bag and holds_one_of(catalog, id, @wanted))
  claim every other: VolumeId { other == id or @bag.has(other) == old @bag.has(other) }

  set_member(edit @bag, id, is_in_bag and is_useful(catalog, id, @wanted))
}

fn is_useful(catalog: Catalog, id: VolumeId, wanted: [WorkId]) -> Bool {
  claim result == holds_one_of(catalog, id, wanted)

  catalog.volumes.any(volume => volume.id == id and wanted.any(work => volume.contains(work)))
}

// Puts these works back as they were `before`, and keeps whatever else has changed since. So it
// leaves alone the volumes that the reader has `put_back` on the shelf in the meantime.
pub fn Profile.restore(
  edit self,
  catalog: Catalog,
  works: [WorkId],
  before: Profile,
  put_back: [VolumeId],
) {
  spec relisted = works.filter(work => before.wanted.has(work))
  claim if is_tidy(old self, catalog) { is_tidy(self, catalog) }
  claim @ticks == old @ticks
  claim every work: WorkId {
    @finished.has(work)
      == (old @finished.has(work) and (before.finished.has(work) or not works.has(work)))
  }

  claim every work: WorkId {
    @wanted.has(work) == (old @wanted.has(work) or relisted.has(work))
  }

  // Undo never marks a work as read, so it can't make a series skip a book.
  claim every work in @finished { old @finished.has(work) }

  // The bag loses nothing, and gains only what it had for these works.
  claim every id: VolumeId {
    @bag.has(id)
      == (old @bag.has(id)
        or (before.bag.has(id) and not put_back.has(id) and holds_one_of(catalog, id, relisted)))
  }

  set_members(edit @finished, works.filter(work => not before.finished.has(work)), false)
  returning = works.filter(work => before.wanted.has(work))
  set_members(edit @wanted, returning, true)
  held = before.bag.filter(id => not put_back.has(id) and is_useful(catalog, id, returning))
  set_members(edit @bag, held, true)

  proof longer_lists_keep_volumes(catalog, old @wanted, @wanted)
  proof longer_lists_keep_volumes(catalog, returning, @wanted)
}

proof fn longer_lists_keep_volumes(catalog: Catalog, shorter: [WorkId], longer: [WorkId]) {
  require every work in shorter { longer.has(work) }
  claim every id: VolumeId {
    if holds_one_of(catalog, id, shorter) { holds_one_of(catalog, id, longer) }
  }
}

// Undo, straight after marking works as read, loses nothing and adds nothing. This is here for its
// claim, and is a plain function because a lemma can't edit.
pub fn undo_is_exact(catalog: Catalog, before: Profile, works: [WorkId]) -> ProofOnly<Bool> {
  claim if is_tidy(before, catalog) { result }

  var after = copy before
  after.set_finished(catalog, works, true)
  after.restore(catalog, works, before, [])
  proof_only(
    every id: Text {
      after.wanted.has(id) == before.wanted.has(id)
        and after.finished.has(id) == before.finished.has(id)
        and after.bag.has(id) == before.bag.has(id)
    }
  )
}
