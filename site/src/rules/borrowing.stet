// What the reader has at home, and the trip that's left to make.
import ./catalog { Catalog, VolumeId, WorkId, is_inside }
import ./choices { Choice, LeftOut, can_take_copy_of }
import ./credits { Loan, Pick, loans }
import ./listings { can_take_now }
import ./ticks { Ticks }

pub data Plan {
  picks: List<Pick>,
  loans: List<Loan>,
  waiting: List<WorkId>,
  left_out: List<LeftOut>,
}

spec fn is_told_of(choice: Choice, left_out: [LeftOut]) -> Bool {
  any told in left_out { told.choice == choice }
}

// Returns all that the pickup screen draws.
pub fn plan(
  catalog: Catalog,
  ticks: Ticks,
  wanted: [WorkId],
  bag: [VolumeId],
  home: [VolumeId],
  choices: [Choice] = [],
) -> Plan {
  // The trip is planned as if the works at home weren't wanted, so their branches are no stops.
  claim result.picks
    == credits.picks(catalog, ticks, sought_works(catalog, wanted, home), bag, choices: choices)
  claim result.loans == loans(catalog, wanted, home)

  // Nobody is sent for a volume that they hold.
  claim every pick in result.picks {
    pick.is_in_bag or not (bag.has(pick.volume.id) or home.has(pick.volume.id))
  }

  // Nor are they sent for another, unless it has a wanted work that they don't hold.
  claim every pick in result.picks { pick.is_in_bag or not pick.supplies.is_empty() }
  claim every pick in result.picks {
    every work in pick.supplies {
      wanted.has(work)
        and not is_inside(catalog, home, work)
        and (pick.is_in_bag or not is_inside(catalog, bag, work))
    }
  }

  // Nobody goes without a wanted work that they could have had.
  claim every work in wanted {
    every volume in catalog.volumes {
      if volume.edition.works.has(work) and can_take_now(volume, ticks) {
        is_inside(catalog, home, work) or any pick in result.picks { pick.supplies.has(work) }
      }
    }
  }

  // A work is waiting if it's wanted, and today's trip, the bag and home don't cover it.
  claim every work: WorkId {
    result.waiting.has(work)
      == (wanted.has(work)
        and not is_inside(catalog, home, work)
        and not is_inside(catalog, bag, work)
        and every pick in result.picks { not pick.volume.edition.works.has(work) })
  }

  // Choices have no part in that, so they can't cost the reader a work, or change what to reserve.
  claim every work in wanted {
    result.waiting.has(work) == every volume in catalog.volumes {
      if volume.edition.works.has(work) {
        not (home.has(volume.id) or bag.has(volume.id) or can_take_now(volume, ticks))
      }
    }
  }

  // A reader who chose a copy that they could take, for a wanted work, has it on the list or at
  // home, or is told why not.
  claim every choice in choices {
    if wanted.has(choice.work) and can_take_copy_of(choice, catalog, ticks) {
      is_told_of(choice, result.left_out)
        or home.has(choice.volume)
        or any pick in result.picks { pick.volume.id == choice.volume }
    }
  }

  // They're told of no other choice.
  claim every choice: Choice {
    is_told_of(choice, result.left_out)
      == (choices.has(choice)
        and wanted.has(choice.work)
        and can_take_copy_of(choice, catalog, ticks)
        and not home.has(choice.volume)
        and every pick in result.picks { pick.volume.id != choice.volume })
  }

  // The reason that they're given is true.
  claim every told in result.left_out {
    match told.reason {
      :work_is_at_home => is_inside(catalog, home, told.choice.work)
      :copy_is_spare => any pick in result.picks { pick.supplies.has(told.choice.work) }
    }
  }

  sought = sought_works(catalog, wanted, home)
  picks = credits.picks(catalog, ticks, sought, bag, choices: choices)
  waiting = sought.filter(work => not picks.any(pick => pick.volume.contains(work)))
  unmet = choices.filter(choice => {
    wanted.has(choice.work)
      and choice.is_takeable(catalog, ticks)
      and not home.has(choice.volume)
      and not picks.any(pick => pick.volume.id == choice.volume)
  })

  left_out = unmet.map(choice => LeftOut {
    choice,
    reason: if sought.has(choice.work) { :copy_is_spare } else { :work_is_at_home },
  })

  Plan { picks, loans: loans(catalog, wanted, home), waiting, left_out }
}

// A work is sought if it's wanted, and isn't at home. Today's trip only knows of these.
fn sought_works(catalog: Catalog, wanted: [WorkId], home: [VolumeId]) -> List<WorkId> {
  claim every work: WorkId {
    result.has(work) == (wanted.has(work) and not is_inside(catalog, home, work))
  }

  at_home = works_inside(catalog, home)
  wanted.filter(work => not at_home.has(work))
}

pub fn works_inside(catalog: Catalog, ids: [VolumeId]) -> List<WorkId> {
  claim every work: WorkId { result.has(work) == is_inside(catalog, ids, work) }

  catalog.volumes.filter(volume => ids.has(volume.id)).flat_map(volume => volume.edition.works)
}
