// Credits each wanted work to just one of the volumes that contain it, on today's trip or at home.
import text_search { fold }
import ./catalog { Catalog, Volume, VolumeId, WorkId, is_inside }
import ./choices { Choice, counted, counts, is_chosen }
import ./narrowing { is_covered }
import ./pickup { pickup_list }
import ./ticks { Ticks }

// One line of the list, with the sought works that its volume is there to supply.
pub data Pick { volume: Volume, supplies: List<WorkId>, is_in_bag: Bool, is_chosen: Bool }

// Returns the lines that the pickup screen draws.
pub fn picks(
  catalog: Catalog,
  ticks: Ticks,
  sought: [WorkId],
  bag: [VolumeId],
  choices: [Choice] = [],
) -> List<Pick> {
  spec listed = pickup_list(catalog, ticks, sought, bag, choices: choices)
  claim result.map(pick => pick.volume) == listed
  claim every pick in result { pick.is_in_bag == bag.has(pick.volume.id) }
  claim every work in sought {
    if is_covered(listed, work) {
      any pick in result { pick.supplies.has(work) }
    }
  }

  // Two omnibuses may share a work, but only one of them is listed as supplying it.
  claim every i, pick in result {
    every work in pick.supplies {
      sought.has(work)
        and pick.volume.edition.works.has(work)
        and every j, other in result { i == j or not other.supplies.has(work) }
    }
  }

  // Nor does one line name a work twice, so adding up the lines counts each work once.
  claim every pick in result { pick.supplies.all_distinct(work => work) }

  // Nobody is sent for a volume that's for nothing.
  claim every pick in result { pick.is_in_bag or not pick.supplies.is_empty() }

  // A work that's in the bag is credited to the bag. So a volume there that supplies nothing can be
  // put back, and marking the bagful as read misses no work.
  claim every pick in result {
    every work in pick.supplies { pick.is_in_bag or not is_bagged(listed, work, bag) }
  }

  // Just the chosen copies are marked, and each supplies its work, unless the bag got there first.
  claim every pick in result {
    pick.is_chosen == is_chosen(pick.volume, catalog, ticks, sought, choices)
  }

  claim if choices.all_distinct(choice => choice.work) {
    every choice in choices {
      every pick in result {
        if pick.volume.id == choice.volume and counts(choice, catalog, ticks, sought) {
          pick.supplies.has(choice.work)
            == (pick.is_in_bag or not is_bagged(listed, choice.work, bag))
        }
      }
    }
  }

  volumes = pickup_list(catalog, ticks, sought, bag, choices: choices)
  counting = counted(catalog, ticks, sought, choices)
  prove every volume in volumes { volume.edition.works.all_distinct(work => work) }
  lines = List.filled_by(volumes.size, i => Pick {
    volume: volumes[i],
    supplies: volumes[i].edition.works.filter(
      work => sought.has(work) and supplier_on_trip(volumes, work, bag, counting) == i
    ),
    is_in_bag: bag.has(volumes[i].id),
    is_chosen: counting.any(choice => choice.volume == volumes[i].id),
  })

  prove every pick in lines { pick.supplies.all_distinct(work => work) }

  // This names the line that supplies each work, which saves the prover a long search.
  prove every work in sought {
    if is_covered(volumes, work) {
      supplier_on_trip(volumes, work, bag, counting) is some(i) and lines[i].supplies.has(work)
    }
  }

  prove if choices.all_distinct(choice => choice.work) {
    every choice in counting {
      every i, volume in volumes {
        if volume.id == choice.volume {
          volume.edition.works.has(choice.work)
            and (supplier_on_trip(volumes, choice.work, bag, counting) == i)
              == (bag.has(volume.id) or not is_bagged(volumes, choice.work, bag))
        }
      }
    }
  }

  lines
}

spec fn is_bagged(volumes: [Volume], work: Str, bag: [VolumeId]) -> Bool {
  any volume in volumes { bag.has(volume.id) and volume.edition.works.has(work) }
}

// A work is credited to a volume in the bag if it can be, then to its chosen copy, and otherwise to
// the fattest one.
fn supplier_on_trip(volumes: [Volume], work: Str, bag: [VolumeId], choices: [Choice]) -> Int? {
  claim every volume in volumes {
    if volume.edition.works.has(work) {
      result is some(i)
        and 0 <= i < volumes.size
        and volumes[i].edition.works.has(work)
        and (bag.has(volumes[i].id) or not bag.has(volume.id))
    }
  }

  claim every volume in volumes {
    if volume.edition.works.has(work) and choices.has(Choice { work, volume: volume.id }) {
      result is some(i)
        and (bag.has(volumes[i].id) != bag.has(volume.id)
          or choices.has(Choice { work, volume: volumes[i].id }))
    }
  }

  volumes.find_max_by(volume => {
    is_choice = choices.has(Choice { work, volume: volume.id })
    (volume.contains(work), bag.has(volume.id), is_choice, volume.edition.works.size)
  })
}

// The list is just what it would be without the choices that don't count.
pub proof fn idle_choices_change_nothing(
  catalog: Catalog,
  ticks: Ticks,
  sought: [WorkId],
  bag: [VolumeId],
  choices: [Choice],
  fewer: [Choice],
) {
  require fewer == choices.filter(choice => counts(choice, catalog, ticks, sought))
  claim picks(catalog, ticks, sought, bag, choices: choices)
    == picks(catalog, ticks, sought, bag, choices: fewer)
}

// A volume at home, with the wanted works that are credited to it.
pub data Loan { volume: Volume, supplies: List<WorkId> }

pub fn loans(catalog: Catalog, wanted: [WorkId], home: [VolumeId]) -> List<Loan> {
  // It has just the volumes at home, once each and in order of title, without case or accents.
  claim is_permutation(
    result.map(loan => loan.volume),
    catalog.volumes.filter(volume => home.has(volume.id)),
  )
  claim every i in 1..result.size {
    fold(result[i - 1].volume.edition.title) <= fold(result[i].volume.edition.title)
  }

  // Each wanted work at home is credited just once, to a volume that contains it.
  claim every work in wanted {
    if is_inside(catalog, home, work) {
      any loan in result { loan.supplies.has(work) }
    }
  }

  claim every i, loan in result {
    every work in loan.supplies {
      wanted.has(work)
        and loan.volume.edition.works.has(work)
        and every j, other in result { i == j or not other.supplies.has(work) }
    }
  }

  claim every loan in result { loan.supplies.all_distinct(work => work) }

  at_home = catalog.volumes.filter(volume => home.has(volume.id))
  volumes = at_home.sorted_by(volume => fold(volume.edition.title))
  lines = List.filled_by(volumes.size, i => Loan {
    volume: volumes[i],
    supplies: volumes[i].edition.works.filter(
      work => wanted.has(work) and supplier_at_home(volumes, work) == i
    ),
  })

  // This names the line that supplies each work, which the prover doesn't find by itself.
  prove every work in wanted {
    if is_inside(catalog, home, work) {
      supplier_at_home(volumes, work) is some(i) and lines[i].supplies.has(work)
    }
  }

  lines
}

// Neither the bag nor a choice has a say at home, so a work is credited to its fattest volume.
fn supplier_at_home(volumes: [Volume], work: Str) -> Int? {
  claim every volume in volumes {
    if volume.edition.works.has(work) {
      result is some(i) and 0 <= i < volumes.size and volumes[i].edition.works.has(work)
    }
  }

  volumes.find_max_by(volume => (volume.contains(work), volume.edition.works.size))
}
