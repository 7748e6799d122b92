// What the page knows about its reader, and what follows from that.
import ./collection/collection { library }
import ./rules/listings { list_works }
import ./rules/ticks { Ticks }

pub live ticks = Ticks {}
pub live listings = list_works(library, @ticks)
