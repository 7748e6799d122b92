// A cloth cover for a work. It's decoration, so screen readers skip it.
import icons { Drawing, Icon }
import ../collection/collection { library }
import ../rules/catalog { Work }

const authors = Set.of(library.works.map(work => work.author)).keys()

pub view Cover(work: Work) {
  // Stepping round the color wheel by the golden angle keeps neighboring authors' cloths apart.
  hue = (230 + (authors.find(work.author) else 0) * 137) % 360

  <div class="cover" aria-hidden="true" style.background-color="oklch(0.42 0.09 {hue})">
    <div class="stamp">
      <Icon name={emblem(work.id)}/>
      <span>{work.title}</span>
    </div>
  </div>
}

table emblem(work: Str) -> Drawing {
  "the-salt-ledger"                 => icons.anchor
  "low-water"                       => icons.car
  "the-pilots-widow"                => icons.ship_wheel
  "a-bonded-death"                  => icons.lock_keyhole
  "the-night-mail-to-hubli"         => icons.train_front
  "unreserved"                      => icons.ticket
  "monsoon-timetable"               => icons.cloud_rain
  "death-among-the-marrows"         => icons.shovel
  "the-vicar-regrets"               => icons.church
  "a-long-way-to-morning"           => icons.rocket
  "the-orchard-deck"                => icons.apple
  "turnover"                        => icons.orbit
  "landfall-eventually"             => icons.earth
  "here-be-nothing"                 => icons.map_pin_off
  "the-folded-coast"                => icons.map
  "true-north-false-north"          => icons.compass
  "the-upstairs-tenant"             => icons.key_round
  "mrs-anstys-bell"                 => icons.bell
  "please-hold"                     => icons.satellite_dish
  "sand-and-ash"                    => icons.hourglass
  "the-color-of-cobalt"             => icons.wine
  "what-the-furnace-kept"           => icons.flame
  "the-connection-at-kutno"         => icons.train_track
  "left-luggage"                    => icons.luggage
  "the-last-ferry-is-at-four"       => icons.ship
  "weather-permitting"              => icons.radio_tower
  "minutes-of-the-previous-meeting" => icons.carrot
  "any-other-business"              => icons.cake
  "mole-borrows-a-ladder"           => icons.tree_deciduous
  "magpie-gives-it-back"            => icons.bird
  "mole-and-magpie-stay-up"         => icons.moon_star
  "one-left-boot"                   => icons.footprints
  "the-umbrella-that-came-back"     => icons.umbrella
  "nobodys-trombone"                => icons.music
  "a-year-of-mud"                   => icons.shell
  "the-herons-hours"                => icons.feather
  "islands-that-werent"             => icons.tree_palm
  "the-same-time-everywhere"        => icons.clock
  "too-many-zucchini"               => icons.sprout
  "soup-mostly"                     => icons.soup
  else                              => icons.book_open
}
