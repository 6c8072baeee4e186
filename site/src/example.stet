// A first visit shows five invented partners, so that there's something to play with.
import time { Month }
import ./observatory { Observatory }
import ./partner { Color, Partner, Share, Wishes }
import ./plan { Plan }
import ./roster { Roster }
import ./season { Season }
import ./sky { Darkness }

const all_year: List<Month> = [1, 2, 3, 4, 5, 6, 7, 8, 9, 10, 11, 12]

pub fn example_plan(season: Season) -> Plan {
  roster = example_roster() catch _ { panic("the example's names and tags all differ") }
  var plan = Plan(season, Observatory.cerro_pachon.site(), roster)

  // The mirror is recoated around a full moon in the middle of the season.
  nights = plan.nights()
  wait =
    nights[70..100].find_where(night => night.moon >= 99) else panic("30 nights have a full moon")
  full_moon = 70 + wait
  plan.hold(nights[full_moon - 1..full_moon + 3], :maintenance)
  plan
}

fn example_roster() -> Roster {
  faint_galaxies = needing([:dark], all_year)
  milky_way = needing([:dark, :half_lit], [5, 6, 7, 8, 9])
  bright_stars = needing([:bright], all_year)
  star_clusters = needing([:half_lit], [1, 2, 3, 4, 11, 12])
  var deep_fields = needing([:dark], [2, 3, 4, 10, 11])
  for month in all_year { deep_fields.set(month, :bright, :unusable) }

  var roster = Roster()
  roster.add(invent("Meridian University", "MER", :amber, 32, faint_galaxies))
  roster.add(invent("Cordillera Institute", "COR", :sky, 26, milky_way))
  roster.add(invent("Exoplanet Alliance", "EXO", :rose, 20, bright_stars))
  roster.add(invent("Tasman Deep Survey", "TAS", :mint, 12, deep_fields))
  roster.add(invent("Valle Alto College", "VAL", :violet, 10, star_clusters))
  roster
}

fn invent(name: Str, tag: Str, color: Color, share: Share, wishes: Wishes) -> Partner {
  Partner { id: 0, name, tag, color, share, wishes }
}

fn needing(classes: [Darkness], months: [Month]) -> Wishes {
  var wishes = Wishes {}
  for month in months {
    for darkness in classes { wishes.set(month, darkness, :needed) }
  }

  wishes
}
