// The plan, which is saved in the browser, and the schedule that follows from it.
import storage
import time
import ../example { example_plan }
import ../season { Season }

var coming_season = Season.after(time.date(Clock.now())) else Season { year: 2027, half: :a }

live saved = storage.slot("plan", example_plan(@coming_season))

pub live plan = @saved.value
pub live partners = @plan.roster.partners
pub live schedule = @plan.schedule()
