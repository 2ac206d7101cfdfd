// What every member shares.
import time { Date }
import server/backend { Now, User }
import ../share/calendar
import ./access
import ./plants { ListedPlant }
import ./pollen { ListedPollen }
import ./state { State }

// The page counts days from this, so that it agrees with the server whatever the device's clock
// says.
export query today(_user: User, now: Now) -> Date { calendar.day_of(now) }

export query pollen_bank(user: User, db: State, now: Now) -> List<ListedPollen> {
  day = calendar.day_of(now)
  access.listed_pollen(db, user, day).map(((id, saved)) => pollen.shown(db, id, saved, day))
}

export query flowering(user: User, db: State, now: Now) -> List<ListedPlant> {
  day = calendar.day_of(now)
  access.listed_plants(db, user, day).map(((id, saved)) => plants.shown(db, id, saved, day))
}
