// What every member shares.
import time { Date }
import server/backend { Now, User }
import ../share/calendar

// The page counts days from this, so that it agrees with the server whatever the device's clock
// says.
export query today(_user: User, now: Now) -> Date { calendar.day_of(now) }
