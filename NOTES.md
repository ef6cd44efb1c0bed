# Notes

## Open questions
- **What do the two servers speak?** The spec names no API, so this program defines one for each.
  To use real ones, change src/directory.stet and src/feed.stet.
- **Does a holiday cut short the night before it?** We assume so, since that never sends anyone to a
  locked door. Weekly hours of 20:00 to 02:00 end at midnight if the next date is a holiday. A
  holiday's own hours do run past midnight.
- **Do lunch breaks apply on holidays?** We assume so, for the same reason.
- **Is "time" when the person leaves?** We assume so, and add the travel time to it.

## Rules that must always hold
1. I'm never sent to a pharmacy during a closure that the feed has reported, whatever its regular
   hours say, even when they run past midnight.
2. The service that I need is available from the moment I arrive until my visit is over.
3. If the changes feed can't be read, every suggestion tells me that it's unconfirmed.
4. I get the nearest usable pharmacies, nearest first, and none of them twice.
5. The closing time that I'm given is never later than the real one.
6. I'm never told that nothing is open when the truth is that the directory couldn't be searched.
