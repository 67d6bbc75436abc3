// These follow whole days, so they try the decisions in travel.stet too.
import ./roster { Activity, Task }
import ./samples {
  add_bells, january, open_all, regular_bells, roster_of, sample_district, span_of,
}

fn trips(tasks: Str) -> Text {
  var district = sample_district()
  add_bells(edit district, "West", "regular", regular_bells)
  add_bells(edit district, "East", "regular", regular_bells)
  district.add_route("North", "East", 10)
  district.add_route("South", "East", 90)  // It's quicker by way of North.
  open_all(edit district, [4], "regular")
  commitments = roster_of(district, tasks).commitments("Ann", january(4))
  Itinerary(commitments, "North", district, january(4)).trips
    .map(trip => "{trip.span} {trip.to}")
    .join(", ")
}

test "a teacher sets out as soon as they're done in a building" {
  expect trips("class North 1, class North 3") == ""
  expect trips("class North 1, class South 3, class North 5")
    == "08:50-09:05 South, 10:40-10:55 North"
}

test "a teacher leaves just in time for work or lunch after school, once their own work ends" {
  expect trips("class North 1, lunch South 13:05-13:35") == "12:50-13:05 South"
  expect trips("class North 5, cover South 13:10-14:00") == "13:05-13:20 South"
  expect trips("class North 1, duty South 17:00-18:00, duty North 19:00-20:00")
    == "16:45-17:00 South, 18:45-19:00 North"
  expect trips("class North 1, planning South 5, duty South 19:00-20:00") == "08:50-09:05 South"
}

test "lunch and planning are cut short to be on time" {
  expect trips("class North 1, planning North 2, class South 3") == "09:35-09:50 South"
  expect trips("lunch North L, class South 5") == "12:00-12:15 South"
}

test "lunch isn't cut short to be on time for planning" {
  expect trips("lunch North L, planning South 5") == "12:10-12:25 South"
}

test "a trip that doesn't fit runs into what comes next" {
  expect trips("class North 4, lunch South L") == "11:35-11:50 South"
  expect trips("class North 1, class South 2") == "08:50-09:05 South"
  expect trips("class North 1, duty South 8:50-9:06, class North 3")
    == "08:50-09:05 South, 09:06-09:21 North"
}

test "nobody travels to work that would be over when they arrived" {
  expect trips("class North 1, duty South 8:50-8:55, class North 3") == ""
  expect trips("class North 1, duty South 8:50-9:05, class North 3") == ""
  expect trips("duty North 8:30-9:00, class South 8:50-8:55, class North 2") == ""
  expect trips("duty North 23:00-23:50, duty South 23:55-24:00") == ""
}

test "work that's out of reach doesn't take a teacher away from lunch" {
  tasks = "class North 4, lunch North L"
  expect trips("{tasks}, duty South 11:35-11:45, class South 12:25-13:05") == "12:10-12:25 South"
  expect trips("{tasks}, planning South L, duty South 11:41-11:50") == ""
}

test "a short duty inside a class doesn't let a teacher leave the class early" {
  expect trips("class North 2, duty North 9:00-9:10, lunch South 9:50-10:20") == "09:45-10:00 South"
}

test "a teacher who arrives late for a class still stays to its end" {
  expect trips("class North 1, class South 2, duty South 8:56-8:58, duty North 9:10-10:30")
    == "08:50-09:05 South, 09:45-10:00 North"
}

test "a teacher finishes work that began after they were due elsewhere, and doesn't return for it" {
  tasks = "lunch North 11:50-12:25, planning South 5"
  expect trips("{tasks}, duty North 12:20-12:35") == "12:35-12:50 South"
  expect trips("{tasks}, duty North 12:20-12:35, cover North 12:30-12:45") == "12:45-13:00 South"
  expect trips("{tasks}, duty North 12:20-12:22") == "12:25-12:40 South"
}

test "a teacher who is booked in two buildings at once doesn't walk out of a class" {
  expect trips("duty North 8:30-9:00, class South 8:50-10:30, class North 2") == "09:45-10:00 South"
}

test "nobody travels to a planning period that they spend covering somewhere else" {
  expect trips("class South 1, planning North 2, cover South 2, class South 3") == ""
  expect trips("planning North 1, cover South 1") == ""
}

test "nobody travels to lunch or planning that they'd have to leave before it began" {
  expect trips("class South 1, planning North 3, cover South 10:00-10:50") == ""
  expect trips("class South 1, lunch North L, duty South 11:55-12:10") == ""
  expect trips("class South 1, planning North L, lunch South 11:50-12:20") == ""
  expect trips("planning North 1, cover South 8:10-9:00") == ""
  expect trips("class South 1, planning North 3, cover South 10:06-10:50")
    == "08:50-09:05 North, 09:51-10:06 South"
}

test "nobody misses work to travel to lunch or planning" {
  expect trips("class North 1, planning South 2, duty North 9:00-9:05, class South 3")
    == "09:05-09:20 South"
  expect trips("lunch North L, planning South 5, duty South 12:20-12:30") == "12:05-12:20 South"
}

test "nobody travels to a lunch that would be over when they arrived" {
  expect trips("class North 4, lunch South 11:35-11:50") == ""
  expect trips("class North 4, lunch South 11:35-11:51") == "11:35-11:50 South"
}

test "a duty after school doesn't cancel planning somewhere far from it, if the day ends nearby" {
  tasks = "class North 1, planning South 5, duty East 13:15-14:00"
  expect trips("{tasks}, class North 12:55-13:05")
    == "08:50-09:05 South, 12:40-12:55 North, 13:05-13:15 East"
  expect trips(tasks) == "13:05-13:15 East"
}

test "a duty after school isn't taken for a shortcut to the next one" {
  expect trips("class East 1, planning South 5, duty North 13:15-13:20, duty East 13:30-14:00")
    == "13:05-13:15 North, 13:20-13:30 East"
}

test "a missing travel time isn't taken to be zero" {
  expect trips("class North 1, class West 3") fails :no_route("North", "West")
}

type Site = north | south

fn commitment_at(site: Site, span: Span, activity: Activity) -> Commitment {
  building = if site is :north { "North" } else { "South" }
  Commitment { task: Task { building, slot: :clock(span), activity }, span, is_one_time: false }
}

fn itinerary_of(day: [Commitment]) -> Itinerary {
  var district = sample_district()
  open_all(edit district, [4], "regular")
  Itinerary(day, "North", district, january(4))
}

test "a teacher is in one place at a time" (tasks: List<(Site, Span, Activity)>) {
  commitments = tasks
    .sorted_by(task => task.1.start)
    .map(((site, span, activity)) => commitment_at(site, span, activity))

  itinerary = itinerary_of(commitments)
  spans = itinerary.stays.map(stay => stay.span) + itinerary.trips.map(trip => trip.span)
  for minute in 0..minutes_per_day { expect spans.count(span => span.covers(minute)) == 1 }
  for trip in itinerary.trips { expect trip.span.length() == 15 }
}

// Times come in steps of five minutes, so that they often tie with the 15 that a trip takes.
type Steps = Int where 0 <= it <= 8
type StartStep = Int where 0 <= it <= 24
data Job { site: Site, wait: Steps, length: Steps }
data Rest { site: Site, start: StartStep, length: Steps, is_lunch: Bool }
type Jobs = List<Job> where it.size <= 4

// The jobs leave time to travel between them. Lunch and planning fall anywhere.
fn workable_day(jobs: [Job], rests: [Rest]) -> List<Commitment> {
  var day = List<Commitment>(), time = 480
  for at, job in jobs {
    start = time + 5 * job.wait + if at > 0 and jobs[at - 1].site != job.site { 15 } else { 0 }
    time = start + 5 + 5 * job.length
    day.push(commitment_at(job.site, Span { start, end: time }, :duty))
  }

  for rest in rests {
    start = 480 + 5 * rest.start
    span = Span { start, end: start + 5 + 5 * rest.length }
    day.push(commitment_at(rest.site, span, if rest.is_lunch { :lunch } else { :planning }))
  }

  day.sorted_by(held => (held.span.start, held.span.end))
}

test "a teacher who can reach all of their work is there for all of it" (
  jobs: Jobs,
  rests: List<Rest>,
) {
  day = workable_day(jobs, rests)
  stays = itinerary_of(day).stays
  for work in day.filter(held => held.task.activity is :duty) {
    expect stays.any(stay => {
      stay.building == work.task.building and stay.span.shared_with(work.span) == work.span
    })
  }
}

test "nobody hurries back for work that they've already done" {
  day = [
    commitment_at(:south, span_of("8:05-8:20"), :planning),
    commitment_at(:north, span_of("8:05-8:40"), :planning),
    commitment_at(:south, span_of("8:10-9:00"), :planning),
    commitment_at(:south, span_of("8:15-8:20"), :duty),
  ]

  expect itinerary_of(day).trips.map(trip => "{trip.span}") == ["08:20-08:35", "08:40-08:55"]
}

test "every trip takes a teacher to something that they attend" (jobs: Jobs, rests: List<Rest>) {
  day = workable_day(jobs, rests)
  Itinerary { stays, trips } = itinerary_of(day)
  for trip in trips {
    expect stays.any(stay => {
      stay.span.start == trip.span.end
        and day.any(held => held.task.building == trip.to and held.span.overlaps(stay.span))
    })
  }
}
