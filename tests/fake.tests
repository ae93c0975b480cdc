// Tests the fake source that the package ships, since users' own tests rest on it.

import crediter { Channel, Program, Schedule, ScheduleSource, Slot }
import net { Host }
import tasks
import ./helpers { host }

with crediter

// A schedule's only program is named after its version.
fn version(number: Int, channel: Channel = "one") -> Schedule {
  Schedule(channel, [Slot { program: Program("{number}"), start: 0, end: 60 }])
}

// Returns none if the channel is unknown.
fn read_version(from: Host = host, channel: Channel = "one") -> Int? {
  match ScheduleSource.read(from, channel) {
    :found(schedule) => {
      expect schedule.channel == channel
      "{schedule.slots[0].program}".to_int() else panic("a version is a number")
    }
    :unknown_channel => none
    else => panic("the fake always answers")
  }
}

test "publish_after counts its reads from now" {
  ScheduleSource.publish(host, version(1))
  for _ in 0..3 { expect read_version() == 1 }

  ScheduleSource.publish_after(2, host, version(2))
  for expected in [1, 1, 2, 2] { expect read_version() == expected }
}

test "publish replaces a revision that's due, and leaves one that's still to come" {
  ScheduleSource.publish_after(1, host, version(1))
  ScheduleSource.publish_after(2, host, version(2))
  expect read_version() is none

  ScheduleSource.publish(host, version(3))
  for expected in [3, 2] { expect read_version() == expected }
}

test "reads that are made at the same time are each counted once" {
  ScheduleSource.publish(host, version(1))
  ScheduleSource.publish_after(2, host, version(2))
  seen = simulate(only: [], () => tasks.map([0, 1, 2, 3, 4], _ => read_version() else 0))
  expect seen.sorted() == [1, 1, 2, 2, 2]
}

type Site = main | mirror
type Station = one | two
type Wait = Int where 0 <= it <= 3
data Place { site: Site, station: Station }
type Step = publish(Place) | publish_after(Wait, Place) | fetch(Place)

fn Place.host(self) -> Host {
  if @site is :main { host } else { "mirror.example" }
}

fn Place.channel(self) -> Channel { Channel(@station.name) }

// The model counts each revision down to 0, where the fake counts the reads up.
data Countdown { place: Place, reads_left: Int, version: Int }
type Model { current: Map<Place, Int> = Map(), waiting: List<Countdown> = [] }

fn Model.publish_what_is_due(edit self) {
  for due in @waiting.filter(countdown => countdown.reads_left == 0) {
    @current[due.place] = due.version
  }

  @waiting.retain(countdown => countdown.reads_left > 0)
}

fn fetch(edit model: Model, place: Place) {
  expect read_version(place.host(), place.channel()) == model.current.get(place)
  for edit countdown in model.waiting {
    if countdown.place == place { countdown.reads_left -= 1 }
  }

  model.publish_what_is_due()
}

test "each channel on each host is revised when a countdown says" (steps: List<Step>) {
  var model = Model {}
  for number, step in steps {
    match step {
      :publish(place) => {
        ScheduleSource.publish(place.host(), version(number, place.channel()))
        model.current[place] = number
      }
      :publish_after(reads, place) => {
        ScheduleSource.publish_after(reads, place.host(), version(number, place.channel()))
        model.waiting.push(Countdown { place, reads_left: reads, version: number })
        model.publish_what_is_due()
      }
      :fetch(place) => fetch(edit model, place)
    }
  }

  // These reads bring out the revisions that are still waiting.
  for site in Site.all {
    for station in Station.all {
      for _ in 0..=3 { fetch(edit model, Place { site, station }) }
    }
  }
}
