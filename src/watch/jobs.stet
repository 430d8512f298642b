// Shares the watch's work among the cores.

import ../shelf { capacity }
import ../window { Window }

// Some of a group, for one core to work on. A sensor's companions are mostly in its own group, so
// each is only rebuilt about once.
pub data Job { sensors: [Size], group: [Size] }

pub spec fn Job.is_among(self, sensors: Int) -> Bool {
  (every sensor in @sensors { sensor < sensors }) and every member in @group { member < sensors }
}

pub fn jobs_for(groups: [List<Size>]) -> List<Job> {
  claim every sensors: Size {
    if every group in groups {
      every member in group { member < sensors }
    } {
      every job in result { job.is_among(sensors) }
    }
  }

  var jobs = List<Job>()
  for group in groups {
    for sensors in group.chunks(capacity) { jobs.push(Job { sensors, group }) }
  }

  jobs
}

pub fn groups_in(window: Window) -> List<List<Size>> {
  claim never panics
  claim every group in result {
    every member in group { member < window.sensors() }
  }

  var groups = List.filled(window.sensors(), List<Size>())
  for sensor in 0..window.sensors() { groups[group_of(window, sensor)].push(sensor) }
  groups
}

// A group is a leader and its followers, and is known by that leader.
fn group_of(window: Window, sensor: Size) -> Size {
  if window.role(sensor) is :follower(leader) { leader } else { sensor }
}
