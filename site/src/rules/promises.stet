// What the installer can count on, worded from her side. Nothing here runs: it's all proved.
import ./changes { after_changes }
import ./devices { Device }
import ./network { Connection, Service }
import ./plan { Plan }
import ./routes { is_route }
import ./separations { Separation, keeps_all }
import ./sheet { permits, write_sheet }

// An intruder who hops from each of these devices to the next, by any connections that the sheet
// permits, never ends up across a separation.
pub proof fn no_hopping_crosses_a_separation(plan: Plan, visited: List<Device>) {
  require visited.size > 0
  require every i in 1..visited.size { can_hop(plan, visited[i - 1], visited[i]) }
  claim not plan.in_force.has(Separation { from: visited[0], to: visited[visited.size - 1] })

  prove is_route(plan.network, visited, visited[0], visited[visited.size - 1])
}

spec fn can_hop(plan: Plan, from: Device, to: Device) -> Bool {
  any attempt: Connection {
    attempt.from == from and attempt.to == to and permits(write_sheet(plan), attempt)
  }
}

// No rule above it on the sheet ever stops a fitted service from working.
pub proof fn fitted_services_work(plan: Plan, service: Service) {
  require plan.network.services.has(service)
  claim every need in service.needs { permits(write_sheet(plan), need) }
}

pub proof fn removing_a_service_leaves_the_others_working(
  before: Plan,
  after: Plan,
  removed: Service,
  other: Service,
) {
  require identical(after.network, after_changes(before.network, [:give_up(removed)]))
  require before.network.services.has(other) and other != removed
  claim every need in other.needs { permits(write_sheet(after), need) }
  claim not after.network.services.has(removed)

  fitted_services_work(after, other)
}

pub proof fn removing_a_service_is_never_refused(plan: Plan, service: Service) {
  claim plan.breach_after([:give_up(service)]) is none
}
