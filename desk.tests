type RunNumber = Int where 1 <= it <= 4
type Step = reserve(RunNumber?) | release(u8) | call | leave(RunNumber)

test "whatever runs come and go, no lane is lost or shared, and each run has a worker at its own" (
  steps: List<Step>,
) {
  var desk = Desk.new(Layout.new(2), 1), taken = List<Address>()
  unit = tasks.current_unit()
  for step in steps {
    match step {
      :reserve(run) => {
        team: Team = if run is some(own) { :run(own) } else { :plain }
        lane = desk.reserve(unit, team).lane
        expect not taken.has(lane)
        taken.push(lane)
        for server in desk.servers() {
          expect desk.lanes_for(server.team, 0).has(lane) == (server.team == team)
        }
      }
      :release(at) => if at < taken.size { desk.release(taken.swap_remove(at)) }
      :call => _ = desk.next_run(unit)
      :leave(run) => if run <= desk.latest_run { desk.dismiss(run) }
    }
  }

  for lane in taken { desk.release(lane) }
  for run in 1..=desk.latest_run { desk.dismiss(run) }
  expect desk.allotments.is_empty()
    and desk.free.sorted() == List.filled_by(desk.lane_count(), i => i)
}
