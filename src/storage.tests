import system { FakeDisk }
import ./helpers { list_of }
import ./news { Standings }
import ./task_list { Task }

with Fs, Disk, FileInfo, FileControl = FakeDisk.new()

test "any titles, estimates, dates and news read back as they were saved" (
  tasks: List<Task>,
  known: Standings,
) {
  var list = list_of(tasks.map(task => Task { ..task, needs: [] })), saved = State.new()
  saved.record(list, "Added")
  if list.tasks.has(1) { list.remove(1) }
  saved.record(list, "Deleted")
  saved.known = known

  save(".", saved)
  expect load(".") == saved
}
