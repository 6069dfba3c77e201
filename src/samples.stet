// One look at the machine's processes, and which of them belong to the trees being recorded.
import ./counter { Pid, Reading }
import ./entries { Program }
import ./spans { Millis, Span }

// `parent` and `session` are 0 if they're outside this machine's or container's numbering. A
// zombie has ended, but keeps its number until its parent waits for it.
pub data Process { started: Millis, parent: Int, session: Int, name: Text, is_zombie: Bool = false }

pub type Processes = Map<Pid, Process>

// The counter is read before and after the processes, and everything is read within `taken`.
pub data Sample {
  taken: Span,
  offset: Span,
  counter_before: Reading,
  counter_after: Reading,
  processes: Processes,         // every process on the machine
  programs: Map<Pid, Program>,  // what each process in the trees is running
}

// Returns whether the trees have a process that hasn't ended, besides the recorder's `own`.
pub fn Sample.has_live_member(self, own: Int? = none) -> Bool {
  @processes.any((pid, process) => @programs.has(pid) and pid != own and not process.is_zombie)
}

// Returns whether the trees have a process, even a zombie, that has started since `earlier`.
pub fn Sample.has_new_member(self, earlier: Sample) -> Bool {
  @programs.any((pid, _) => not is_still_there(pid, earlier.processes, @processes))
}

// Returns whether a process in `earlier` is still in `later`, and not just its number.
pub fn is_still_there(pid: Pid, earlier: Processes, later: Processes) -> Bool {
  earlier.get(pid) is some(was) and later.get(pid) is some(now) and was.started == now.started
}

// Returns the number of `process`'s parent or session leader, unless that has ended. A sample isn't
// taken in an instant, so a younger process may already have its number.
pub fn find_elder(processes: Processes, process: Process, number: Int) -> Pid? {
  pid = try Pid.of(number)
  elder = try processes.get(pid)
  if elder.started <= process.started { pid } else { none }
}

// Returns the roots and all their descendants. A session can only be inherited, so its members
// descend from its leader. That finds an orphan whose parent came and went between two samples.
pub fn trees(processes: Processes, roots: [Pid]) -> Set<Pid> {
  var offspring = Map<Pid, List<Pid>>()
  for pid, process in processes {
    for number in [process.parent, process.session] {
      if find_elder(processes, process, number) is some(elder) {
        offspring.get_or_insert(elder, []).push(pid)
      }
    }
  }

  var members = Set<Pid>(), to_visit = roots.filter(pid => processes.has(pid))
  while to_visit.pop() is some(pid) {
    if members.has(pid) { continue }
    members.add(pid)
    if offspring.get(pid) is some(children) { to_visit.extend(children) }
  }

  members
}
