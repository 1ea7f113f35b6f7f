// Keeps one faulty terminal from taking every connection. A signed-in connection holds a pass, and
// each lane or captain has only so many. One more sign-in displaces that owner's earliest.
must only panic explicitly

import net
import tasks
import ./access { Caller }

const max_passes = 8
const time_to_leave = 5s  // How long a displaced client has to read what it's still being sent.
const displacement = tasks.Notify.new()

pub shared port SignIns = Register { admit, release, is_current, set_alarm, next_displaced }

// Waking `alarm` ends the connection's wait for its next line.
data SignIn { id: Int, socket: net.ConnId, alarm: tasks.Notify? = none }

data Displaced { socket: net.ConnId, deadline: MonotonicTime }

pub type Register {
  // Each owner's sign-ins, earliest first.
  current: Map<Caller, List<SignIn>> = Map(),
  displaced: Deque<Displaced> = Deque(),
  // Sign-ins are numbered, so that no two have the same id.
  latest_id: Int = 0,
}
  claim every _, sign_ins in @current { sign_ins.size <= 8 }

spec fn Register.sign_ins_of(self, owner: Caller) -> List<SignIn> { @current.get(owner) else [] }

pub fn Register.new() -> Register { Register {} }

// However a connection ends, its pass is dropped, and then it no longer counts.
pub unique type Pass { pub readonly owner: Caller, id: Int } cleanup SignIns.release(owner, id)

// Returns the new sign-in's id.
fn Register.admit(edit self, owner: Caller, socket: net.ConnId) -> Int {
  // The owner keeps its latest eight, and nobody else loses one.
  spec was = (old self).sign_ins_of(owner)
  claim @sign_ins_of(owner).size == min(was.size + 1, 8)
  claim @sign_ins_of(owner).last()?.id == result
  claim identical(@sign_ins_of(owner).first_items(min(was.size, 7)), was.last_items(7))
  claim every other: Caller {
    if other != owner {
      identical(@sign_ins_of(other), (old self).sign_ins_of(other))
    }
  }

  edit sign_ins = @current.get_or_insert(owner, [])
  if sign_ins.size >= max_passes {
    earliest = sign_ins.remove(0)
    if earliest.alarm is some(alarm) { alarm.wake_all() }
    @displaced.push_back(Displaced {
      socket: earliest.socket,
      deadline: Clock.monotonic() + time_to_leave,
    })

    displacement.wake_all()
  }

  @latest_id += 1
  sign_ins.push(SignIn { id: @latest_id, socket })
  @latest_id
}

fn Register.next_displaced(edit self) -> Displaced? { @displaced.pop_front() }

fn Register.release(edit self, owner: Caller, id: Int) {
  edit sign_ins = @current.get(owner) else return
  sign_ins.retain(sign_in => sign_in.id != id)
}

fn Register.is_current(self, owner: Caller, id: Int) -> Bool {
  @current.get(owner) is some(sign_ins) and sign_ins.any(sign_in => sign_in.id == id)
}

fn Register.set_alarm(edit self, owner: Caller, id: Int, alarm: tasks.Notify) {
  edit sign_ins = @current.get(owner) else return
  edit sign_in = sign_ins.first_where(it => it.id == id) else return
  sign_in.alarm = alarm
}

pub fn Pass.new(owner: Caller, socket: net.ConnId) -> Pass {
  claim result.owner == owner

  Pass { owner, id: SignIns.admit(owner, socket) }
}

pub fn Pass.is_displaced(self) -> Bool { not SignIns.is_current(@owner, @id) }

// Says which key to wake if the pass is displaced. A read can wait on only one, so the connection
// gives the key that it's about to wait on.
pub fn Pass.set_alarm(self, key: tasks.Notify) { SignIns.set_alarm(@owner, @id, key) }

// An alarm can't end a send, so without this a terminal that doesn't read could still fill the
// server with displaced connections. One that's only waiting for the disk is left to finish.
pub fn close_stuck_connections() {
  while displacement.wait_for_item(() => SignIns.next_displaced()) is :ok(displaced) {
    if tasks.sleep(displaced.deadline - Clock.monotonic()) is not :woke { return }
    if Net.unacked_bytes(displaced.socket) > 0 { Net.shutdown(displaced.socket) }
  }
}
