// Who a connection acts as, and what room it holds on the server.
import net
import tasks
import ./access { Caller }
import ./seats { Seat }
import ./sign_ins { Pass }

pub type Admission =
  // It holds no room yet, so it may only sign in.
  | newcomer
  | seated(Seat)
  | signed_in(Pass)

pub fn Admission.caller(self) -> Caller {
  if self is :signed_in(pass) { pass.owner } else { :visitor }
}

// Gives up any seat or pass for a new pass.
pub fn Admission.sign_in(edit self, owner: Caller, socket: net.ConnId) {
  claim @caller() == owner

  self = :newcomer  // This comes first, or the connection would count twice and displace another.
  self = :signed_in(Pass(owner, socket))
}

pub fn Admission.is_displaced(self) -> Bool { self is :signed_in(pass) and pass.is_displaced() }

// Has `key` woken if the connection is displaced, as only one that has signed in can be.
pub fn Admission.set_alarm(self, key: tasks.Notify) {
  if self is :signed_in(pass) { pass.set_alarm(key) }
}
