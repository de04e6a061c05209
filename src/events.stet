// What a simulation reports as it runs.
import ./cluster { Action, Ending }
import ./messages { Message, Node }
import ./network { Tick }

pub type Event = of_return(index: Size, Step) | crashed(Node) | restarted(Node) | faults_stopped

pub type Step =
  | opened
  | sent(Message, travel_times: List<Tick>)
  | delivered(Message, Action?)
  | unsent(Message)  // Its sender saved any work, and crashed before this could leave.
  | missed(Message)  // It reached a node that was down.
  | timed_out
  | resumed    // The coordinator found it unsettled after a restart.
  | cancelled  // The coordinator heard the shopper cancel, in time or not.
  | settled(Ending)
