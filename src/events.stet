// What a simulation reports as it runs.
import ./cluster { Action }
import ./coordinator { Stage }
import ./messages { Message }
import ./network { Tick }

pub type Event = of_return(index: Size, Step) | faults_stopped

pub type Step =
  | opened
  | sent(Message, travel_times: List<Tick>)
  | delivered(Message, Action?)
  | timed_out
  | settled(Stage)
