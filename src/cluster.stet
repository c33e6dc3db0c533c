// All the nodes together. Each method lets one node take one step, and returns the packets that it
// sends. The caller plays the network, and may deliver those in any order, any number of times.
import ./mail { Letter, Tick }
import ./model { Model, Time }
import ./rounds { Coordinator, Poll, Report }
import ./timeline { Message, Step }
import ./worker { Effect, Receipt, Worker, share_out }

pub type Packet = letter(Letter) | receipt(Receipt) | poll(Poll) | report(Report)

// What a delivery did, for whoever is watching.
pub type News =
  | nothing
  | received(worker: Size, Message, Effect)
  | released(worker: Size, before: Time, List<Step>)
  | round_over(round: Size, settled: Time)

pub data Delivery { reply: Packet?, news: News }

pub type Cluster { pub readonly workers: List<Worker>, pub readonly coordinator: Coordinator }

pub fn Cluster.new(model: Model, workers: Size) -> Cluster {
  require workers >= 1

  Cluster { workers: share_out(model, workers), coordinator: Coordinator.new(workers) }
}

// Returns false if the worker has no event that it may run.
pub fn Cluster.run_next(edit self, worker: Size, model: Model, window: Time? = none) -> Bool {
  @workers[worker].run_next(model, window)
}

pub fn Cluster.due_letters(edit self, worker: Size, now: Tick, timeout: Tick) -> List<Packet> {
  @workers[worker].due_letters(now, timeout).map(letter => Packet.letter(letter))
}

pub fn Cluster.poll(edit self) -> List<Packet> {
  @coordinator.poll().map(poll => Packet.poll(poll))
}

pub fn Cluster.deliver(edit self, packet: Packet) -> Delivery {
  match packet {
    :letter(letter) => @deliver_letter(letter)
    :receipt(receipt) => @deliver_receipt(receipt)
    :poll(poll) => @deliver_poll(poll)
    :report(report) => @deliver_report(report)
  }
}

fn Cluster.deliver_letter(edit self, letter: Letter) -> Delivery {
  (receipt, effect) = @workers[letter.id.to].receive_letter(letter)
  Delivery { reply: :receipt(receipt), news: :received(letter.id.to, letter.message, effect) }
}

fn Cluster.deliver_receipt(edit self, receipt: Receipt) -> Delivery {
  @workers[receipt.letter.from].receive_receipt(receipt)
  Delivery { reply: none, news: :nothing }
}

fn Cluster.deliver_poll(edit self, poll: Poll) -> Delivery {
  (report, steps) = @workers[poll.to].receive_poll(poll)
  Delivery { reply: :report(report), news: :released(poll.to, @workers[poll.to].settled, steps) }
}

fn Cluster.deliver_report(edit self, report: Report) -> Delivery {
  if not @coordinator.receive_report(report) { return Delivery { reply: none, news: :nothing } }
  Delivery { reply: none, news: :round_over(@coordinator.round, @coordinator.settled) }
}

// Every worker has released all of its steps before this time.
pub fn Cluster.released_before(self) -> Time {
  slowest = @workers.min_by(worker => worker.settled) else panic("there's at least one worker")
  slowest.settled
}
