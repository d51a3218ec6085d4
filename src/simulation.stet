// Drives a cluster with random calls and faults on a simulated clock. All of the randomness comes
// from the seed, so a run can be repeated exactly.
import cli
import fnv
import random
import ./cluster { Cluster, Event, ServerCount }
import ./history { History }
import ./message { MessageId }
import ./operation { Task }
import ./record { CallId, ServerId }
import ./records { Reason, plain }
import ./transcript { Detail }

pub type Percent = Int where 0 <= it <= 100
pub type ReelCount = Int where it >= 1

pub data Settings {
  servers: ServerCount = 5,   // how many servers there are
  reels: ReelCount = 2,       // how many reels the calls are spread over
  reasons: Size = 0,          // how many reasons a write can name, besides being plain
  calls: Size = 200,          // how many reads and writes a run makes
  loss: Percent = 15,         // percent of messages that are lost
  repeats: Percent = 10,      // percent of delivered messages that arrive again
  late: Percent = 5,          // percent of messages that take up to 2 s, and not 50 ms
  crashes: Percent = 20,      // percent of calls whose server crashes soon after they begin
  quick_reads: Bool = false,  // skip a read's second round if its majority has the same records
}

pub Settings is cli.Cli

// These are in simulated milliseconds. Each delay is drawn from 1 up to its limit.
const usual_delay = 50
const late_delay = 2000  // This can outlast a crash and a restart.
const call_gap = 300
const crash_delay = 300  // About as long as a write takes, so a crash can come in any round.
const downtime = 1000
const retry_period = 150
const max_retries = 10

pub data Tally { delivered: Size = 0, lost: Size = 0, repeated: Size = 0, crashes: Size = 0 }

// The fingerprint is a hash of the whole transcript, with its messages and times.
pub data Run { history: History, tally: Tally, fingerprint: u64 }

type Action =
  | call(remaining: Int)
  | arrive(MessageId)
  | arrive_again(MessageId)
  | retry(CallId, retries_left: Int)
  | crash(ServerId)
  | restart(ServerId)

// `order` breaks ties, so that a run doesn't depend on how the heap does.
data Scheduled { time: Int, order: Int, action: Action }

fn comes_first(a: Scheduled, b: Scheduled) -> Bool { (a.time, a.order) < (b.time, b.order) }

type Simulation {
  settings: Settings,
  cluster: Cluster,
  rng: random.Rng,
  agenda: Heap<Scheduled> = Heap(),
  scheduled_count: Int = 0,
  now: Int = 0,
  tally: Tally = Tally {},
  fingerprint: u64 = fnv.hash_64(""),
}

// Runs until every call has ended, every server is back up and no message is in flight. It
// may use no port, so neither the real clock nor fresh random numbers can get into a run.
pub fn run(settings: Settings, seed: u64, detail: Detail, print: fn(Str)) -> Run uses nothing {
  var simulation = Simulation {
    settings,
    cluster: Cluster.new(settings.servers, settings.quick_reads),
    rng: random.new(seed),
  }

  if settings.calls > 0 { simulation.schedule(0, :call(settings.calls)) }
  while simulation.agenda.pop(comes_first) is some(next) {
    simulation.now = next.time
    simulation.perform(next.action)
    for event in simulation.cluster.take_events() {
      simulation.react(event)
      simulation.report(event, detail, print)
    }
  }

  Run {
    history: simulation.cluster.history,
    tally: simulation.tally,
    fingerprint: simulation.fingerprint,
  }
}

fn Simulation.perform(edit self, action: Action) {
  match action {
    :call(remaining) => {
      left = if @try_to_call() { remaining - 1 } else { remaining }
      if left > 0 { @schedule_within(call_gap, :call(left)) }
    }
    :arrive(id) => {
      if @happens(@settings.loss) { return @cluster.lose(id) }
      if @happens(@settings.repeats) { @schedule_arrival(:arrive_again(@cluster.repeat(id))) }
      @cluster.deliver(id)
    }
    :arrive_again(id) => @cluster.deliver(id)
    :retry(call, 0) => @cluster.time_out(call)
    :retry(call, retries_left) => if @cluster.is_running(call) {
      @cluster.send_requests(call)
      @schedule(retry_period, :retry(call, retries_left - 1))
    }
    :crash(server) => if @cluster.is_up[server] { @cluster.crash(server) }
    :restart(server) => @cluster.restart(server)
  }
}

// Someone reads or writes a reel at a random server. Returns false if that server is down.
fn Simulation.try_to_call(edit self) -> Bool {
  server = @rng.below(@settings.servers)
  if not @cluster.is_up[server] { return false }

  tasks: [Task; 4] = [:read, :read, :hold, :release]
  task = tasks[@rng.below(tasks.size)]
  reel = "R{@rng.between(1, @settings.reels)}"
  @cluster.begin(server, reel, task, @choose_reason(task))
  true
}

// With no choice to make, this draws no number, which would change every seed's run.
fn Simulation.choose_reason(edit self, task: Task) -> Reason {
  if task == :read or @settings.reasons == 0 { return plain }
  number = @rng.between(0, @settings.reasons)
  if number == 0 { plain } else { "Q{number}" }
}

fn Simulation.react(edit self, event: Event) {
  match event {
    :began(call) => {
      @schedule(retry_period, :retry(call, max_retries))
      if @happens(@settings.crashes) { @schedule_within(crash_delay, :crash(call.server)) }
    }
    :sent(id) => @schedule_arrival(:arrive(id))
    :crashed(server) => {
      @tally.crashes += 1
      @schedule_within(downtime, :restart(server))
    }
    :delivered(_) => @tally.delivered += 1
    :lost(_) => @tally.lost += 1
    :repeated(_) => @tally.repeated += 1
    :ended(_) | :restarted(_) => {}
  }
}

fn Simulation.report(edit self, event: Event, detail: Detail, print: fn(Str)) {
  text = transcript.describe(@cluster, event) else return
  line = "{"{@now}".pad_start(7)} ms  {text}"
  @fingerprint = fnv.hash_64(line, earlier: @fingerprint)
  if detail.includes(event) { print(line) }
}

fn Simulation.happens(edit self, chance: Percent) -> Bool { @rng.below(100) < chance }

fn Simulation.schedule_arrival(edit self, action: Action) {
  limit = if @happens(@settings.late) { late_delay } else { usual_delay }
  @schedule_within(limit, action)
}

fn Simulation.schedule_within(edit self, limit: Int, action: Action) {
  @schedule(1 + @rng.below(limit), action)
}

fn Simulation.schedule(edit self, delay: Int, action: Action) {
  @agenda.push(Scheduled { time: @now + delay, order: @scheduled_count, action }, comes_first)
  @scheduled_count += 1
}
