// Days that are partway through, with any number of runs waiting. The car is small, so that runs
// often share a build with each other or with the reference, and orders often tie.
import random { Rng }
import ./helpers { send }
import ./state { State }

// The lines are the commands that led to the state.
pub data SampleDay { state: State = State.new(), lines: List<Text> = [] }

const slots: List<Str> = ["floor", "wing", "flap"]

pub fn sample_day(seed: Int, waiting: Size) -> SampleDay {
  var day = SampleDay {}, rng = random.new(seed)
  for line in ["SLOT floor", "SLOT wing", "SLOT flap ON wing"] { day.send(line) }
  for slot in slots {
    for version in 0..3 { day.send("PART {slot}-{version} {slot} {rng.below(12)}") }
  }

  day.send("RUN r0 {rng.below(30)} floor=floor-0 wing=wing-0 flap=flap-0")
  for _ in 0..rng.below(6) { day.add_run(edit rng) }
  day.send("REFERENCE {day.a_run(edit rng)} EVERY {[1, 2, 3, 4, 7, 500][rng.below(6)]}")
  for _ in 0..rng.below(3) { day.send("MOVE {day.a_run(edit rng)} FIRST") }
  for _ in 0..rng.below(6) { day.start_next_row() }
  while day.state.order.waiting.size != waiting {
    is_over = day.state.order.waiting.size > waiting
    if is_over or rng.below(6) == 0 {
      day.send("DROP {day.a_run(edit rng)}")
    } else {
      day.add_run(edit rng)
    }
  }

  for _ in 0..rng.below(waiting + 1) {
    name = day.a_run(edit rng)
    if day.is_waiting(name) { day.send("MOVE {name} {["FIRST", "LAST"][rng.below(2)]}") }
  }

  for _ in 0..rng.below(3) { day.send("PIN {day.a_run(edit rng)}") }
  day
}

// A command that's refused is left out.
pub fn SampleDay.send(edit self, line: Str) {
  if send(edit @state, line).starts_with("OK") { @lines.push(line) }
}

fn SampleDay.a_run(self, edit rng: Rng) -> Text { "r{rng.below(@state.runs.all.size)}" }

fn SampleDay.is_waiting(self, name: Str) -> Bool {
  @state.order.waiting.any(id => @state.runs.all[id].name == name)
}

fn SampleDay.add_run(edit self, edit rng: Rng) {
  base: Text = if rng.below(2) == 0 { "r0" } else { @a_run(edit rng) }
  var line = "RUN r{@state.runs.all.size} {rng.below(30)} from:{base}"
  for slot in slots {
    if rng.below(2) == 0 { line.add(" {slot}={slot}-{rng.below(3)}") }
  }

  @send(line)
}

fn SampleDay.start_next_row(edit self) {
  @send("FINISH {send(edit @state, "SHOW garage").words().list()[1]}")
  garage = send(edit @state, "SHOW garage")
  for line in garage.lines()[2..] {
    words = line.words().list()
    @send("{if words[0] == "fit" { "FITTED" } else { "REMOVED" }} {words[1]}")
  }

  @send("START {garage.words().list()[3]}")
}
