// Drawn sessions, in which the program has to do what the model does.
import server/scenarios
import ../main { on_machine }
import ../pattern
import ./admin { at_terminal, enter, reports_in, typeonce }
import ./consoles { State, drifting_consoles, play }
import ./model {
  Expecting, Model, Number, Numbers, Pretend, Ruling, Step, everyone, max_steps, model_timeout,
}

with scenarios

fn expect_as_modeled(
  paths: [List<State>],
  steps: [Step],
  is_strict: Bool,
  expectings: [Expecting] = [],
  numbers: [List<Numbers>] = [],
  rulings: [Ruling] = [],
  is_limited: Bool = false,
) {
  var model = Model { consoles: [], is_strict }
  for who, name in ["a", "b", "c"] {
    model.consoles.push(Pretend {
      name,
      states: paths[who],
      numbers: numbers.get(who) else [],
      is_limited,
    })
  }

  for edit each in model.consoles { each.print() }
  model.report()
  for at, step in steps {
    if expectings.get(at) is some(expecting) { model.set_expectation(expecting) }
    if rulings.get(at) is some(ruling) { model.change_rules(ruling) }
    model.take_step(step)
    if model.refusal is not none { break }
  }

  on_machine(() => {
    for each in model.consoles {
      play(each.name, each.script(), code: each.state().exit_code else 0)
    }

    strict = if is_strict { "--strict" } else { "" }
    limit = if is_limited { "--lines 1" } else { "" }
    result = typeonce("--timeout {model_timeout} {strict} {limit} a b c", model.input)
    expect result.stderr == (model.refusal else "")
    for who, each in model.consoles { expect Exec.stdin_of(who) == each.received.join("") }
    expect reports_in(result.stdout) == model.reports and not result.stdout.has(pattern.number_mark)
    expect result.stdout.lines()
        .filter(line => line.contains("its reply differs"))
        .map(line => "{line}\n")
      == model.stops
    expect result.exit_code == model.exit_code()
  })
}

type Steps = List<Step> where it.size <= max_steps

// A console follows the common path, apart from the places where it strays.
data Strays { at: List<(Place, State)> }
type Place = Int where 0 <= it < 8

test "each console receives just what the model says, and is in one group of each report" (
  asks_at: [Bool; 8],
  strays: [Strays; 3],
  steps: Steps,
) {
  set_time_limit(120s)
  paths = strays.map(own => {
    var states = asks_at.map(asks => if asks { State.question } else { State.usual })
    for (place, state) in own.at.first_items(2) { states[place] = state }
    states
  })

  expect_as_modeled(paths, steps, is_strict: each(false, true))
}

// Drawn sessions seldom have several consoles stray at once.
test "the model holds when every console strays at the first line" (
  first: [State; 3],
  second: [State; 3],
  steps: Steps,
) {
  set_time_limit(120s)
  paths = everyone.map(who => copy [State.usual, first[who], second[who]][..])
  opening: List<Step> = [:share]
  expect_as_modeled(paths, opening + steps, is_strict: each(false, true))
}

// The replies that a console can give on its way to each of these prompts.
const replies_by_prompt = [[State.usual, State.unlike], [State.question, State.warning]]

// Drawn sessions seldom leave a console several lines behind, with the right prompts ahead of it.
test "the model holds when consoles catch up through replies that differ" (
  asks_at: [Bool; 5],
  is_odd_at: [[Bool; 5]; 3],
  steps: Steps,
) {
  set_time_limit(120s)
  paths = is_odd_at.map(is_odd => {
    List.filled_by(5, at => replies_by_prompt[Int(asks_at[at])][Int(is_odd[at])])
  })

  opening: List<Step> = [:hold(2), :share_twice, :hold(each(1, 2)), :share_twice, :catch_up_all]
  expect_as_modeled(paths, opening + steps, is_strict: each(false, true))
}

test "the model holds under :expect, up to the first line that's for another prompt" (
  paths: [[State; 4]; 3],
  steps: Steps,
  expectings: [Expecting; max_steps],
) {
  set_time_limit(120s)
  opened = paths.map(path => [State.usual] + path[..])
  expect_as_modeled(opened, [Step.share] + steps, is_strict: false, expectings: expectings)
}

test "the model holds when consoles print numbers, and the rules come and go" (
  common: [State; 5],
  numbers: [[Numbers; 8]; 3],
  steps: Steps,
  rulings: [Ruling; max_steps],
) {
  set_time_limit(120s)
  path = [State.usual] + common[..]
  expect_as_modeled(
    [path, path, path],
    steps,
    is_strict: each(false, true),
    numbers: numbers[..].map(own => copy own[..]),
    rulings: rulings,
  )
}

// Drawn sessions seldom change the rules between missing a line and catching up with it.
test "the model holds when lines are missed under some rules, and caught up under others" (
  numbers: [[Numbers; 6]; 3],
  drawn: [Ruling; 10],
) {
  set_time_limit(120s)
  both: List<Ruling> = [:counter, :time, :as_before, :as_before, :as_before]
  rulings: List<Ruling> = if each(false, true) { both + drawn[5..] } else { drawn[..] }
  missing: List<Step> = [:wait, :wait, :hold(2), :share_twice, :share, :wait]
  expect_as_modeled(
    [[], [], []],
    missing + List.filled(4, Step.catch_up_all),
    is_strict: each(false, true),
    numbers: numbers[..].map(own => copy own[..]),
    rulings: rulings,
  )
}

test "the model holds under --lines, where replies may differ only in what's left out" (
  common: [State; 3],
  times: [[Number; 8]; 3],
  steps: Steps,
  rulings: [Ruling; max_steps],
) {
  set_time_limit(120s)
  path = List.filled(3, State.usual) + common[..]
  opening: List<Step> = [:share, :hold(2), :share, :catch_up_all]
  expect_as_modeled(
    [path, path, path],
    opening + steps,
    is_strict: each(false, true),
    numbers: times[..].map(own => own.map(time => Numbers { counter: 1, time })),
    rulings: List.filled(opening.size, Ruling.as_before) + rulings[..],
    is_limited: true,
  )
}

test "the exit code and the last report say how the consoles stand at the end" (late: [State; 3]) {
  ends = late.map(state => if state is :slow { State.silent } else { state })
  var model = Model { consoles: [], is_strict: false, agreed: State.usual.last_printed }
  for who, state in ends {
    model.consoles.push(Pretend { name: "c{who}", states: [state] })
  }

  for edit each in model.consoles { each.print() }
  model.report()

  on_machine(() => {
    process = at_terminal(drifting_consoles(ends).join(" "))
    enter(process, "", 10s)
    enter(process, ":quit\r")
    expect process.wait_for_exit(5s) == model.exit_code()
    expect reports_in(process.terminal_output().replace("[3/3] \{name}> ", "")).last()
      == model.reports.last()
  })
}
