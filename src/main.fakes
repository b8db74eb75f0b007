// A simulated machine on which the real main runs, as several processes. A test gets it by saying
// `with main`, and calling `with_folder`.
import json
import tasks
import server/scenarios {
  CommandResult, HostProcess, main_host, read_file, run_command, start_command, wait,
}
import ./answer_end { AnswerEnd }
import ./timings { Span }

// The scripts that have been run, which the steps `mark=NAME` and `mark_call` record.
pub shared port Marks = MarkList { add, all }

type MarkList { made: List<Text> = [] }

fn MarkList.add(edit self, name: Str) { @made.push(name) }
fn MarkList.all(self) -> List<Text> { @made }

// A simulated process can't close its output, and `play` leaves nothing behind that could print.
// So only test/processes.py tries an answer that goes on after its script.
type EndsWithScript {}

pub EndsWithScript is AnswerEnd {
  fn let_go(self) -> AnswerEnd.let_go { :done }
  fn wait(self) -> AnswerEnd.wait { :reached }
}

with Marks = MarkList {}, AnswerEnd = EndsWithScript {}

// Stands in for a worker's script. Its input is a list of steps, and it prints those that it
// doesn't know. The step `call=ARGUMENTS`, with commas for spaces, passes the rest on to that call.
fn play() -> u8 {
  steps = io.read_stdin().utf8_lossy().words().map(word => Text(word)) catch _ { return 99 }
  for at, step in steps {
    match step.cut('=') {
      ("sleep", some(seconds)) => { _ = tasks.sleep(1s * (seconds.to_int() else return 99)) }
      ("exit", some(code)) => return u8(code.to_int() else return 99)
      ("warn", some(message)) => io.print_error(message)
      ("mark", some(name)) => Marks.add(name)
      ("mark_call", none) => Marks.add(Env.get_any("FCALL_CALL") else "unset")
      ("show", some(name)) => Console.print(Env.get_any(name) else "unset")
      ("call", some(arguments)) => return call_from_script(arguments, steps[at + 1..].join(" "))
      else => Console.print(step)
    }
  }

  0
}

fn call_from_script(arguments: Str, input: Str) -> u8 {
  words = "call,{arguments}".split(',').map(word => Text(word))
  result = exec.run(exec.any_program("fcall", words), input: input.bytes) catch _ { return 99 }
  _ = Stderr.write(result.error)
  io.write_stdout(result.unchecked_output) catch _ { return 99 }
  u8(result.code())
}

pub fn with_folder(scene: fn()) {
  scenarios.run(
    main,
    autostart: false,
    settings: ["FCALL_FOLDER=/shared"],
    other_programs: name => if name == "play" { play() } else { main() },
    scene,
  )
}

pub fn start_worker(arguments: Str) -> HostProcess {
  process = start_command("serve {arguments} play")
  wait(1s)
  process
}

pub fn ask(arguments: Str, steps: Str = "") -> CommandResult {
  run_command("call --tree off {arguments}", steps)
}

pub fn offered() -> List<Text> {
  run_command("workers").stdout.lines().map(line => Text(line.cut(' ').1 else "")).sorted()
}

// Starts a worker for each service of the chain claim, coverage, estimate.
pub fn start_office() -> List<HostProcess> {
  services: List<Text> = ["claim", "coverage", "estimate"]
  services.map(service => start_worker("-o {service}"))
}

pub fn start_call(arguments: Str, steps: Str) -> HostProcess {
  process = start_command("call --tree off {arguments}", piped_input: steps.bytes)
  wait(200ms)
  process
}

pub fn saved_tree() -> List<Span> {
  json.try_decode<List<Span>>(read_file("tree.json") else "") else panic("there's no report")
}

pub fn files_in(folder: Str) -> List<Text> {
  main_host().edit_disk(disk => disk.files.keys().filter(path => path.contains("shared/{folder}/")))
}

// A rule about places has to hold however they're shared out.
pub type Staffing = one_job_each | one_worker

// Starts workers that have this many places in all.
pub fn start_places(offers: Str, places: Size, staffing: Staffing) {
  match staffing {
    :one_job_each => for _ in 0..places { _ = start_worker(offers) }
    :one_worker => { _ = start_worker("{offers} --jobs {places}") }
  }
}
