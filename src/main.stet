// fcall lets scripts call one another through files in a shared folder. This file has the command
// line, and the rules for the whole program.
import cli
import exec
import file_details
import io
import settings
import sockets
import unix
import ./admission
import ./caller
import ./chains { Chain }
import ./delivery { TreeOptions }
import ./input { Input }
import ./keeper
import ./lookout { Lookout }
import ./names { Address, Service }
import ./offers { Jobs, Need, Offer }
import ./pager { Pager }
import ./patrol
import ./scripts { Script }
import ./sweeper
import ./tickets { Ticket }
import ./turns
import ./worker

// No file is ever replaced, apart from a report. Each way to change one that exists is kept to the
// functions whose claims say when they may, or that only remove a ticket, an offer or a turn. A
// pager is a pipe, which keeps nothing.
claim never uses files except [
  files.read,
  io.create_new,
  io.File.add,
  io.File.close,
  io.File.lock,
  io.File.unlock,
  io.lock,
  io.make_folders,
  file_details.make_folder,
  io.open_to_write,
  io.File.resize,
  io.rename_new,
  io.remove,
  io.remove_tree,
  io.save_or_print,
  exec.start,
  exec.start_detached,
  exec.check_exists,
  file_details.make_pipe,
  exec.Exec.open_stream,
]

claim never uses io.open_to_write except [Chain.take_ticket]
claim never uses exec.Exec.open_stream except [Pager.install, pager.ring]
claim never uses io.File.resize except [Chain.take_ticket]
claim never uses io.rename_new except [Chain.take_ticket, Chain.put]
claim never uses io.remove_tree except [sweeper.remove_if_unused]

claim never uses io.remove except [
  Chain.put,
  Chain.discard_streams,
  Ticket.remove,
  Offer.withdraw,
  offers.remove_dead,
  turns.remove_past,
]

claim never uses io.save_or_print except [delivery.present_tree]

// Calls are only made, refused, started and answered by the functions that have claims on that.
claim never uses Chain.open_call except [caller.call]
claim never uses Ticket.add except [caller.call]
claim never uses Chain.refuse except [Lookout.refuse_if_hopeless, patrol.refuse_if_stuck]
claim never uses Chain.turn_away except [admission.turn_away_if_spent, Lookout.turn_away_if_late]
claim never uses Chain.take_ticket except [Chain.claim_call, Chain.refuse]
claim never uses Chain.put except [Chain.leave_status, Chain.reserve, Chain.settle, Chain.turn_away]
claim never uses Chain.reserve except [worker.Place.supervise]

claim never uses Chain.settle except [
  caller.call,
  keeper.keep,
  patrol.make_rounds,
  worker.serve_in_place,
]

claim never uses Script.start except [worker.Place.claim_and_run]
claim never uses exec.start_detached except [keeper.run, sweeper.detach]

// A caller's input is only read as a stream, or used up, by the code that knows when it may be.
claim never uses Stdin except [Input.next, Input.use_up, delivery.print_answer, keeper.keep]
claim never uses Input.use_up except [caller.make_call]

// A process's id is only ever used to continue it.
claim never uses unix.ProcessControl except [unix.ProcessControl.signal_exact]
claim before unix.ProcessControl.signal_exact(_, _, kind) { kind is :cont }

claim before Chain.refuse(_, _, outcome, _) {
  outcome is :no_worker | :cycle | :deadlock | :too_late
}

claim before Chain.settle(_, _, proposed) {
  proposed is not :no_worker | :cycle | :deadlock | :too_late
}

claim before Chain.reserve(_, _, outcome) inside worker.Place.supervise {
  outcome is :answered | :failed(_) | :crashed(_) | :worker_failed(_)
    and if outcome is :answered { last Script.follow returned some(:answered) }
}

// Lets scripts call one another through a shared folder.
data Options {
  folder: cli.File?,  // the shared folder, if it isn't $FCALL_FOLDER
  command: Command,
}

type Command =
  | call(service: Service, Call)  // send standard input to a service, and print its answer
  | serve(Serve)                  // offer services, and run a program for each call
  | workers                       // list the living workers and their services
  | keep(Keep)                    // (for a worker's own use) run the script of one call
  | sweep(Sweep)                  // (for fcall's own use) remove the chains that are over

data Call {
  timeout: Timeout?,   // the time limit (default: 60s, or in a script all that its call has left)
  spare: Timeout?,     // in a script, end this long before the script's own deadline
  tree: When = :auto,  // print where the time went. With auto, a script's calls don't
  report: cli.File?,   // save that tree as JSON
}

data Serve {
  offer: Offerings,  // a service to offer, and any time that it needs, as in estimate=300ms
  jobs: Jobs = 1,    // how many calls to run at once
  program: cli.Setting,
  arguments: cli.Rest,
} where has_one_need_each(offer), "a service is offered twice with different needs"

data Keep { program: cli.Setting, arguments: cli.Rest }

data Sweep {
  detach: Bool,  // do it in the background
}

type When = auto | on | off
type Timeout = Duration where it > 0s, "has to be more than 0s"
type Offerings = List<Offering> where it.size > 0, "is needed"

data Offering { service: Service, need: Timeout? }

// A need is read as an option's value, so that it's written just as --timeout is.
data NeedOption { need: Timeout }

NeedOption is cli.Cli

Offering is Shown {
  fn text(self) -> Text {
    if @need is some(need) { "{@service}={need}" } else { @service }
  }
}

Offering is FromText {
  misfit =
    "has to be 1 to 128 letters, digits, dots, - or _, and after any =, a time of more than 0s"

  fn read(text: Str) -> Offering? {
    (name, rest) = text.cut('=')
    service = try Service.of(Text(name))
    written = rest else return Offering { service, need: none }
    option = cli.parse<NeedOption>("fcall", ["--need={written}"]) catch _ { return none }
    Offering { service, need: option.need }
  }
}

fn has_one_need_each(offered: [Offering]) -> Bool {
  needs = Map.of(offered, offering => (offering.service, offering.need else 0s))
  offered.all(offering => needs.get(offering.service) == (offering.need else 0s))
}

Options is cli.Cli { folder as "-d --folder DIR", command as "COMMAND" }

Call is cli.Cli {
  timeout as "-t --timeout DURATION"
  spare as "--spare DURATION"
  tree as "--tree"
  report as "--report FILE"
}

Serve is cli.Cli {
  offer as "-o --offer SERVICE[=NEED]"
  jobs as "--jobs N"
  program as "PROGRAM"
  arguments as "ARGUMENT"
}

Keep is cli.Cli { program as "PROGRAM", arguments as "ARGUMENT" }
Sweep is cli.Cli

// The exit code when fcall can't use the folder or its own input or output.
const io_error_code: u8 = 8

fn usage_error(message: LogLine) -> u8 { cli.report(cli.invalid("fcall", message)) }

fn call(top: Path, inherited: Path?, service: Service, options: Call) -> u8 {
  // A call that's made from a script is a child of that script's call.
  claim before caller.call(_, order) {
    last Env.get("FCALL_CALL") returned inherited_call
      and if inherited_call is some(text) and not text.is_empty() {
        order.parent is not none and order.parent == Address.parse(text)
      }
  }

  claim before caller.call(_, order) {
    order.service == service and order.timeout == options.timeout and order.spare == options.spare
  }

  claim if succeeds and result == 0 { caller.call returned 0 }
  claim if succeeds {
    every caller.call(_, _) returned code { result == code }
  }

  var parent: Address? = none
  if Env.get("FCALL_CALL") is some(text) and not text.is_empty() {
    parent = Address.parse(text) else return usage_error("FCALL_CALL doesn't name a call")

    // In another folder, it would escape its parent's deadline and cancellation.
    if not (inherited is some(home) and io.is_same_file(top, home)) {
      return usage_error("a script's calls have to use its worker's folder")
    }
  }

  is_printed = match options.tree {
    :auto => parent is none
    :on => true
    :off => false
  }

  tree = TreeOptions { is_printed, report: options.report?.path() }
  order = caller.Order { service, timeout: options.timeout, spare: options.spare, parent, tree }
  code = caller.call(top, order)

  // A shell only stops its own script at Ctrl-C if the command was ended by the signal.
  if code == unix.SignalKind.int.exit_code() { Signals.exit_with_signal(:int) }
  code
}

fn serve(top: Path, options: Serve) -> u8 {
  script = exec.any_program(options.program.setting(), options.arguments.texts())
  exec.check_exists(script) catch e {
    return io.report(2, "fcall: can't run {options.program.text()}: {e}")
  }

  services = options.offer.map(offered => offered.service)
  needs =
    options.offer.filter_map(offered => Need { service: offered.service, time: try offered.need })

  worker.serve(top, services, needs, options.jobs, script)
  0
}

fn keep(top: Path, options: Keep) -> u8 {
  text = Env.get("FCALL_CALL") else ""
  address = Address.parse(text) else return usage_error("FCALL_CALL doesn't name a call")
  keeper.keep(top, address, exec.any_program(options.program.setting(), options.arguments.texts()))
  0
}

fn sweep(top: Path, options: Sweep) -> u8 {
  if options.detach {
    return if sweeper.detach() { 0 } else { io_error_code }
  }

  sweeper.sweep_large_chains(top)
  0
}

fn list_workers(top: Path) -> u8 {
  for living in offers.roster(top).living {
    offered = living.services.map(service => {
      need = living.need_for(service)
      if need > 0s { "{service}={need.ms()}ms" } else { Text(service) }
    })

    jobs = if living.jobs > 1 { " ({living.jobs} jobs)" } else { "" }
    Console.print("{Text(living.id)} {offered.join(" ")}{jobs}")
  }

  0
}

fn main() -> u8 {
  claim every call(_, _, _, _) returned code { result == code }
  claim if call failed _ { result != 0 }

  options = cli.read<Options>("fcall") catch e { return cli.report(e) }
  inherited = settings.path("FCALL_FOLDER") catch e { return settings.report(e) }
  top = options.folder?.path()
    else inherited
    else return cli.report(
      cli.invalid("fcall", "name the shared folder by --folder or FCALL_FOLDER")
    )

  match options.command {
    :call(service, calling) => call(top, inherited, service, calling)
    :serve(serving) => serve(top, serving)
    :keep(keeping) => keep(top, keeping)
    :sweep(sweeping) => sweep(top, sweeping)
    :workers => list_workers(top)
  } catch e {
    io.report(io_error_code, "fcall: {e}")
  }
}
