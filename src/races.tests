// These tests stop one process before each of its file operations in turn, and change the folder
// while it's stopped. That reaches the narrow races that a random order of tasks doesn't.
import io
import json
import sim
import tasks
import server/scenarios { run_command }
import ./calls { Outcome, Request }
import ./chains { Chain, first_call, queue_call, top }
import ./names { Service, WorkerId }
import ./offers { Worker }
import ./sweeper
import ./tickets { Ticket }

// Runs the scene's program, and calls `meanwhile` before one of its file operations. The test runs
// once for each. Returns the exit code, and what `meanwhile` returned unless the program was done.
pub fn interrupt<T: Owned, E>(
  arguments: Str,
  most_steps: Int,
  meanwhile: concurrent fn() -> T fails E,
) -> (Int, T?) {
  step = each(1..=most_steps)
  (result, change) = sim.pause_at_file_operation(
    step,
    1m,
    () => run_command(arguments),
    _ => meanwhile() catch _ { panic("the folder couldn't be changed") },
  )

  // So no step was left out.
  if step == 1 { expect change is not none }
  if step == most_steps { expect change is none }
  (result.exit_code, change)
}

// A worker in a relay. One that's early has made its file long before it offers anything, and one
// that's killed leaves its file behind. Looks go through the workers in order of `pid`.
pub data Runner { pid: Pid, is_early: Bool, is_killed: Bool }

pub type Pid = Int where 1 <= it <= 3

pub type Relay = [Runner; 12]

// Calls `look` a few times while each runner takes over from the one before, and the simulation
// mixes their file operations with its. Some runner offers the service the whole time.
pub fn during_relay<E>(service: Service, runners: Relay, look: concurrent fn() fails E) {
  ids = List.filled_by(runners.size, at => "{runners[at].pid}-{at.hex(8)}")
  io.make_folders("{top}/workers")
  for at, runner in runners {
    if runner.is_early { _ = io.open_to_write("{top}/workers/{ids[at]}") }
  }

  first = start_offering(ids[0], service)
  _ = simulate(
    only: [],
    () => tasks.all(
      () => {
        for _ in 0..4 { look() }
      },
      () => {
        var files = List<io.File>()
        for at in 0..runners.size - 1 {
          _ = tasks.sleep(1ms)
          files.push(start_offering(ids[at + 1], service))
          if not runners[at].is_killed { io.remove("{top}/workers/{ids[at]}", durable: false) }
          if at == 0 { first.unlock() } else { files[at - 1].unlock() }
        }

        files
      },
    ),
  )
}

fn start_offering(id: Str, service: Service) -> io.File {
  file = io.open_to_write("{top}/workers/{id}", durable: false)
  file.lock()
  file.add(json.encode(Worker { id: WorkerId(id), services: [service] }))
  file
}

// The ways for a process to decide something about a queued call.
type Move = claim | refuse | settle

// Returns whether the move won. Like a process that then dies, it keeps no lock.
fn play(ticket: Ticket, move: Move, player: Text) -> Bool {
  chain = Chain.join(top, ticket.address.root) else panic("the chain is in use")
  outcome = Outcome.worker_failed(player)
  match move {
    :claim => chain.claim_call(ticket, WorkerId(player)) is not none
    :refuse => chain.refuse(ticket, outcome)
    :settle => chain.settle(ticket, outcome).outcome == outcome
  }
}

// Makes the move that its argument names on the queued call, and exits with 0 if that won.
fn slow_player() -> u8 {
  move = Move.from_name(Env.args()[0]) else panic("that isn't a move")
  {
    ticket = tickets.list(top).first() else return 1
    if play(ticket, move, "slow") { 0 } else { 1 }
  } catch e {
    panic("{e}")
  }
}

test "a process that's slow at any step can't change a claim or an outcome that another made"
    with scenarios {
  scenarios.run(slow_player, autostart: false, () => {
    chain = Chain.create(top)
    request = first_call(chain)
    _caller = queue_call(chain, request)
    (slow_move, quick_move) = (each(Move.all), each(Move.all))
    (code, quick) = interrupt(slow_move.name, 30, () => {
      (chain.ending_of(chain.root), play(Ticket.of(request), quick_move, "quick"))
    })

    // An outcome that anyone could have seen stands.
    if quick is some((some(seen), _)) { expect chain.ending_of(chain.root) == seen }

    var winners = List<(Text, Move)>()
    if code == 0 { winners.push(("slow", slow_move)) }
    if quick is some((_, true)) { winners.push(("quick", quick_move)) }

    // A call may be both claimed and settled. Of any other two moves, exactly one wins.
    moves = winners.map(((_, move)) => move)
    expect moves.size == 1 or moves == [:claim, :settle] or moves == [:settle, :claim]

    // Each file is as its winner wrote it.
    claimer = winners.first_where(((_, move)) => move is :claim)
    ender = winners.first_where(((_, move)) => move is not :claim)
    expect chain.claim_of(chain.root)?.worker == claimer.map(((name, _)) => WorkerId(name))
    expect chain.ending_of(chain.root)?.outcome
      == ender.map(((name, _)) => Outcome.worker_failed(name))
  })
}

fn slow_sweeper() -> u8 {
  sweeper.sweep_folder(top) catch e { panic("{e}") }
  0
}

test "a chain isn't removed from under someone who joins it at the last moment" with scenarios {
  scenarios.run(slow_sweeper, autostart: false, () => {
    root = {
      chain = Chain.create(top)
      request = first_call(chain)
      _caller = queue_call(chain, request)
      _ = chain.settle(Ticket.of(request), :canceled)
      copy chain.root
    }

    (_, joined) = interrupt("", 40, () => Chain.join(top, root))
    if joined is some(some(chain)) {
      expect chain.ending_of(root)?.outcome == :canceled
    } else {
      expect io.list_names("{top}/chains") == []
    }
  })
}
